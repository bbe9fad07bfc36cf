@import "stet/look";

/* The page stays light and nearly neutral, since any other ground would shift how colors read. */
@palette { color: #9a4a2b; gray: warm; buttons: ink }

:root {
  --radius: 5px;
  --font-heading: "Iowan Old Style", "Palatino Linotype", Palatino, Georgia, "Liberation Serif", serif;
  --ink: #29241f;
  --soft-ink: #6a6158;
  --rust: #9a4a2b;
  --desk: #ebe7e0;
}

.cloth { display: block; width: 100%; height: 100%; print-color-adjust: exact }
.blank { background: repeating-linear-gradient(135deg, #f7f5f1 0 7px, #e4dfd6 7px 8px) }

.swatch {
  display: inline-block;
  flex: none;
  width: var(--swatch, 2rem);
  height: var(--swatch, 2rem);
  overflow: hidden;
  border-radius: 3px;
  outline: 1px solid rgb(40 30 20 / .16);
  outline-offset: -1px;
  vertical-align: middle;
}

/* The frame */

.app {
  display: grid;
  grid-template: auto minmax(0, 1fr) / minmax(0, 1fr);
  height: 100dvh;
  background: var(--desk);
}

.app main { min-height: 0 }
.screen { display: flex; flex-direction: column; height: 100%; margin: 0; padding: 0 }

.top {
  display: grid;
  grid-template-columns: minmax(0, 1fr) auto minmax(0, 1fr);
  align-items: center;
  gap: .5rem 1rem;
  padding: .5rem 1rem;
  border-bottom: 1px solid var(--border);
  background: var(--background);
}

.top h1 {
  display: flex;
  align-items: center;
  gap: .65rem;
  min-width: 0;
  margin: 0;
  font-size: 1.25rem;
  font-weight: 500;
}

.title { overflow: hidden; line-height: 1.5; text-overflow: ellipsis; white-space: nowrap }
.tools { display: flex; grid-column: 3; justify-content: end; align-items: center; gap: .25rem }

.mark {
  flex: none;
  width: 30px;
  height: 22px;
  border-radius: 2px;
  background:
    linear-gradient(#b05a30 0 0) 100% 100% / 5px 8px no-repeat,
    linear-gradient(#3f5648 0 0) 100% 100% / 13px 8px no-repeat,
    linear-gradient(#c9a06b 0 0) 100% 0 / 13px 14px no-repeat,
    #e2c4b0;
}

.rooms {
  --behind-tabs: var(--background);
  display: flex;
  align-items: center;
  gap: 0 .75rem;
  padding: 0 1rem;
  border-bottom: 1px solid var(--border);
  background: var(--background);
}

.rooms [role=tablist] { margin: 0; border: 0; box-shadow: none }
.rooms [role=tab][aria-selected=true] { background: var(--background) }
.room { flex: 1; min-height: 0; margin: 0; padding: 0 }

.empty { margin: auto; padding: 3rem 1.5rem; text-align: center }
.empty h2 { font-family: var(--font-heading); font-size: 1.6rem; font-weight: 500 }

.pills { display: flex; gap: .15rem; min-width: 0; margin: 0; border: 0; box-shadow: none }

.pills [role=tab] {
  min-height: 2rem;
  margin: 0;
  gap: .3rem;
  padding: 0 .8rem;
  border: 0;
  border-radius: 1rem;
  box-shadow: none;
}

.pills [role=tab][aria-selected=true] { background: var(--ink); color: white }

.paper {
  margin: 0;
  padding: 1.25rem 1.5rem;
  background: white;
  box-shadow: 0 1px 2px rgb(60 40 20 / .12), 0 8px 28px rgb(60 40 20 / .08);
}

.paper :is(tr, th, td) { --row-background: white; background: white }

.paper h2 {
  margin: 0;
  font-family: var(--font-heading);
  font-size: 1.55rem;
  font-weight: 500;
  line-height: 1.15;
  overflow-wrap: anywhere;
}

.paper hgroup p { margin: .1rem 0 0; color: var(--soft-ink); font-size: .85rem; overflow-wrap: anywhere }

.project {
  margin: 0;
  color: var(--soft-ink);
  font-size: .72rem;
  letter-spacing: .12em;
  text-align: right;
  text-transform: uppercase;
}

/* Side panels and dialogs */

.panel { padding: 1rem; background: var(--background) }
.panel > header { display: flex; align-items: center; justify-content: space-between; gap: .5rem }

.panel h2, dialog h2 {
  margin: 0;
  font-family: var(--font-heading);
  font-size: 1.2rem;
  font-weight: 500;
}

.hint { margin: .5rem 0 .6rem; color: var(--soft-ink); font-size: .78rem; line-height: 1.4 }

dialog.editor { width: min(38rem, 100vw - 1rem); max-width: none }
dialog.editor form { max-width: none }
dialog h2 + p { margin-top: .5rem }
dialog .remove { margin-right: auto }

/* Sheets of paper on a desk */

.desk {
  display: grid;
  grid-template-columns: minmax(0, 68rem);
  justify-content: center;
  align-content: start;
  gap: 1.25rem;
  height: 100%;
  padding: 1.25rem;
  overflow-y: auto;
}

.desk-bar { display: flex; align-items: center; justify-content: space-between; gap: 1rem }
.desk-bar p { margin: 0; color: var(--soft-ink) }
.desk-bar button { flex: none }
.sheet { padding: clamp(1rem, 3vw, 2.25rem) }
.sheet > * + * { margin-top: 1rem }

/* Narrow screens, on which the whole page scrolls as one */

@media screen and (width < 1000px) {
  .app { height: auto; min-height: 100dvh }
}

@media screen and (width < 700px) {
  .top { grid-template-columns: minmax(0, 1fr) auto; gap: .25rem }
  .top .pills { grid-area: 2 / 1 / 3 / 3; justify-content: space-between }
  .tools { grid-area: 1 / 2; gap: 0 }
  .top h1 { font-size: 1.05rem }
  .rooms { flex-wrap: wrap }
  .paper { padding: .75rem }
  .desk { padding: .75rem }
}

/* Paper */

@page { size: landscape; margin: 11mm }

@media screen {
  .print-only { display: none }
}

@media print {
  :root, body { background: white }
  .top, .rooms, .desk-bar, .panel, .toasts { display: none }
  .app, .screen, .desk { display: block; height: auto; padding: 0; overflow: visible; background: none }
  .paper { padding: 0; box-shadow: none }
  .swatch { print-color-adjust: exact }
  .schedule table { font-size: .74rem }
  .schedule :is(td, th) { height: auto; padding-block: .9mm }
}
