@import "stet/look";

/* The page stays light and nearly neutral, since any other ground would shift how colors read. */
@palette { color: #9a4a2b; gray: warm; buttons: ink }

:root {
  --radius: 5px;
  --font-heading: "Iowan Old Style", "Palatino Linotype", Palatino, Georgia, "Liberation Serif", serif;
  --ink: #29241f;
  --soft-ink: #6a6158;
  --rust: #9a4a2b;
  --desk: #ebe7e0;
}

.cloth { display: block; width: 100%; height: 100%; print-color-adjust: exact }
.blank { background: repeating-linear-gradient(135deg, #f7f5f1 0 7px, #e4dfd6 7px 8px) }

.swatch {
  display: inline-block;
  flex: none;
  width: var(--swatch, 2rem);
  height: var(--swatch, 2rem);
  overflow: hidden;
  border-radius: 3px;
  outline: 1px solid rgb(40 30 20 / .16);
  outline-offset: -1px;
  vertical-align: middle;
}
