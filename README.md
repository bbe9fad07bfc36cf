# Proportional Material Board

This page builds presentation boards for interior designers. Samples of equal size mislead a client
about how a room will feel, so it sizes each swatch by how much of the room its material covers, and
keeps materials that meet side by side. You can compare schemes for a room, and print a board for
each room with a schedule of finishes. It runs in the browser, with no server.

## Running it

The page is written in Stet, whose pages are experimental, and it has been tried only in Chromium.

    stet run --watch     # serves it at http://127.0.0.1:8080 (needs Node 22.15 or later)
    stet test            # runs the tests, some of them in Chromium
    stet test --scripts  # also prints to PDF and checks the pages (needs Python 3.10 or later)
    stet prove           # proves the claims
    stet release         # writes the site to site/dist

## From a new project to a printed board

The first visit opens an example house, in meters. These steps replace it with a study.

1. In the **Project** menu, choose **Start a new project**, and then **Replace**.
2. Click **Add room**. Name it Study, enter a length of `4`, a width of `3` and a height of `2.5`,
   and click **Create room**. The board shows its floor, walls and ceiling as hatched blanks.
3. In the list of surfaces, click **Walls**, and then **Door** and **Window**. The form says
   "35.00 m² − 3.04 m² = 31.96 m² net". Click **Save**.
4. Click **Add surface**. Name it Rug, make it `2` by `1.5`, set **Sits on** to Floor, and save it.
5. Add another surface, Lamp, that's `0.5` by `0.4`. In **Meets**, pick Walls, and save it.
6. Click the small square beside each surface to choose its material. Give Floor Oak parquet, Walls
   Sage, Ceiling Chalk, Rug Berber wool and Lamp Aged brass. You can also click a swatch on the
   board, or drag a material onto it from the shelf.
7. Go to **Print**, and click **Print boards**. You get the study's sheet, and then the schedule.

The sheet's key has these figures, out of 56.16 m² in view. It gives an area to finish only where
that differs, and the schedule gives them all.

| Code | Material | Surface | In view | Share of the board | To finish |
|-|-|-|-|-|-|
| P1 | Sage | Walls | 31.96 m² | 56.9% | 31.96 m² |
| P2 | Chalk | Ceiling | 12.00 m² | 21.4% | 12.00 m² |
| W1 | Oak parquet | Floor | 9.00 m² | 16.0% | 12.00 m² |
| F1 | Berber wool | Rug | 3.00 m² | 5.3% | 3.00 m² |
| M1 | Aged brass | Lamp | 0.20 m² | 0.36% | 0.20 m² |

The rug hides 3 m² of the floor, but all 12 m² still have to be laid. The lamp is too small to see
well, so it also gets a callout that says "Enlarged ×5 in area".

To try other materials, click **New scheme** on the **Design** screen, and see the schemes side by
side on **Compare**. The **Schedule** screen has the whole project's schedule, and gives it as CSV.

## What is proved, and what is only tested

Stet proves that the code keeps certain rules for every input. Those are the rules below that begin
with **Proved**. They cover the areas, the swatches' shares, the callouts, the list of neighbors
that are apart, the codes, and the lines of the keys and the schedule.

The proofs start from the project as it's saved, and end at exact areas, lists and places on the
board. They say that an answer is right if there is one, and don't rule out a crash.

Every other rule is at most tested. In particular, these are only tested:

- The page reads what's typed correctly, and each control makes the right change, to the room and
  scheme in view.
- Exact areas become the right m², ft² and percentages, and each screen, sheet and CSV shows the
  right ones, with the swatches drawn to scale.
- A change is refused only when it has to be, and the message is right.
- The search finds a good arrangement, and callouts' lines keep apart.
- Saving, Undo, two tabs and unreadable projects work as described.
- A client copy hides what it should, and printed pages break where they should. The tests of page
  breaks read only the text, on A4 and US Letter, in Chromium.

## The rules

### Lengths

- A project is in meters or in feet, which says what a bare number means, and a new project keeps
  the open one's units. Either takes any unit, as in `85 cm`, `6' 8"`, `14'-6"` or `2-1/2"`.
- A length runs from 1 mm to 200 m, and a row's count from 1 to 99.
- A hyphen can follow feet, or join a whole number to its fraction, and is never a minus.
- Inches that follow feet can't begin with a full stop or a comma. `12ft.6in` and `12',6"` could
  mean 6 inches or 0.6, so they're refused. Type `12' 6"` or `12' 0.6"`.
- Whole sixteenths of an inch are kept exactly, whether they're typed as fractions or decimals, so
  sizes in those that add up leave nothing over. A form shows them as decimals, as in `2' 8.0625"`.
- Any other length is rounded to a tenth of a millimeter. So sizes in thirty-seconds, thirds or
  tenths of an inch that add up can be over by a hair and be refused, or leave a sliver with its own
  swatch and line.
- A length that an earlier version rounded stays rounded until it's retyped, so its 32 1/4" shows as
  `2' 8.252"`.

### Surfaces and their areas

A surface can sit on one other surface of its room, to any depth. It's *laid over* that, like a rug,
or *set into* it, like a feature wall. Its *footprint* is its net area unless it's given a size.

- **Proved:** A surface's net area is its parts less its openings, such as doors and windows.
  Openings are refused exactly when they would leave nothing.
- **Proved:** Its *area in view* is its net area less the footprints directly on it. Its *area to
  finish* is its net area less only those that are set into it.
- **Proved:** Nothing sits on itself, even by way of others, and no scheme covers more of a surface
  than there is. The page checks this exactly, on loading and on every change that could break it.
  The check is right, nothing gets past it, and a refused change leaves the project as it was.
- **Proved:** Deleting a surface removes just its own meetings and materials, and moves what sat on
  it to what it sat on. Setting its neighbors changes only what it meets. No change to one room
  touches another.
- Boards, percentages, callouts and tone go by the area in view, and the schedule and the key's
  lines by the area to finish. The key and the list of surfaces show both where they differ.
- A surface that sits on nothing remembers its way and footprint, for when it next sits on
  something.
- A name that's typed in Meets counts only once it's picked from the list.

### Schemes

A room's schemes share its surfaces, what meets what, and what sits on what. They differ in their
materials, their arrangements, and which surfaces they leave out.

- **Proved:** A surface that's left out has neither area. What sat on it drops to the first surface
  below that the scheme has, or to nothing, with the same way and footprint.
- **Proved:** Leaving a surface out, or putting it back, changes no other scheme. The scheme itself
  keeps its materials, that surface's too, and leaves out nothing else.
- **Proved:** A copied scheme has its original's materials and arrangement, and leaves out the same
  surfaces. Copying or deleting a scheme leaves the others alone, and the last one stays.
- A left-out surface can be measured and deleted, but takes no material until it's put back. A noted
  meeting with it doesn't pass to what it sat on.
- A new surface is in every scheme. "Only in this scheme" leaves it out of the others, and it can be
  put in any of them later.
- Looking at a scheme doesn't choose it. Only the chosen one is printed and scheduled.
- "Overall tone" on Compare mixes the materials' ground colors by area, as an estimate from screen
  colors. It waits until no surface in view is bare.

### Materials and their codes

- **Proved:** Within a project, even one from a file, a code finds its own material and no other, no
  two codes read alike, and no two materials of a kind have the same name.
- **Proved:** Editing a material keeps its code, and is refused exactly when another of its kind has
  the name.
- **Proved:** A surface has the material that its scheme gives it, and is bare exactly when there's
  none or that has been deleted. Choosing a material changes just the surfaces that it's chosen for,
  in that scheme. Adding a material changes no surface, and a new surface is bare until it's given
  one.
- A material's kind is part of its code, so it can't be changed.
- Names are the same if they read alike. Case, extra spaces, characters that aren't drawn, the kind
  of dash and the curl of a quote don't count. Letters from different alphabets, and full-width
  ones, make different names.
- Changing a swatch changes the surfaces that are in view in it, and not one that's wholly hidden.
- Dropping a material that has gone, as by Undo in the middle of a drag, changes nothing.

A code may have been printed, so the page avoids giving it out again, and the numbers can have gaps.

- **Proved:** Deleting a material doesn't free its code.
- **Proved:** A file is taken for the same job if its project has exactly the open project's name.
  Opening it then keeps every code that either has issued from going to a new material. Any other
  file, the example and a new project take no codes from the open project. The file's rooms,
  materials and codes stay as they loaded, even a code that the open project gave to something else.
- Since the name decides, a job's older file can still reissue a code if it's opened after the job
  has been renamed, or while another job is open.
- Undo, Redo and reloading free no code.

### The board

- **Proved:** Each material that's in view has one swatch, and no other does. The swatches fill the
  board with no gap or overlap. A swatch's share of the board is its surfaces' share of what's in
  view, to within 1/800,000 of the board for each other swatch.
- **Proved:** Each material under 1% of what's in view also gets an enlarged callout, and no other
  does. The multiple for its label is true of its area, apart from rounding its side. No two
  callouts get the same row and column.
- **Proved:** Two materials are listed as apart, once, exactly when surfaces of theirs that are in
  view meet and their swatches don't touch. Surfaces meet if that's noted, or if one sits on the
  other. A corner or a gap never counts as touching, and an edge of 4% of the board's height always
  does.
- The search for an arrangement favors neighbors, and then well-shaped swatches. It can miss one
  that exists, most often in a crowded room, and Rearrange tries for another. Some rooms have none,
  since four rectangles can't all touch each other. The search isn't to be made longer, since saved
  boards must keep their arrangements.
- A bare surface keeps its share as a hatched blank. Patterns aren't drawn to scale.
- Callouts hang in four columns, or three if there are more than twelve. Their lines cross no other
  line or callout, and are about 1% of the board's width apart where there's room. They run closer
  with more than about twenty accents, and can touch where they start if specks lie together.
- A board that's drawn small drops its labels' names, as does a swatch with no room for one, and a
  callout cuts a long name short. The key has the names in full.

### The schedule

- **Proved:** A material has one line if any room's chosen scheme has some of it to finish, and none
  otherwise. The line has its total area to finish, and just the rooms and surfaces that make that
  up.
- **Proved:** The surfaces under "Still without a material" are just the bare ones that have
  something to finish, even if they're wholly hidden.
- Lines go by kind, and then by number. Sorting them on screen doesn't sort the CSV or what's
  printed.
- Areas have no allowance for waste or pattern repeats.

### Printing

- Print gives a sheet for each room whose chosen scheme has surfaces, and then the schedule. Pages
  are landscape, and each room and the schedule start a new one.
- **Proved:** A room's key has one line for each material or bare surface that has something to
  finish, and no others. The line has its two areas, and just its own surfaces.
- The key goes beside the board, and then under it, where it reads across in three columns. A board
  with many callouts is drawn smaller, to stay whole on one page.
- A crowded room's key and list of neighbors run on. Each page names the room, the scheme and the
  project, and holds no other room. Design and Compare are named in the same way if the browser's
  own menu prints them.
- Each page of the schedule has its title and the project's name, and column heads above any lines.
- A heading gives each name up to three lines, which holds any name that the forms allow. It's
  repeated as a table's head is, so a browser that doesn't repeat those would leave it out.
- A line of a key or of the schedule stays on one page if it can, and so does "Still without a
  material". A schedule line that's taller than a page starts a page, and runs on without repeating
  its code. A key line that's taller than a page overprints the next page's heading.
- The note that begins "Swatches are in proportion" never has a page to itself, in a browser that
  follows CSS's `widows`. It comes after the key, and takes the key's last row with it if it runs
  on. If a material's line has about 400 letters or more, the note comes first instead, beside the
  board.

### The client copy

While "Client copy" is ticked on Print, the preview and what prints show no area, percentage or
product. Names and headings print as they were typed, even "100% wool".

- The swatches keep their shares and places, and their labels have just the code and name. A callout
  says "Enlarged", without the multiple.
- The key's lines have just their chip, code, name and surfaces. The schedule loses its Product and
  Area to finish, and its note about areas.
- The count of pairs, the line that says none meet, and the note about proportions go. Neighbors
  that are apart, and surfaces without a material, are still listed.
- The box starts unticked, and keeps its setting until the page is reloaded. It affects only Print,
  and unticking it brings back the full sheets.
- **Proved:** The box itself changes nothing in the project, and saves nothing. That the rest of the
  screen doesn't either, and so makes no step for Undo, is only tested.

### Saving, files and Undo

- Work is saved in the browser as you go, one project at a time, and can be saved to a file. The
  last 200 changes can be undone, until the page is reloaded or another tab changes the project.
- **Proved:** The code that replaces a project, or discards an unreadable one, runs only after a
  yes. It's only tested that the yes was to that question, and that nothing else replaces or
  discards one. Undo and Redo don't ask.
- **Proved:** A saved list of materials loads unchanged, and each size converts to the saved numbers
  and back unchanged, as does an earlier version's. That the whole project opens as it was saved,
  with its rooms and through the saved text, is only tested.
- Files from earlier versions open with their cut-outs and arrangements. One that breaks the rules
  about areas, codes or surfaces is refused, with two exceptions. If an earlier version saved two
  names that read alike, both keep their codes, and the later has its code added, as in "plaster
  pink (P6)". If a surface has a code that was never issued, it opens bare for good.
- A saved project that the page can't read is set aside as soon as it's seen, and the same text is
  offered once. While any is kept, every screen says so, but no printout does. The notice says that
  the example is shown only while that's true.
- Download gives such a project's exact text, and only Discard removes it. Neither changes the open
  project. If there's no room to set it aside, it stays where it is, and changes can't be saved
  until it's discarded.

### Two tabs

- If another tab changes what an open form is about, or renames or replaces the project, the form
  keeps what's typed but can't be saved. Forms aren't merged. Projects, rooms and schemes are told
  apart by their names and ids alone.
- A surface's form closes if the surface is deleted. Any of a room's forms closes if the room leaves
  the screen, and none saves into another room.
- Two saves within a few milliseconds can lose one, since browsers don't lock storage.

### The screen

- The tabs of the room and the scheme in view are always in sight. Up to five tabs wrap if they have
  to. More stay in one row that scrolls, where the tab in view stops at the end, and a menu such as
  "All 15 rooms" lists them all.
- The page is always light, since a dark ground would change how the colors read.

### Other limits

- A room's or a material's total area has to be under 1,400 km², or the page can't add it up.
- A file with a counter that was edited by hand to the largest number opens, but can't be added to.

## The code

| Where | What's there |
|-|-|
| site/src | The rules, with their claims. The files that end in `_rules.stet` have only proofs. |
| site/src/studio.stet, set_aside.stet and app.stet | The open project, the unreadable ones, and the page's frame. |
| site/src/views and site/src/drawing | The screens, and the materials' patterns. |
| site/src/helpers | What the tests share. The tests themselves are in the `.tests` files beside the code. |
| test | The scripts that print to PDF, with their library in test/paper. |

Keep spec functions and the tests' plain models separate from the code that they check, however
alike they look, so that one slip can't change both.

The page uses Stet's look, data table, dialogs, menus, tabs, toasts, tooltips, shortcuts,
MultiSelect, file button, icons and undo, and the dragging from extra/sortable. It leaves out these
parts:

- The lists of extra/sortable don't fit, since a block is copied onto a target and nothing is put in
  order.
- extra/panes doesn't fit, since the three columns have to stack on a narrow screen.
- extra/zoomable doesn't fit, since a board is meant to be seen whole, and callouts do the
  enlarging.
- extra/data_table isn't used for a sheet's key or the list of surfaces, which have no columns to
  head or sort.
