# Proportional Material Board

A presentation board builder for interior designers. Equal-sized samples mislead, so it sizes each
swatch by how much of the room it covers, and keeps materials that touch side by side. It runs in
the browser, with no server. It's written in Stet, whose pages are experimental, and it has been
tried only in Chromium.

    stet run --watch     # serves it at http://127.0.0.1:8080 (needs Node 22.15 or later)
    stet test            # runs the tests, some of them in Chromium
    stet test --scripts  # also prints to PDF and checks the pages (needs Python 3.10 or later)
    stet prove           # proves the claims
    stet release         # writes the site to site/dist

## Using it

The first visit opens an example house. Start your own from the Project menu.

- **Design.** Add a room, and drag materials from the shelf onto its board, or click a swatch to
  choose one. Click a surface to enter its sizes, subtract doors and windows, and note what it
  meets and what it sits on. Sizes can be metric or imperial, as in `2.4`, `85 cm`, `6' 8"`,
  `14'-6"` or `2-1/2"`. Inches that follow feet can't begin with a full stop or a comma: `12ft.6in`
  and `12',6"` are refused, since they could mean 6 inches or 0.6. Type `12' 6"` or `12' 0.6"`.
- **Compare.** A room's schemes share its surfaces, and differ in their materials and in which
  surfaces they leave out. See them side by side, and choose the one to present.
- **Schedule.** Every material in the chosen schemes, with its area to finish, on screen or as CSV.
- **Print.** A keyed sheet for each room whose chosen scheme has surfaces, and then the schedule.
  Pages are landscape, each room and the schedule start a new one, and no key line is cut in two
  unless it's taller than a page. A board with many callouts is drawn smaller, to stay whole on one
  page. The key goes beside the board, and then under it. A very crowded room's key and list of
  neighbors run on, and every page of them names the room, the scheme and the project, and holds no
  other room. Design and Compare are named in the same way if the browser's own menu prints them.
  The note that begins "Swatches are in proportion" never has a page to itself.
  Every page of the schedule has its title and the project's name, and the column heads are above
  any lines. A line stays on one page, and so does "Still without a material". One that's taller
  than a page starts a page and runs on, without repeating its code.

The tabs of the room and the scheme in view are always in sight. Up to five tabs wrap if they have
to. With more, the bar is one row that scrolls, the tab in view stops at its end instead of leaving
it, and a menu such as "All 15 rooms" lists them all.

Work is saved in the browser as you go, one project at a time, and can be saved to a file. The last
200 changes can be undone until the page is reloaded or another tab changes the project.

Work that the page can't read stays within reach until it's discarded. While any such project is
kept, every screen says so, but no printout does. Each has Download, which gives its exact text, and
Discard, which asks first and is the only thing that removes it. Neither changes the open project.
The notice says that the example is shown only while that's true.

## Sitting on, and leaving out

- A surface can sit on one other surface of its room, and they stack to any depth. It's **laid
  over**, like a rug, or **set into**, like a feature wall. Its footprint is its net area unless it's
  given a size. It meets what it sits on. All schemes share these settings.
- Its **area in view** is its net area less the footprints directly on it. Boards, percentages,
  callouts and tone go by that, and a surface with none adds no swatch or pair of neighbors.
- Its **area to finish** is its net area less only those set into it. The schedule and CSV go by
  that, and a surface with none isn't keyed, scheduled or named as bare. The key and the list of
  surfaces show both areas where they differ.
- A scheme can leave a surface out, and put it back with the material it had. Meanwhile it counts
  for nothing there, and what sat on it drops to the next surface down that's there, or to nothing,
  keeping its way and footprint. Deleting a surface makes that drop permanent.
- A new surface is in every scheme unless it's "Only in this scheme". A copied scheme leaves out
  the same surfaces.
- A change is refused whole if some scheme would then cover more of a surface than there is, or if
  a surface would sit on itself, even by way of others. So is a file like that.

## The client copy

While "Client copy" is ticked on the Print screen, the preview and what prints show no area,
percentage or product. Names and headings print as they were typed, even "100% wool".

- A board's labels have just the code and name, and its swatches keep their shares and places. A
  callout still says "Enlarged", without the multiple, since any enlargement has to be labeled.
- The working notes go: the count of pairs, the line that says none meet, and "Swatches are in
  proportion". Neighbors that couldn't be placed together are still listed, without the count.
- The key has the same lines, each with just its chip, code, name and surfaces.
- The schedule has no Product or Area to finish, and no note about areas. It still names the
  project, and the surfaces that have no material.
- The box starts unticked, and keeps its setting until the page is reloaded. It changes nothing in
  the project, is no step for Undo, and doesn't affect Design, Compare, Schedule or the CSV.
  Unticking it brings back the full sheets.

## The rules, and what's proved

The proofs start from the project as it's saved, and end at exact areas, lists and places on the
board. What comes after that is only tested: turning them into m², ft² and percentages, and showing
them on screen, on paper and in the CSV. So is what comes before: reading what's typed, and which
change each control makes.

| Rule | What's proved | Where |
|-|-|-|
| Doors and windows are subtracted | A surface's net area is its parts less its openings. Its sizes are refused exactly when nothing would be left. | measure.stet |
| A surface has two areas | Its area in view is its net area less the footprints directly on it in that scheme. Its area to finish is less only those set into it, so a floor under a rug is finished in full. However deep the stack, a surface sits on the first one below it that the scheme has. One that's left out has neither area. | stacking.stet, stacking_rules.stet |
| No scheme covers more than there is | No area in view is below zero or above the area to finish, and nothing sits on itself. This is checked on loading, and on every change to the surfaces or to what's left out. It's proved that the check is right, that no change gets past it, and that a refused change leaves the project as it was. | stacking.stet, stacking_rules.stet, room.stet, project.stet |
| Leaving out changes no other scheme | Every other scheme keeps its materials, its areas and what meets there. The scheme itself keeps its materials, and leaves out nothing else. | room.stet, stacking_rules.stet |
| A surface shows what it was given | It has the material that its scheme gives it, and is bare exactly when there's none or that has been deleted. A code finds its own material and no other. | coverage.stet, library.stet |
| Swatches follow the areas | Each material that's in view in a scheme has one swatch, and no other does. The swatches fill the board with no gap or overlap. A swatch's share of the board is its surfaces' share of what's in view, to within 1/800,000 of the board for each other swatch. | tiling.stet, board.stet, board_rules.stet |
| Enlargement is labeled | The board itself enlarges nothing. Each material under 1% of what's in view also gets a callout, and no other does. The multiple for its label is true of its area, apart from rounding its side. No two callouts get the same row and column. | callouts.stet |
| A material has one code | Within a project, no code stands for two materials, no two codes read alike, and no two materials of a kind have the same name. That holds in an opened file too. Editing a material keeps its code, and is refused exactly when another of its kind has the name. Deleting a material doesn't free its code. That Undo and Redo don't free one is only tested. | library.stet, material.stet |
| Opening the same job's file frees no code | If the file's project has the open project's name, a new material gets no code that either has used. The file's own materials and rooms are unchanged. Any other file, the example and a new project take no codes from the open project. So a job's older file can give out a printed code again, if it's opened while another job is open. | project.stet |
| A new material goes only where it's put | Adding a material changes no surface, and a new surface is bare until it's given one. | project.stet, room.stet |
| It's in the schedule once | A material has one line if any room's chosen scheme has some of it to finish, and none otherwise. The line has its total area to finish, and its "Where" has just the rooms and surfaces that make that up. The surfaces named as without a material are just the bare ones with something to finish. | schedule.stet |
| Neighbors that are apart are listed | Two materials are listed, once, exactly when surfaces of theirs that are in view meet and their swatches don't touch. Surfaces meet if that's noted, or one sits on the other in that scheme. A corner or a gap never counts as touching, and an edge of 4% of the board's height always does. | board.stet, board_rules.stet, rect.stet |
| A change does only what it says | Choosing a material changes just those surfaces, in that scheme. Setting neighbors changes only what that surface meets. Deleting a surface takes just its own meetings and materials, and moves what sat on it to what it sat on. A copied scheme has its original's materials and arrangement, and leaves out the same surfaces. Copying or deleting a scheme leaves the others alone, and the last one stays. No change to one room touches another. | room.stet, project.stet |

These rules are proved only in part:

- **The page asks before it replaces a project, or discards one that it can't read.** It's proved
  that the code for each runs only after a yes. It's only tested that the yes was to that question,
  and that nothing else replaces or discards one. Undo and Redo don't ask.
- **Ticking "Client copy" changes nothing in the project.** It's proved that the box itself changes
  and saves nothing. That the rest of the Print screen doesn't, when the box is ticked, is only tested.
  So is everything that a client copy shows or hides.
- **A project opens as it was saved.** It's proved that its list of materials is accepted unchanged,
  and that each size converts to the saved numbers and back unchanged, as does an earlier version's.
  Loading its rooms, and writing and reading the saved text, are only tested. A project that breaks
  the rules about areas, codes or surfaces is refused on loading, or mended as the next section says.

The proofs say that an answer is right if there is one. They don't rule out a crash.

These are only tested:

- **The search for an arrangement.** It favors neighbors, and then well-shaped swatches. It can miss
  an arrangement that exists, most often in a crowded room, and Rearrange tries for another. Some
  rooms have none, since four rectangles can't all touch each other. The search isn't to be made
  longer, since saved boards must keep their arrangements, and the pairs that it misses are listed.
- **That a change is refused only when it has to be,** and that the message has the right surface,
  scheme and excess. Generated runs of changes are compared with a plain model.
- **Callout lines.** None crosses another line or callout, on generated boards with up to 40 accents
  and on one with 110. They're about 1% of the board's width apart where there's room. They run
  closer with more than about twenty accents, and can touch where they start if specks lie together.
- **Reading what's typed:** lengths, the rows of a surface's form, and which differently spelled
  names read alike. Every sixteenth of an inch up to 200 m is read and shown exactly, and generated
  walls that are cut into strips have just the right area left.
- **That each control makes the right change,** to the room and scheme in view. That includes a new
  room's floor, walls and ceiling, a new surface's neighbors, material and schemes, and that the menu
  tells a file from the example. Generated changes are also compared with a plain model.
- **Saving and Undo.** A project reloads as it was after generated changes, and a file from the first
  release still opens. So does the earlier example, with its cut-outs and every tile where it was.
  No code changes its material over generated runs of Undo, Redo, reloads and opening the job's own
  files.
- **Unreadable projects.** Each is offered exactly and until it's discarded, over generated runs of
  damage, changes and reloads in two tabs, and with storage full.
- **Two tabs.** Each form that edits something is tried against eighteen kinds of change by another
  tab. Each of a room's forms, however it's opened, closes when the room leaves the screen, and
  changes no other room if it's sent before the page has heard of that. Two saves within a few
  milliseconds can still lose one, since browsers don't lock storage.
- **The page,** including that each screen draws the right scheme and area, and how figures are
  rounded. Tests read back its lists and figures, and try dragging, mistakes in forms, two tabs and
  files. They measure every swatch and three rows of callouts in Design, in Compare, on a phone and
  under the print styles, and that a board with up to 40 accents is no taller than its page. With up
  to 60 rooms and schemes, at five widths, the tabs in view are in sight and the board is whole.
- **The client copy.** On generated rooms, every word on its sheets is a code, a name or one of a short
  list of the sheets' own. Its swatches and lines are those of the full sheets, which unticking brings
  back. The other screens, the CSV and a saved file are compared before and after the tick.
- **Printed pages.** test/printed_pages.py has Chromium print the built site to PDF, on A4 and US
  Letter, and reads back each page's size and text. test/printed_schedule.py does so for long and
  generated schedules, and also checks that none of their text is cut off or overprinted. Neither
  sees any drawing, and other browsers and papers aren't tested. A heading is repeated as a table's
  head is, so a browser that doesn't repeat those would leave it out. In the same way, the note about
  proportions is kept with the key by CSS's `widows`.

## Where the brief was silent

- A surface with no material keeps its share of the board as a hatched blank, so that the rest
  stay honest. The schedule names it underneath.
- Surfaces meet, and materials follow from them, so what meets what is entered once for all schemes.
- A left-out surface can be measured and deleted, but takes no material until it's put back. A noted
  meeting with it doesn't pass to what it sat on. "Only in this scheme" just leaves a new surface out
  of the others, so it can be put in any of them later.
- Changing a swatch changes the surfaces that are in view in it, and not one that's wholly hidden. A
  bare surface that's wholly hidden is still keyed and named as bare, but doesn't hold up the tone.
- A surface that sits on nothing remembers its way and footprint, for when it next sits on something.
- A length in halves, quarters, eighths or sixteenths of an inch is kept exactly, whether it's typed
  as a fraction or a decimal, and footprints are compared exactly. So sizes in those that add up
  leave nothing over. A form shows them as decimals, as in `2' 8.0625"`.
- A hyphen in a length can follow feet, or join a whole number to its fraction, and is never a minus.
- Callouts hang in four columns, or three if there are more than twelve. Under the board, the key
  reads across in three columns.
- The note about proportions follows the key, and takes the key's last row with it if it runs on. If
  a line of the key has about 400 letters or more, the note comes first instead, beside the board.
- Looking at a scheme doesn't choose it. Only the chosen one is printed and scheduled.
- A material's kind is part of its code, so it can't be changed. Deleting one leaves its surfaces
  bare. Its code is never used again, even if it went by Undo, since it may have been printed. So
  the numbers can have gaps.
- A file can't say for certain which job it is, so its name decides. If its project has exactly the
  open project's name, every code issued in either stays reserved, through reloads, Undo and Redo.
  A file with another name, Start a new project and Open the example take no numbers from the open
  project. So an older file can still reissue codes if the job has been renamed since, or isn't the
  one that's open. A file's materials always keep their own codes, even one that the open project
  gave to something else.
- An unreadable project is known by its text, so the same text is offered once. It's set aside as
  soon as the page sees it. If there's no room for that, it stays where it is, and changes can't be
  saved until it's discarded.
- Dropping a material that has gone, as by Undo in the middle of a drag, changes nothing. If a saved
  project gives a surface a code that was never issued, it opens with that surface bare for good.
- If another tab changes what an open form is about, or renames or replaces the project, the form
  keeps what's typed but can't be saved. Forms aren't merged. If its surface or room is deleted, it
  closes, and it never saves into another room. Projects, rooms and schemes are told apart by their
  names and ids alone.
- Two materials are the same if their kinds are, and their names read alike: case, extra spaces,
  characters that aren't drawn, the kind of dash and the curl of a quote don't count. Letters from
  different alphabets, and full-width ones, make different names. If an earlier version saved two
  names that read alike, both keep their codes, and the later one opens with its code added, as in
  "plaster pink (P6)".
- A printed heading gives each name up to three lines, which holds any name that the forms allow.
- Areas have no allowance for waste or pattern repeats, and patterns aren't drawn to scale.
- "Overall tone" mixes the materials' ground colors by area. It's an estimate from screen colors.
- The page is always light, since a dark ground would change how the colors read.

## Limits

- Any length that isn't a whole number of sixteenths of an inch is rounded to a tenth of a
  millimeter. So sizes in thirty-seconds, thirds or tenths of an inch that add up can be over by a
  hair and be refused, or leave a sliver with its own swatch and line.
- A length that an earlier version rounded stays rounded until it's retyped. Its form shows that,
  as in `2' 8.252"` for 32 1/4".
- A room's or a material's total area has to be under 1,400 km², or the page can't add it up.
- A board that's drawn small drops its labels' names, as does a swatch with no room for one, and a
  callout cuts a long name short. That goes for a client copy too. The key has the names in full.
- A line of a room's key that's taller than a page overprints the next page's heading.
- A name that's typed in Meets counts only once it's picked from the list.
- A job's codes aren't reserved while another job is open, so its older file can reissue one.
- A file with a counter that was edited by hand to the largest number opens, but can't be added to.

## The code

The rules are in site/src, with no vars or views except in studio.stet, which has the state,
set_aside.stet, which keeps unreadable projects, and app.stet. site/src/drawing has the patterns,
and site/src/views has the screens.

It uses Stet's look, data table, dialogs, menus, tabs, toasts, tooltips, shortcuts, MultiSelect,
file button, icons and undo, and the dragging from extra/sortable. These parts were left out:

- extra/sortable's lists, since a block is copied onto a target and nothing is put in order.
- extra/panes, since the three columns have to stack on a narrow screen.
- extra/zoomable, since a board is meant to be seen whole, and callouts do the enlarging.
- extra/data_table for a sheet's key and the list of surfaces, which are a legend and a list of
  drop targets, with no columns to head or sort.
