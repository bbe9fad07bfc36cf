# Reviews

## 2027-01-09, second review, at 1be76e8

Two more bugs, one of which gives a wrong area. The code hasn't changed since the review below, so its
bugs and questions still stand.

### Bugs

**1. A full stop or comma between feet and inches makes the inches a tenth of their size.**

- Input: choose Feet and inches, and add a room with length `12ft.6in`, width `10ft.6in` and height `8`.
- Right: a floor of 131.25 ft² and walls of 368.00 ft², since "ft." is short for feet. A refusal would
  do too, which is what `12 ft. 6 in` gets.
- Seen: no warning, and a floor of 121.10 ft² and walls of 353.60 ft². The floor's form then shows
  `12' 0.6"` by `10' 0.6"`. A surface's form reads `12 ft.6 in`, `12'.6"` and `12',6"` in the same way.

**2. Rooms and schemes that don't fit their bar are hidden, even the one in view.**

- Input: in a window 1280 pixels wide, a job has Entrance hall, Living room, Dining room, Kitchen,
  Utility room, Cloakroom, Study, Main bedroom, Dressing room, Main bathroom, Guest bedroom, Guest
  bathroom, Nursery and Landing. Add a room, Loft, and go to Compare.
- Right: Loft's tab is in sight, and it's plain how to get to the other rooms.
- Seen: the bar ends at "Guest bath", with no scroll bar or arrow, and neither a mouse's wheel nor a
  click on that tab moves it. Nursery, Landing and Loft seem not to be there, and nothing in sight on
  Compare says which room it shows. Scrolling sideways or the arrow keys do reach them. In the example's
  living room, the fifth New scheme is out of sight in the same way.

### For the owner to decide

- **Should a long name on a callout wrap?** It's cut after about 15 letters, though the page under it is
  empty. Walls of 10 × 5 m, with accents of 0.5 × 0.5 in "Washed linen stripe, moss" and 0.5 × 0.3 in
  "Washed linen stripe, rust", print as "F1 Washed linen s…" and "F2 Washed linen str…" on a client
  copy. The key has both in full. The ticket says "Names print as I typed them", and README.md says that
  a label with no room for its name has just its code.
- **May "Still without a material" have a page to itself?** README.md says that breaks in a long schedule
  aren't tested. A room with 19 walls in 19 paints and a bare Trim, on A4, ends with a page that has only
  "Still without a material. Den: Trim.", and no heading or project.
- **Should Save warn of a name that's typed in Meets but not picked?** Type Ceiling there and click Save,
  without Enter. The surface is saved as meeting nothing.

### What I tried

All of it was on the built site, in Chromium. Apart from the above, I found nothing that matters.

- Where the text falls on paper, in 40 generated rooms of 8 to 24 surfaces, on A3, A4, A5, Letter and
  Legal. None overlapped or ran off, and every page of a room named it. I looked at the drawing in
  several PDFs, and printed from narrow and wide windows, in dark mode, and with a menu open.
- Labels hiding one another, on 180 generated boards, and on 60 at a phone's width. The Print screen
  for 60 rooms takes two seconds.
- Compare printed with up to twelve schemes. Its table's heading can be left at the foot of a page, and
  seven schemes on A4 end with a blank page, but I saw nothing lost.
- Dragging by mouse and by touch, on to a callout and a left-out surface, and cut short by Escape or
  Ctrl+P. Double clicks on a swatch, shortcuts with a form open, and high contrast.
- A tab that was frozen, or left and brought back by Back, while another changed the project. Blocked
  storage, Discard and then a reload, 205 changes and Undo, and Bring back after two deletions.
- 24 ways to type a length, and sorting the schedule. Files with a byte-order mark, in UTF-16, with the
  project twice or inside its own name, and with two rooms under one id.

## 2027-01-09, at 0fa5c94

Two bugs, both small. I found no wrong area, share or code, and no figure or product on a printed
client copy.

### Bugs

**1. A printed client copy of a board with many accents has no names on the board.**

- Input: a room has Wall 1, 10 × 5 m, in Paint 1. Wall 2 to Wall 10 are each 0.3 × 0.3 m, in Paint 2
  to Paint 10. Nothing meets. Tick "Client copy", and print on A4.
- Right: the large swatch is labeled "P1 Paint 1", as in the preview. The ticket cuts every label to
  "the code and name". README.md excuses only a label with no room for its name, and this swatch is
  98% of the board.
- Seen: it's labeled "P1", and every callout has lost its name too, as in "P2 Enlarged". The key still
  has the names. It's the same with 10, 11 or 13 small walls on A4, and with 13 on US Letter. With 8 or
  12, the names are printed on both.

**2. A new surface's form outlives its room, and saves into another room.**

- Input: open the example in two tabs. In the first, go to Kitchen, drag Ochre on to "Drop a block here
  to enter a new surface for it", and type Pantry door, 0.8 × 2. In the second, delete Kitchen. Go back
  to the first.
- Right: the form has closed. README.md says "If its surface or room is deleted, it closes", and one
  that's opened by Add surface does.
- Seen: "New surface in Ochre" is still open, with its fields emptied and no warning. Living room is now
  behind it. Type the same again and save, and Pantry door is added to Living room.

### For the owner to decide

README.md names each of these gaps, and I saw each one.

- **Should a line of the printed schedule stay whole, and should its later pages name the project?**
  Eight rooms each have Wall 1 to Wall 6, 2 × 2 m, in Paint 1 to Paint 6. On US Letter, P5's line ends
  the first page with Room 7. The second page has no title or project, and begins "Room 8: Wall 5", with
  no code or material, just above P6. A painter could miss that wall, or give it P6. A client copy's
  schedule is cut in the same way.
- **Should a job's codes stay reserved while another job is open?** Save the example to a file, and put
  Ochre on the ceiling: P6. Start a new project, open the file, and put Red clay there: P6 again. That
  follows your rule about names, but the browser holds one project, so it can happen whenever you
  change jobs without saving first.
- **Is a key line that's taller than a page worth mending?** With 60 surfaces in one paint, named like
  "Window reveal and architrave 12", the line is cut through its letters on US Letter, and the rest is
  printed over the next page's heading. With 40 it's fine.

### What I tried

All of it was on the built site, in Chromium.

- About 2,800 random steps in two tabs, with forms, Undo and Redo. Some 500 boards, schedules and client
  copies along the way were checked, the figures against a separate model. Nothing differed or panicked.
- 330 generated rooms of 8 to 20 surfaces, printed in full and as client copies, on A4 and US Letter. In
  the 210 that I checked for it, no page had only its heading or the note about proportions.
- A schedule of 400 materials, ten schemes in Compare, the largest and smallest sizes in one room,
  30 ways to type a length, odd names, a web address as a product, and formulas in the CSV.
- Files that were cut short, empty of a project, or opened twice, and Undo after opening one. Double
  clicks on Save, the shortcuts, and printing while a refusal with an area was on screen.
- Full storage, which gives a warning. Two tabs saving in the same instant lose one change, as README.md
  says, and 20 ms apart they keep both.
