# Reviews

## 2027-01-09, at 0fa5c94

Two bugs, both small. I found no wrong area, share or code, and no figure or product on a printed
client copy.

### Bugs

**1. A printed client copy of a board with many accents has no names on the board.**

- Input: a room has Wall 1, 10 × 5 m, in Paint 1. Wall 2 to Wall 10 are each 0.3 × 0.3 m, in Paint 2
  to Paint 10. Nothing meets. Tick "Client copy", and print on A4.
- Right: the large swatch is labeled "P1 Paint 1", as in the preview. The ticket cuts every label to
  "the code and name". README.md excuses only a label with no room for its name, and this swatch is
  98% of the board.
- Seen: it's labeled "P1", and every callout has lost its name too, as in "P2 Enlarged". The key still
  has the names. It's the same with 10, 11 or 13 small walls on A4, and with 13 on US Letter. With 8 or
  12, the names are printed on both.

**2. A new surface's form outlives its room, and saves into another room.**

- Input: open the example in two tabs. In the first, go to Kitchen, drag Ochre on to "Drop a block here
  to enter a new surface for it", and type Pantry door, 0.8 × 2. In the second, delete Kitchen. Go back
  to the first.
- Right: the form has closed. README.md says "If its surface or room is deleted, it closes", and one
  that's opened by Add surface does.
- Seen: "New surface in Ochre" is still open, with its fields emptied and no warning. Living room is now
  behind it. Type the same again and save, and Pantry door is added to Living room.

### For the owner to decide

README.md names each of these gaps, and I saw each one.

- **Should a line of the printed schedule stay whole, and should its later pages name the project?**
  Eight rooms each have Wall 1 to Wall 6, 2 × 2 m, in Paint 1 to Paint 6. On US Letter, P5's line ends
  the first page with Room 7. The second page has no title or project, and begins "Room 8: Wall 5", with
  no code or material, just above P6. A painter could miss that wall, or give it P6. A client copy's
  schedule is cut in the same way.
- **Should a job's codes stay reserved while another job is open?** Save the example to a file, and put
  Ochre on the ceiling: P6. Start a new project, open the file, and put Red clay there: P6 again. That
  follows your rule about names, but the browser holds one project, so it can happen whenever you
  change jobs without saving first.
- **Is a key line that's taller than a page worth mending?** With 60 surfaces in one paint, named like
  "Window reveal and architrave 12", the line is cut through its letters on US Letter, and the rest is
  printed over the next page's heading. With 40 it's fine.

### What I tried

All of it was on the built site, in Chromium.

- About 2,800 random steps in two tabs, with forms, Undo and Redo. Some 500 boards, schedules and client
  copies along the way were checked, the figures against a separate model. Nothing differed or panicked.
- 330 generated rooms of 8 to 20 surfaces, printed in full and as client copies, on A4 and US Letter. In
  the 210 that I checked for it, no page had only its heading or the note about proportions.
- A schedule of 400 materials, ten schemes in Compare, the largest and smallest sizes in one room,
  30 ways to type a length, odd names, a web address as a product, and formulas in the CSV.
- Files that were cut short, empty of a project, or opened twice, and Undo after opening one. Double
  clicks on Save, the shortcuts, and printing while a refusal with an area was on screen.
- Full storage, which gives a warning. Two tabs saving in the same instant lose one change, as README.md
  says, and 20 ms apart they keep both.
