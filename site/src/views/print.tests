import test_tabs { css }
import ../catalog { Block }
import ../helpers/page { arrangement_of, leave_bare, open_project }
import ../helpers/projects { add_surface, crowded_flat, knot, small_flat }
import ../project { Project }

with test_tabs

test "each room gets a sheet whose key matches its board" {
  tab = open_project(small_flat())
  tab.click("Print")
  expect tab.texts(css(".sheet h2")) == ["Den", "Hall", "Schedule of finishes"]
  expect tab.texts(css("[aria-label=Den] .key b")) == ["P1", "W1", "F1", "M1"]
  expect tab.texts(css("[aria-label=Den] .figure b")).sorted() == ["F1", "M1", "P1", "W1"]
  expect tab.texts(css("[aria-label=Den] .amount"))
    == ["30.00 m² 60.0%", "15.00 m² 30.0%", "4.90 m² 9.8%", "0.10 m² 0.20%"]
  expect tab.texts(css("[aria-label=Den] .what small"))[1] == "Floor, Shelves · Oiled, 70 × 350 mm"
  expect tab.texts(css("[aria-label=Hall] .key b")) == ["P2", "W1"]
  expect tab.texts(css("[aria-label=Hall] .amount")) == ["18.00 m² 75.0%", "6.00 m² 25.0%"]
}

test "the sheet has the chosen scheme as it was arranged, and keys what's still bare" {
  tab = open_project(small_flat())
  tab.click("New scheme")
  leave_bare(tab, "Sofa")
  tab.click("Rearrange")
  tab.click("Choose Scheme B")
  arranged = arrangement_of(tab)
  tab.click("Scheme A")
  tab.click("Print")
  expect arrangement_of(tab) == arranged
  expect tab.texts(css("[aria-label=Den] .what")).last() == "No material yet Sofa"
}

test "paper gets the sheets and what's enlarged, and none of the controls" {
  tab = open_project(small_flat())
  tab.click("Print")
  expect tab.is_visible("Print boards")
  tab.set_printing(true)
  expect not tab.is_visible("Print boards") and not tab.is_visible("Compare")
  expect tab.is_visible("Enlarged ×10 in area") and tab.count(css("tbody b")) == 5
}

test "a long schedule is printed in full" {
  tab = open_project(crowded_flat())
  tab.click("Print")
  tab.set_printing(true)
  expect tab.count(css(".key li")) == 22 and tab.count(css("tbody b")) == 22
}

test "neighbors that are apart are listed on the sheet too" {
  tab = open_project(knot())
  listed = tab.texts(css(".neighbors li"))
  tab.click("Print")
  expect listed.size == 1 and tab.texts(css(".room-sheet .neighbors li")) == listed
}

// The window is the size of landscape A4, less its margins.
test "a board with nine accents is on one page with its room's name" {
  tab = open_project(crowded_flat())
  tab.click("Print")
  tab.resize(1039, 710)
  tab.set_printing(true)
  (sheet, figure) = (tab.bounding_box(css(".room-sheet")), tab.bounding_box(css(".figure")))
  expect figure.y + figure.height - sheet.y <= 710.0
}

// The sizes are those of A4 and US Letter, in landscape and less their margins.
test "a long key goes on under the board, in order and clear of it" {
  var project = Project("Job", :metric), room = Room("Den")
  for at in 0..20 {
    _ = add_surface(edit project, edit room, "Wall {at + 1}", (200, 200), Block.all[at])
  }

  _ = project.add_room(room)
  tab = open_project(project)
  tab.click("Print")
  tab.set_printing(true)
  for (width, height) in [(1039, 710), (973, 732)] {
    tab.resize(width, height)
    (board, lines) = (tab.bounding_box(css(".board")), tab.bounding_boxes(css(".key li")))
    expect lines.any(it => (it.x - board.x).abs() < 1.0 and it.y < board.y + board.height + 60.0)
    for at, line in lines {
      expect not line.overlaps(board) and line.y + line.height <= F64(height)
      expect at == 0 or (lines[at - 1].y, lines[at - 1].x) < (line.y, line.x)
    }
  }
}

fn room_with_accents(edit project: Project, accents: Int) -> Room {
  var room = Room("Drawing room and library, with the alcove by the garden door")
  room.rename_scheme(room.chosen_id, "The second thoughts after the site visit, with darker floors")
  for at in 0..3 + accents {
    size = if at < 3 { (900, 400) } else { (30, 30) }
    _ = add_surface(edit project, edit room, "Surface {at}", size, Block.all[at])
  }

  room
}

// Whatever is taller than a page is cut wherever the page ends. The sizes are those of A4, US
// Letter and A3, in landscape and less their margins, and the names are as long as the forms allow.
test "every board and all its callouts are on the page that names the room" {
  set_time_limit(120s)
  var project = Project("The old customs house on Wherry Lane, first and second floor", :metric)
  for accents in [0, 4, 5, 9, 13, 24, 40] {
    room = room_with_accents(edit project, accents)
    _ = project.add_room(room)
  }

  tab = open_project(project)
  tab.click("Print")
  tab.set_printing(true)
  for (width, height) in [(1039, 710), (973, 732), (1504, 1039)] {
    tab.resize(width, height)
    for at, sheet in tab.bounding_boxes(css(".room-sheet")) {
      parts = css(".room-sheet:nth-of-type({at + 1}) :is(.figure, .enlarged, .callout em)")
      for box in tab.bounding_boxes(parts) { expect box.y + box.height - sheet.y <= F64(height) }
      expect tab.bounding_boxes(parts)[0].height >= F64(height) / 2.0
    }

    expect not tab.overflows_horizontally(css(".callout p"))
  }
}
