import test_tabs { css }
import ../helpers/page { leave_bare, open_project }
import ../helpers/projects { den_in_numbered_paints, layered_den, small_flat }
import ../project { Project }

with test_tabs

test "the key labels both areas where they differ" {
  tab = open_project(layered_den())
  tab.click("Print")
  expect tab.texts(css(".key b")) == ["P1", "W1", "F1", "F2", "F3"]
  expect tab.texts(css(".amount")) == [
    "40.00 m² 64.5%",
    "14.00 m² in view 22.6% 20.00 m² to finish",
    "4.00 m² in view 6.5% 6.00 m² to finish",
    "3.50 m² in view 5.6% 4.00 m² to finish",
    "0.50 m² 0.81%",
  ]
  expect tab.is_visible("Materials that meet in the room are side by side: 4 of 4 pairs.")
}

test "the key has the materials in the schedule's order, and then each bare surface in the room's" {
  tab = open_project(small_flat())
  for surface in ["Lamp", "Floor"] { leave_bare(tab, surface) }
  tab.click("Print")
  expect tab.texts(css("[aria-label=Den] .key li")) == [
    "P1 Sage Walls · Limewash, two coats 30.00 m² 60.0%",
    "W1 Oak parquet Shelves · Oiled, 70 × 350 mm 3.00 m² 6.0%",
    "F1 Rust velvet Sofa · Cotton velvet 4.90 m² 9.8%",
    "? No material yet Floor 12.00 m² 24.0%",
    "? No material yet Lamp 0.10 m² 0.20%",
  ]
}

// Each surface is 2 m square, and all are in Paint 1.
fn den_in_one_paint(names: [Text]) -> Project {
  var project = den_in_numbered_paints(names.map(name => (name, 200, 200)))
  project.change_room(0, it => it.set_finishes(0, it.surfaces.keys(), it.chosen().finishes[1]))
  project
}

// The key's lines, each as its code, and the note about proportions, in the order that they're
// read.
fn legend_of(project: Project) -> List<Text> {
  tab = open_project(project)
  tab.click("Print")
  tab.texts(css(".key b, .proportion-note"))
}

fn note_for(area: Str) -> Text {
  "Swatches are in proportion to {area} m² in view, with doors and windows subtracted."
}

test "the note about proportions follows the key, unless a line of that may fill a page" {
  name = "W".repeat(60)
  expect legend_of(den_in_one_paint(List.filled(6, name))) == ["P1", note_for("24.00")]
  expect legend_of(den_in_one_paint(List.filled(8, name))) == [note_for("32.00"), "P1"]
}

// Only a file can have such a name. "Paint 1" counts as 7 of the letters.
test "a material's line may fill a page once it has 400 letters, and a bare surface's never does" {
  expect legend_of(den_in_one_paint(["W".repeat(392)])) == ["P1", note_for("4.00")]
  var project = den_in_one_paint(["W".repeat(393)])
  expect legend_of(project) == [note_for("4.00"), "P1"]
  project.finish_surfaces(0, 0, [1], none)
  expect legend_of(project) == ["?", note_for("4.00")]
}
