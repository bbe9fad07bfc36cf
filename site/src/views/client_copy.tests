// What the Print screen shows while "Client copy" is ticked, and what the tick leaves alone.
import random
import test_tabs { BrowserTab, css }
import ../catalog { Block }
import ../helpers/page { leave_bare, open_project, tiles_of, use_menu }
import ../helpers/projects { add_surface, den_with_rug, knot, lay, small_flat }
import ../material { Material }
import ../project { Project }
import ../room { Room }
import ../units { Units }

with test_tabs

// The den with a rug, whose floor and walls have products that a client mustn't see.
fn job(rug_size: (Int, Int) = (300, 200), rug_name: Str = "Berber wool") -> Project {
  var project = Project("Job", :metric)
  den = den_with_rug(edit project, rug_size: rug_size)
  (floor, walls, rug) = (1, 2, 3)
  for (id, material) in [
    (floor, Material { ..Block.oak.material(), product: "Harlow Mills 204" }),
    (walls, Material { ..Block.chalk.material(), product: "Estate emulsion" }),
    (rug, Material { ..Block.berber.material(), name: rug_name }),
  ] {
    project.revise_material(den.chosen().finishes[id], material) catch _ { panic("it's free") }
  }

  _ = project.add_room(den)
  project
}

fn open_client_copy(project: Project) -> BrowserTab {
  tab = open_project(project)
  tab.click("Print")
  tab.click("Client copy")
  tab
}

test "a client copy has codes, names and surfaces, with every swatch where it was" {
  tab = open_project(job())
  tab.click("Print")
  expect not tab.is_checked("Client copy")
  expect tab.texts(css(".tag"))
    == ["W1 Oak parquet 23.3%", "P1 Chalk 66.7%", "F1 Berber wool 10.0%"]
  expect tab.texts(css(".amount"))[1] == "14.00 m² in view 23.3% 20.00 m² to finish"
  (swatches, heading) = (tab.bounding_boxes(css(".tile")), tab.texts(css(".room-sheet header")))

  tab.click("Client copy")
  expect tab.texts(css(".tag")) == ["W1 Oak parquet", "P1 Chalk", "F1 Berber wool"]
  expect tiles_of(tab) == ["F1 Berber wool", "P1 Chalk", "W1 Oak parquet"]
  expect tab.bounding_boxes(css(".tile")) == swatches
  expect tab.texts(css(".room-sheet header")) == heading
  expect tab.count(css(".neighbors, .proportion-note")) == 0 and tab.count(css(".key .swatch")) == 3
  expect tab.texts(css(".key li"))
    == ["P1 Chalk Walls", "W1 Oak parquet Floor", "F1 Berber wool Rug"]
  expect tab.texts(css(".schedule hgroup")) == ["Schedule of finishes Job"]
  expect tab.texts(css("th")) == ["Code", "Material", "Kind", "Where"]
  expect tab.texts(css("tbody tr")) == [
    "P1 Chalk Paint Den: Walls",
    "W1 Oak parquet Wood Den: Floor",
    "F1 Berber wool Fabric Den: Rug",
  ]

  tab.set_printing(true)
  expect not tab.is_visible("Client copy")
}

// Each of the other screens, the spreadsheet and the saved file.
fn everything_else(tab: BrowserTab) -> List<Text> {
  var seen = List<Text>()
  for name in ["Design", "Compare", "Schedule"] {
    tab.click(name)
    seen.push(tab.screen())
  }

  tab.click("Download CSV")
  use_menu(tab, "Project", "Save to a file")
  files = tab.downloads().map(it => it.text())
  seen + files[files.size - 2..]
}

test "the tick changes no other screen or file, and lasts until it's unticked or the page reloads" {
  tab = open_project(job())
  (before, stored) = (everything_else(tab), tab.stored(:unsent, "project"))
  expect before[3].replace("\"", "")
    .contains("W1,Oak parquet,Wood,Harlow Mills 204,Den: Floor,20.0000")
  tab.click("Print")
  full = tab.texts(css(".sheet"))
  tab.click("Client copy")
  clean = tab.texts(css(".sheet"))
  expect clean != full and everything_else(tab) == before
  expect tab.stored(:unsent, "project") == stored and tab.is_disabled("Undo")

  tab.click("Print")
  expect tab.is_checked("Client copy") and tab.texts(css(".sheet")) == clean
  tab.click("Client copy")
  expect tab.texts(css(".sheet")) == full
  tab.click("Client copy")
  tab.reload()
  tab.click("Print")
  expect not tab.is_checked("Client copy") and tab.texts(css(".sheet")) == full
}

test "Undo and Redo pass over the tick, and the key for printing keeps it" {
  tab = open_project(job())
  leave_bare(tab, "Rug")
  tab.click("Print")
  tab.click("Client copy")
  tab.press("ctrl+z")
  expect tab.is_checked("Client copy") and tiles_of(tab).has("F1 Berber wool")
  tab.click("Client copy")
  tab.click("Client copy")
  tab.click("Redo")
  tab.click("Design")
  tab.press("ctrl+p")
  expect tiles_of(tab) == ["P1 Chalk", "Rug (no material)", "W1 Oak parquet"]
}

test "a client copy names a bare surface, without its area" {
  tab = open_project(job())
  leave_bare(tab, "Rug")
  tab.click("Print")
  tab.click("Client copy")
  expect tab.count(css(".tile .blank")) == 1 and tab.texts(css(".tag.bare")) == ["? Rug"]
  expect tab.texts(css(".key li")).last() == "? No material yet Rug"
  expect tab.texts(css("tbody b")) == ["P1", "W1"]
  expect tab.texts(css(".unfinished")) == ["Still without a material. Den: Rug."]
}

test "a client copy prints a name as it was typed, and keys a material that's wholly hidden" {
  tab = open_project(job(rug_size: (500, 400), rug_name: "100% wool"))
  tab.click("Print")
  expect tab.is_visible("No two of these materials are noted as meeting.")
  tab.click("Client copy")
  expect tab.texts(css(".tag")) == ["P1 Chalk", "F1 100% wool"]
  expect tab.texts(css(".board")) == tab.texts(css(".figure"))
  expect tab.texts(css(".key li")) == ["P1 Chalk Walls", "W1 Oak parquet Floor", "F1 100% wool Rug"]
  expect tab.texts(css("tbody td:nth-child(2)")) == ["Chalk", "Oak parquet", "100% wool"]
}

test "a client copy has no square feet either" {
  tab = open_project(job())
  use_menu(tab, "Project", "Feet and inches")
  tab.click("Print")
  expect tab.screen().contains("ft²")
  tab.click("Client copy")
  expect not tab.screen().contains("ft²")
}

test "a client copy still says what's enlarged, but not by how much" {
  tab = open_client_copy(small_flat())
  tab.set_printing(true)
  expect tab.texts(css(".callout")) == ["M1 Aged brass Enlarged"]
}

test "a client copy still lists the neighbors that are apart, but doesn't count them" {
  tab = open_project(knot())
  [pair] = tab.texts(css(".neighbors li")) else panic("one pair is apart")
  words = "These meet in the room, but not on the board: {pair}"
  tab.click("Print")
  expect tab.texts(css(".neighbors")) == ["5 of 6 pairs side by side. {words}"]
  tab.click("Client copy")
  expect tab.texts(css(".neighbors")) == [words]
}

// Rooms with accents, bare surfaces, stacks and many neighbors. No name has a digit in it.
fn random_job(seed: Int) -> Project {
  var rng = random.new(seed)
  var project = Project("Job", Units.all[seed % 2])
  for walls in [1, 4, 9, 20] {
    var room = Room("Den")
    for _ in 0..walls {
      size = (10 + rng.below(600), 10 + rng.below(300))
      id = add_surface(edit project, edit room, "Wall", size, Block.all[rng.below(Block.all.size)])
      room.set_neighbors(id, room.surfaces.keys().filter(_ => rng.below(2) == 0))
      if id > 1 and rng.below(3) == 0 { lay(edit room, id, id - 1, footprint: (10, 10)) }
      if rng.below(5) == 0 { room.set_finish(room.chosen_id, id, none) }
    }

    _ = project.add_room(room)
  }

  project
}

const own_words = """
  Job JOB Den Wall Scheme A ? Enlarged No material yet (no material) and
  These meet in the room but not on the board
  Schedule of finishes Code Material Kind Where Still without a
  """

fn words_of(text: Str) -> List<Text> {
  text.replace(",", " ").replace(":", " ").replace(".", " ").words().list().map(it => Text(it))
}

// Whatever isn't a code, a name or one of the sheets' own words could be a figure or a product.
fn other_words(tab: BrowserTab, project: Project) -> List<Text> {
  names =
    project.library.entries.map(it => "{it.code.text()} {it.material.name} {it.code.kind.label}")
  allowed = Set.of(words_of("{own_words} {names.join(" ")}"))
  words_of(tab.texts(css(".sheet")).join(" ")).filter(it => not allowed.has(it))
}

test "no client copy has an area, a percentage or a product, and each keeps its lines and swatches" {
  set_time_limit(120s)
  project = random_job(each(0..6))
  tab = open_project(project)
  tab.click("Print")
  kept = css(".tag b, .callout b, .neighbors li, .key b, tbody b, .unfinished")
  (lines, full) = (tab.texts(kept), tab.texts(css(".sheet")))
  swatches = swatches_of(tab)
  expect not other_words(tab, project).is_empty() and tab.count(css(".callout")) > 0
  expect tab.count(css(".sheet [aria-label*='%']")) > 0

  tab.click("Client copy")
  expect other_words(tab, project) == [] and tab.count(css(".sheet [aria-label*='%']")) == 0
  expect tab.texts(kept) == lines and swatches_of(tab) == swatches
  tab.click("Client copy")
  expect tab.texts(css(".sheet")) == full
}

// The swatches' sizes, and how far across they are. The sheets above them can change in height.
fn swatches_of(tab: BrowserTab) -> List<Text> {
  tab.bounding_boxes(css(".tile, .enlarged"))
    .map(it => [it.x, it.width, it.height].map(length => length.to_fixed(1)).join(" "))
}
