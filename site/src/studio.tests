import json
import random
import test_tabs { BrowserTab, css }
import ./helpers/page {
  areas_of, choose_material, delete_surface, download_project, material_of, open_example,
  open_project, open_project_file,
}
import ./helpers/projects { den_in_numbered_paints, small_flat }

with test_tabs

// A paint's label begins with its code once it has one, which a generated run doesn't track.
fn label_of(tab: BrowserTab, paint: Str) -> Text {
  tab.name_of(css(".materials [aria-label$='{paint}']"))
}

test "a code that may have been printed isn't given to another material after Undo" {
  tab = open_project(small_flat())
  choose_material(tab, "Walls", "Ochre")
  expect material_of(tab, "Walls") == "P3 Ochre"
  tab.click("Undo")
  tab.reload()
  choose_material(tab, "Walls", "Forest")
  expect material_of(tab, "Walls") == "P4 Forest"
}

type Step = paint | undo | redo | reload | look_at_the_example | save_file | open_file

const likely_steps: List<Step> = [
  :paint, :paint, :paint, :undo, :undo, :undo, :undo, :redo, :reload, :look_at_the_example,
]

const steps_with_files: List<Step> =
  likely_steps + [:paint, :redo, :save_file, :open_file, :open_file, :open_file]

const paints: List<Text> = ["Ochre", "Forest", "Putty", "Butter", "Oxblood", "Charcoal"]

fn take_any_step(tab: BrowserTab, steps: [Step], edit rng: random.Rng) {
  match steps[rng.below(steps.size)] {
    :paint => choose_material(tab, "Walls", label_of(tab, paints[rng.below(paints.size)]))
    :undo => tab.press("ctrl+z")
    :redo => tab.press("ctrl+y")
    :reload => tab.reload()
    :look_at_the_example => open_example(tab)
    :save_file => _ = download_project(tab)
    :open_file => {
      files = [json.encode(small_flat())] + tab.downloads().map(it => it.text())
      open_project_file(tab, files[rng.below(files.size)])
    }
  }

  if tab.texts(css("h1")) != ["Small flat"] { tab.click("Undo") }
}

// The example has paints up to P5, and its numbers mustn't get into the flat. Opening a page is
// slow, so this takes a few long walks.
fn watch_codes(steps: [Step], seed: Int) {
  tab = open_project(small_flat())
  var rng = random.new(seed), names = Map<Text, Text>()
  for _ in 0..25 {
    take_any_step(tab, steps, edit rng)
    for listed in tab.texts(css(".materials [aria-label^=P]:has(b)")) {
      (code, some(name)) = listed.cut(' ') else panic("a code comes before its name")
      expect names.has(code) or code == "P{names.size + 1}"
      expect names.get_or_insert(code, name) == name
    }
  }
}

test "whatever is undone and redone, a code stands for one material, and a new one gets the next" {
  set_time_limit(120s)
  watch_codes(likely_steps, each(0..4))
}

test "a code also stands for one material whichever of the job's files are opened on the way" {
  set_time_limit(120s)
  watch_codes(steps_with_files, each(0..6))
}

test "the last 200 changes can be undone, and no more" {
  set_time_limit(5m)
  tab = open_project(den_in_numbered_paints([("Wall", 400, 250), ("Door", 80, 200)]))
  for at in 0..201 {
    tab.click(if at % 2 == 0 { "Leave out Door" } else { "Put back Door" })
  }

  for _ in 0..200 {
    expect tab.is_enabled("Undo")
    tab.click("Undo")
  }

  expect tab.is_disabled("Undo") and areas_of(tab) == ["10.00 m²", "Left out"]
}

test "a deleted surface can be brought back with its neighbors, but not over a later change" {
  tab = open_project(small_flat())
  for is_changed_after in [false, true] {
    delete_surface(tab, "Sofa")
    expect tab.texts(css(".details .meets"))[0] == "Meets Walls"
    if is_changed_after { tab.click("Rearrange") }
    tab.click("Bring back")
    expect tab.is_visible("Meets Walls, Sofa") != is_changed_after
  }
}

test "Bring back doesn't undo a later change that happened to put things as they were" {
  tab = open_project(small_flat())
  delete_surface(tab, "Sofa")
  choose_material(tab, "Walls", "P2 Chalk")
  choose_material(tab, "Walls", "P1 Sage")
  tab.click("Bring back")
  expect material_of(tab, "Walls") == "P1 Sage"
}

// `done` has the walls' color after each step that still stands.
data Run { steps: List<Text> = [], done: List<Text> = [], undone: List<Text> = [] }

// Every way to take this many steps, each of which changes something.
fn runs_of(size: Int) -> List<Run> {
  if size == 0 { return [Run {}] }

  runs_of(size - 1).flat_map(run => {
    ["Chalk", "Sage", "Ochre", "Undo", "Redo"].filter_map(step => run.followed_by(step))
  })
}

fn Run.followed_by(self, step: Str) -> Run? {
  var next = self
  next.steps.push(step)
  match step {
    "Undo" => next.undone.push(try next.done.pop())
    "Redo" => next.done.push(try next.undone.pop())
    else => {
      if step == (@done.last() else "Sage") { return none }
      next.done.push(step)
      next.undone.clear()
    }
  }

  next
}

test "Bring back undoes its own deletion just when that's the last step, and never anything else" {
  set_time_limit(120s)
  runs = runs_of(2) + runs_of(3)
  run = runs[each(0..runs.size)]
  tab = open_project(small_flat())
  delete_surface(tab, "Sofa")
  for step in run.steps {
    if step is "Undo" | "Redo" {
      tab.click(step)
    } else {
      choose_material(tab, "Walls", label_of(tab, step))
    }
  }

  tab.click("Bring back")
  expect tab.texts(css(".details b")).has("Sofa") == run.done.is_empty()
  expect material_of(tab, "Walls").ends_with(run.done.last() else "Sage")
}
