import json
import random
import test_tabs { BrowserTab, css }
import ./helpers/page { open_project }
import ./helpers/projects { small_flat }

with test_tabs

fn paint_walls(tab: BrowserTab, name: Str) {
  tab.click("Choose a material for Walls")
  tab.click(css(".picker [aria-label$='{name}']"))
}

fn walls(tab: BrowserTab) -> Text { tab.texts(css(".details .finish"))[1] }

test "a code that may have been printed isn't given to another material after Undo" {
  tab = open_project(small_flat())
  paint_walls(tab, "Ochre")
  expect walls(tab) == "P3 Ochre"
  tab.click("Undo")
  tab.reload()
  paint_walls(tab, "Forest")
  expect walls(tab) == "P4 Forest"
}

type Step = paint | undo | redo | reload | look_at_the_example | save_file | open_file

const likely_steps: List<Step> = [
  :paint, :paint, :paint, :undo, :undo, :undo, :undo, :redo, :reload, :look_at_the_example,
]

const steps_with_files: List<Step> =
  likely_steps + [:paint, :redo, :save_file, :open_file, :open_file, :open_file]

const paints: List<Text> = ["Ochre", "Forest", "Putty", "Butter", "Oxblood", "Charcoal"]

fn take_any_step(tab: BrowserTab, steps: [Step], edit rng: random.Rng) {
  match steps[rng.below(steps.size)] {
    :paint => paint_walls(tab, paints[rng.below(paints.size)])
    :undo => tab.press("ctrl+z")
    :redo => tab.press("ctrl+y")
    :reload => tab.reload()
    :look_at_the_example => {
      tab.click("Project")
      tab.click("Open the example")
      tab.click("Replace")
    }
    :save_file => {
      tab.click("Project")
      tab.click("Save to a file")
    }
    :open_file => {
      files = [json.encode(small_flat())] + tab.downloads().map(it => it.text())
      tab.add_file("flat.json", "application/json", files[rng.below(files.size)])
      tab.type("Open a project file", "flat.json")
      tab.click("Replace")
    }
  }

  if tab.texts(css("h1")) != ["Small flat"] { tab.click("Undo") }
}

// The example has paints up to P5, and its numbers mustn't get into the flat. Opening a page is
// slow, so this takes a few long walks.
fn watch_codes(steps: [Step], seed: Int) {
  tab = open_project(small_flat())
  var rng = random.new(seed), names = Map<Text, Text>()
  for _ in 0..25 {
    take_any_step(tab, steps, edit rng)
    for listed in tab.texts(css(".materials [aria-label^=P]:has(b)")) {
      (code, some(name)) = listed.cut(' ') else panic("a code comes before its name")
      expect names.has(code) or code == "P{names.size + 1}"
      expect names.get_or_insert(code, name) == name
    }
  }
}

test "whatever is undone and redone, a code stands for one material, and a new one gets the next" {
  set_time_limit(120s)
  watch_codes(likely_steps, each(0..4))
}

test "a code also stands for one material whichever of the job's files are opened on the way" {
  set_time_limit(120s)
  watch_codes(steps_with_files, each(0..6))
}

test "Bring back doesn't undo a later change that happened to put things as they were" {
  tab = open_project(small_flat())
  tab.click("Edit Sofa")
  tab.click("Delete surface")
  paint_walls(tab, "Chalk")
  paint_walls(tab, "Sage")
  tab.click("Bring back")
  expect walls(tab) == "P1 Sage"
}

// `done` has the walls' color after each step that still stands.
data Run { steps: List<Text> = [], done: List<Text> = [], undone: List<Text> = [] }

// Every way to take this many steps, each of which changes something.
fn runs_of(size: Int) -> List<Run> {
  if size == 0 { return [Run {}] }

  runs_of(size - 1).flat_map(run => {
    ["Chalk", "Sage", "Ochre", "Undo", "Redo"].filter_map(step => run.followed_by(step))
  })
}

fn Run.followed_by(self, step: Str) -> Run? {
  var next = self
  next.steps.push(step)
  match step {
    "Undo" => next.undone.push(try next.done.pop())
    "Redo" => next.done.push(try next.undone.pop())
    else => {
      if step == (@done.last() else "Sage") { return none }
      next.done.push(step)
      next.undone.clear()
    }
  }

  next
}

test "Bring back undoes its own deletion just when that's the last step, and never anything else" {
  set_time_limit(120s)
  runs = runs_of(2) + runs_of(3)
  run = runs[each(0..runs.size)]
  tab = open_project(small_flat())
  tab.click("Edit Sofa")
  tab.click("Delete surface")
  for step in run.steps {
    if step is "Undo" | "Redo" { tab.click(step) } else { paint_walls(tab, step) }
  }

  tab.click("Bring back")
  expect tab.texts(css(".details b")).has("Sofa") == run.done.is_empty()
  expect walls(tab).ends_with(run.done.last() else "Sage")
}
