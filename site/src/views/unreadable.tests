import json
import random
import test_tabs { BrowserTab, becomes_true, css, open_tab }
import ../helpers/page { choose_material, material_of, open_project, start_new_project, use_menu }
import ../helpers/projects { small_flat }

with test_tabs

fn open_damaged(text: Str) -> BrowserTab {
  tab = open_tab("/")
  tab.store(:unsent, "project", text)
  tab.reload()
  tab
}

// Presses each Download in the notice, and returns what's in the files.
fn download_all(tab: BrowserTab) -> List<Text> {
  List.filled_by(tab.count(css(".unreadable li")), at => {
    before = tab.downloads().size
    tab.click("Download unreadable project {at + 1}")
    expect becomes_true(2s, () => tab.downloads().size == before + 1)
    tab.downloads()[before].text()
  })
}

fn discard(tab: BrowserTab, number: Int, answer: Str = "Discard for good") {
  tab.click("Discard unreadable project {number}")
  tab.click(answer)
}

fn switch_units(tab: BrowserTab) {
  use_menu(tab, "Project", css("[role=menuitemradio][aria-checked=false]"))
}

test "a saved project that can't be read is owned up to" {
  tab = open_tab("/")
  expect tab.count(css(".alert")) == 0
  tab.store(:unsent, "project", "[1, 2")
  tab.reload()
  expect tab.has_text(css(".alert"), "can't be read")
}

test "an unreadable project can be downloaded from every screen, after a change and a reload" {
  set_time_limit(120s)
  tab = open_damaged("[1, 2")
  tab.click("Rearrange")
  tab.reload()
  for screen in ["Design", "Compare", "Schedule", "Print"] {
    tab.click(screen)
    expect tab.has_text(css(".alert"), "can't be read")
    expect download_all(tab) == ["[1, 2"]
  }

  expect tab.is_visible(css(".alert"))
  tab.set_printing(true)
  expect not tab.is_visible(css(".alert"))
}

test "two unreadable projects are discarded one at a time, and only after a yes" {
  tab = open_damaged("[1, 2")
  tab.click("Rearrange")
  tab.store(:unsent, "project", `{"name": "Café`)
  tab.reload()
  choose_material(tab, "Ceiling", "Ochre")
  discard(tab, 1, answer: "Cancel")
  expect download_all(tab) == ["[1, 2", `{"name": "Café`]
  discard(tab, 1)
  expect download_all(tab) == [`{"name": "Café`] and tab.is_enabled("Undo")
  tab.reload()
  expect download_all(tab) == [`{"name": "Café`] and material_of(tab, "Ceiling") == "P6 Ochre"
  discard(tab, 1)
  expect tab.count(css(".alert")) == 0
  tab.reload()
  expect tab.count(css(".alert")) == 0 and material_of(tab, "Ceiling") == "P6 Ochre"
}

test "a project that's discarded before any change doesn't come back" {
  tab = open_damaged("[1, 2")
  discard(tab, 1)
  if each(true, false) { tab.reload() }
  expect tab.count(css(".alert")) == 0 and tab.texts(css("h1")) == ["Alder Street House"]
  tab.click("Rearrange")
  expect tab.count(css(".alert")) == 0
  tab.reload()
  expect tab.count(css(".alert")) == 0
}

test "the notice says that the example is shown only until that changes, saved or not" {
  tab = open_damaged("[1, 2")
  expect tab.has_text(css(".unreadable"), "The example is shown")
  tab.set_storage_full(each(false, true))
  start_new_project(tab)
  expect tab.texts(css("h1")) == ["Untitled project"]
  expect tab.texts(css(".unreadable p")) == ["This browser has 1 saved project that can't be read."]
}

test "with storage full the text is still offered, and discarding it keeps the unsaved changes" {
  tab = open_tab("/")
  tab.store(:unsent, "project", "[1, 2")
  tab.set_storage_full(true)
  tab.reload()
  choose_material(tab, "Ceiling", "Ochre")
  expect download_all(tab) == ["[1, 2"]
  discard(tab, 1)
  expect download_all(tab).is_empty() and material_of(tab, "Ceiling") == "P6 Ochre"
  tab.click("Undo")
  expect material_of(tab, "Ceiling") == "P2 Chalk"
}

test "a project that's damaged twice while it's open stays open, and both texts are offered" {
  tab = open_project(small_flat())
  for text in ["[1, 2", "[3, 4"] { tab.store(:unsent, "project", text) }
  expect tab.texts(css(".unreadable p"))
    == ["This browser has 2 saved projects that can't be read."]
  expect download_all(tab) == ["[1, 2", "[3, 4"]
  discard(tab, 2)
  tab.reload()
  expect tab.texts(css("h1")) == ["Small flat"] and download_all(tab) == ["[1, 2"]
}

// The page doesn't hear of these, so it's the slot that sets them aside, as in earlier versions.
test "all that the slot has set aside is offered, in order" {
  set_time_limit(120s)
  tab = open_tab("/")
  texts = List.filled_by(12, at => "Job {at}")
  for text in texts {
    tab.store(:unsent, "project", text, is_heard: false)
    switch_units(tab)
  }

  expect download_all(tab) == texts
  tab.reload()
  expect download_all(tab) == texts
}

test "a yes to discarding doesn't remove what another tab has saved in the text's place" {
  tab = open_damaged("[1, 2")
  tab.click("Discard unreadable project 1")
  theirs = each(json.encode(small_flat()), Text("[3, 4"))
  tab.store(:unsent, "project", theirs, is_heard: each(true, false))
  tab.click("Discard for good")
  expect tab.stored(:unsent, "project") == theirs
  expect download_all(tab) == if theirs == "[3, 4" { [theirs] } else { [] }
}

type Step = damage | change | replace | undo | reload | discard | cancel

const likely_steps: List<Step> = [
  :damage, :damage, :damage, :change, :change, :replace, :undo, :reload, :discard, :discard,
  :cancel,
]

const damaged_texts: List<Text> = [
  "[1, 2",
  `{"name": "Café`,
  "",
  "null",
  "\u{feff} two\r\nlines\u{0}🎨\n",
]

// `kept` has each text that has been damaged and not discarded since.
fn take_any_step(tab: BrowserTab, edit rng: random.Rng, edit kept: List<Text>) {
  step = likely_steps[rng.below(likely_steps.size)]
  match step {
    :damage => {
      text = damaged_texts[rng.below(damaged_texts.size)]
      tab.store(:unsent, "project", text)
      if rng.below(2) == 0 { tab.reload() }
      if not kept.has(text) { kept.push(text) }
    }
    :change => switch_units(tab)
    :replace => start_new_project(tab)
    :undo => tab.press("ctrl+z")
    :reload => tab.reload()
    :discard | :cancel => {
      if kept.is_empty() { return }
      at = rng.below(kept.size)
      (text, open) = (download_all(tab)[at], tab.texts(css("h1, .details")))
      discard(tab, at + 1, answer: if step == :discard { "Discard for good" } else { "Cancel" })
      if step == :discard { kept.retain(it => it != text) }
      expect tab.texts(css("h1, .details")) == open
    }
  }
}

test "whatever two tabs do, each unreadable text is offered once and exactly, until it's discarded" {
  set_time_limit(120s)
  tabs = [open_tab("/"), open_tab("/")]
  var rng = random.new(each(0..4)), kept = List<Text>()
  for _ in 0..20 {
    take_any_step(tabs[rng.below(2)], edit rng, edit kept)
    for tab in tabs { expect download_all(tab).sorted() == kept.sorted() }
  }
}
