import random
import test_tabs { BrowserTab, becomes_true, css, open_tab }

with test_tabs

fn open_damaged(text: Str) -> BrowserTab {
  tab = open_tab("/")
  tab.store(:unsent, "project", text)
  tab.reload()
  tab
}

// Presses each Download in the notice, and returns what's in the files.
fn download_all(tab: BrowserTab) -> List<Text> {
  List.filled_by(tab.count(css(".unreadable li")), at => {
    before = tab.downloads().size
    tab.click("Download unreadable project {at + 1}")
    expect becomes_true(2s, () => tab.downloads().size == before + 1)
    tab.downloads()[before].text()
  })
}

fn discard(tab: BrowserTab, number: Int, answer: Str = "Discard for good") {
  tab.click("Discard unreadable project {number}")
  tab.click(answer)
}

fn start_new_project(tab: BrowserTab) {
  tab.click("Project")
  tab.click("Start a new project")
  tab.click("Replace")
}

test "an unreadable project can be downloaded from every screen, after a change and a reload" {
  tab = open_damaged("[1, 2")
  tab.click("Rearrange")
  tab.reload()
  for screen in ["Design", "Compare", "Schedule", "Print"] {
    tab.click(screen)
    expect tab.has_text(css(".alert"), "can't be read")
    expect download_all(tab) == ["[1, 2"]
  }

  expect tab.is_visible(css(".alert"))
  tab.set_printing(true)
  expect not tab.is_visible(css(".alert"))
}

type Step = damage | change | replace | undo | reload | discard | cancel

const likely_steps: List<Step> = [
  :damage, :damage, :damage, :change, :change, :replace, :undo, :reload, :discard, :discard,
  :cancel,
]

const damaged_texts: List<Text> = [
  "[1, 2",
  `{"name": "Café`,
  "",
  "null",
  "\u{feff} two\r\nlines\u{0}🎨\n",
]

// `kept` has each text that has been damaged and not discarded since.
fn take_any_step(tab: BrowserTab, edit rng: random.Rng, edit kept: List<Text>) {
  step = likely_steps[rng.below(likely_steps.size)]
  match step {
    :damage => {
      text = damaged_texts[rng.below(damaged_texts.size)]
      tab.store(:unsent, "project", text)
      tab.reload()
      if not kept.has(text) { kept.push(text) }
    }
    :change => {
      tab.click("Project")
      tab.click(css("[role=menuitemradio][aria-checked=false]"))
    }
    :replace => start_new_project(tab)
    :undo => tab.press("ctrl+z")
    :reload => tab.reload()
    :discard | :cancel => {
      if kept.is_empty() { return }
      at = rng.below(kept.size)
      (text, open) = (download_all(tab)[at], tab.texts(css("h1, .details")))
      discard(tab, at + 1, answer: if step == :discard { "Discard for good" } else { "Cancel" })
      if step == :discard { kept.retain(it => it != text) }
      expect tab.texts(css("h1, .details")) == open
    }
  }
}

test "whatever two tabs do, each unreadable text is offered once and exactly, until it's discarded" {
  set_time_limit(120s)
  tabs = [open_tab("/"), open_tab("/")]
  var rng = random.new(each(0..4)), kept = List<Text>()
  for _ in 0..20 {
    take_any_step(tabs[rng.below(2)], edit rng, edit kept)
    for tab in tabs { expect download_all(tab).sorted() == kept.sorted() }
  }
}
