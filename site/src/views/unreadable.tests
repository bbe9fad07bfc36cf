import test_tabs { BrowserTab, css, open_tab }

with test_tabs

fn open_damaged(text: Str) -> BrowserTab {
  tab = open_tab("/")
  tab.store(:unsent, "project", text)
  tab.reload()
  tab
}

// Presses each Download in the notice, and returns what's in the files.
fn download_all(tab: BrowserTab) -> List<Text> {
  List.filled_by(tab.count(css(".unreadable li")), at => {
    tab.click("Download unreadable project {at + 1}")
    tab.downloads().last()?.text() else panic("a file is downloaded")
  })
}

test "an unreadable project can be downloaded from every screen, after a change and a reload" {
  tab = open_damaged("[1, 2")
  tab.click("Rearrange")
  tab.reload()
  for screen in ["Design", "Compare", "Schedule", "Print"] {
    tab.click(screen)
    expect tab.has_text(css(".alert"), "can't be read")
    expect download_all(tab) == ["[1, 2"]
  }

  expect tab.is_visible(css(".alert"))
  tab.set_printing(true)
  expect not tab.is_visible(css(".alert"))
}
