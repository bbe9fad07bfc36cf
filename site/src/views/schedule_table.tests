import test_tabs { BrowserTab, css }
import ../helpers/page { download_csv, leave_bare, open_project }
import ../helpers/projects { den_in_numbered_paints, layered_den, small_flat }

with test_tabs

fn column(tab: BrowserTab, number: Int) -> List<Text> {
  tab.texts(css("tbody td:nth-child({number})"))
}

test "each material is scheduled once, with its area from every room" {
  tab = open_project(small_flat())
  tab.click("Schedule")
  expect column(tab, 1) == ["P1", "P2", "W1", "F1", "M1"]
  expect column(tab, 2) == ["Sage", "Chalk", "Oak parquet", "Rust velvet", "Aged brass"]
  expect tab.texts(css("tbody b:has([fill='url(#material-1-1)'])")) == ["W1"]
  expect column(tab, 5)[2] == "Den: Floor, Shelves Hall: Floor"
  expect column(tab, 6) == ["30.00 m²", "18.00 m²", "21.00 m²", "4.90 m²", "0.10 m²"]

  tab.click("Area to finish")
  expect column(tab, 1) == ["M1", "F1", "P2", "W1", "P1"]
}

test "codes go by number, and sorting the screen doesn't sort the spreadsheet or the sheets" {
  walls = List.filled_by(11, at => ("Wall {at + 1}", 100 * (11 - at), 100))
  codes = List.filled_by(11, at => "P{at + 1}")
  tab = open_project(den_in_numbered_paints(walls))
  tab.click("Schedule")
  expect column(tab, 1) == codes
  tab.click("Area to finish")
  expect column(tab, 1) == codes.reversed()

  expect download_csv(tab)[1..].map(it => Text(it.cut(',').0)) == codes
  tab.click("Print")
  expect tab.texts(css(".key b")) == codes and column(tab, 1) == codes
}

test "a scheme is scheduled only once it's chosen, and what it leaves bare is named" {
  tab = open_project(small_flat())
  tab.click("New scheme")
  leave_bare(tab, "Sofa")
  tab.click("Schedule")
  expect column(tab, 1).has("F1") and tab.count(css(".unfinished")) == 0

  tab.click("Design")
  tab.click("Choose Scheme B")
  tab.click("Schedule")
  expect column(tab, 1) == ["P1", "P2", "W1", "M1"]
  expect tab.texts(css(".unfinished")) == ["Still without a material. Den: Sofa."]
}

test "the spreadsheet has the same lines" {
  tab = open_project(small_flat())
  tab.click("Schedule")
  lines = download_csv(tab)
  [file] = tab.downloads() else panic("one file is downloaded")
  expect file.name == "Small flat schedule.csv" and lines.size == 6
  expect lines[0].ends_with("Where,Area to finish (m²)")
  expect lines[3]
    == "W1,Oak parquet,Wood,Oiled, 70 × 350 mm,Den: Floor, Shelves; Hall: Floor,21.0000"
}

test "what's laid over a surface doesn't come off it in the schedule or the spreadsheet" {
  tab = open_project(layered_den())
  tab.click("Schedule")
  expect column(tab, 1) == ["P1", "W1", "F1", "F2", "F3"]
  expect column(tab, 6) == ["40.00 m²", "20.00 m²", "6.00 m²", "4.00 m²", "0.50 m²"]

  tab.click("Download CSV")
  expect tab.downloads()[0].text().lines()[1..].map(it => it.cut_last(',').1 else "")
    == ["40.0000", "20.0000", "6.0000", "4.0000", "0.5000"]
}
