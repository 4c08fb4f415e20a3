// The steps that the page tests share.
import csv
import test_tabs { BrowserTab, TestFile, css, open_tab }

// Starts Mill Lane from BM 1 at 100 m, with the usual limits and a tolerance of 12 mm × √km.
pub fn start_run(adjust_to: Str? = none) -> BrowserTab {
  tab = open_tab("/")
  tab.click("Start a run")
  tab.type("Title", "Mill Lane")
  tab.type("Known height", "100")
  if adjust_to is some(choice) { tab.type("Adjust to", choice) }
  tab.click("Start")
  tab
}

pub fn pick(tab: BrowserTab, menu_item: Str) {
  tab.click("More")
  tab.click(menu_item)
}

// Saves one change to the run's details.
pub fn revise(tab: BrowserTab, field: Str, text: Str) {
  pick(tab, "Details and limits")
  tab.click("Checks on each sight")
  tab.type(field, text)
  tab.click("Save")
}

// Types on the keyboard. Spaces are only there for the reader, and a semicolon is Enter.
pub fn key_in(tab: BrowserTab, keys: Str) {
  for key in keys.replace(" ", "").chars {
    tab.press(if key == ';' { "enter" } else { "{key}" })
  }
}

// Books setups of 80 m, each of which rises by 0.500.
pub fn book_setups(tab: BrowserTab, count: Int) {
  for _ in 0..count { key_in(tab, "1700 1500 1300; 1200 1000 0800;") }
}

pub fn prompt(tab: BrowserTab) -> Text { tab.texts(css(".recorder h2")).join("") }
pub fn readings(tab: BrowserTab) -> Text { tab.texts(css(".wire b")).join(" ") }
pub fn message(tab: BrowserTab) -> List<Text> { tab.texts(css(".message h3, .message p")) }

// Three setups of 42, 60 and 98 m, which rise by 0.500 and 0.800 and then fall by 0.300. The
// backsights come to 4 m more than the foresights. The first one's wires disagree by 2 mm, so
// their mean isn't its middle.
pub fn key_three_setups() -> BrowserTab {
  tab = start_run()
  key_in(tab, "1611 1500 1391; 1100 1000 0900;")
  key_in(tab, "2145 2000 1855; 1355 1200 1045;")
  key_in(tab, "1355 1100 0845; 1635 1400 1165;")
  tab
}

// The first two of those setups, with SS 1 and SS 2 from one, and Soffit from the other.
pub fn key_two_setups_with_shots(adjust_to: Str? = none) -> BrowserTab {
  tab = start_run(adjust_to: adjust_to)
  key_in(tab, "1611 1500 1391;")
  tab.click("Side shot")
  key_in(tab, "1890 1850 1810;")
  tab.click("Middle only")
  key_in(tab, "0420;")
  tab.click("Foresight")
  key_in(tab, "1100 1000 0900; 2145 2000 1855;")
  tab.click("Side shot")
  tab.type("Name of this shot", "Soffit")
  tab.click("Inverted")
  key_in(tab, "2090 2150 2210;")
  tab.click("Foresight")
  key_in(tab, "1355 1200 1045;")
  tab
}

// All three setups, with SS 4 from the last, and then any shot with these three wires.
pub fn key_job(last_shot: Str = "", adjust_to: Str? = none) -> BrowserTab {
  tab = key_two_setups_with_shots(adjust_to: adjust_to)
  key_in(tab, "1355 1100 0845;")
  for choice in ["Side shot", "Middle only"] { tab.click(choice) }
  key_in(tab, "3275;")
  tab.click("Middle only")
  key_in(tab, "{last_shot};")
  tab.click("Foresight")
  key_in(tab, "1635 1400 1165;")
  tab
}

// A figure from each side shot's line in the book.
pub fn of_shots(tab: BrowserTab, class: Str) -> List<Text> {
  tab.texts(css(".ledger tr:has(.shot) .{class}"))
}

pub fn close_at(tab: BrowserTab, height: Str) {
  tab.click("Close on a mark")
  tab.type("Known height", height)
  tab.click("Check the run")
}

pub fn verdict(tab: BrowserTab) -> Text {
  tab.texts(css(".report h2, .report .error b")).join(", ")
}

// Books each sight, and overrules any hold.
pub fn book_regardless(tab: BrowserTab, sights: [Str]) {
  for keys in sights {
    key_in(tab, keys)
    tab.click(if tab.is_visible("Hold the level") { "Book anyway" } else { "Book" })
  }
}

pub fn error_allowed(tab: BrowserTab) -> Text { tab.texts(css(".tally dt + dd"))[3] }

// Downloads the CSV file, which has to be named for its run.
pub fn csv_text(tab: BrowserTab) -> Text {
  pick(tab, "Download CSV")
  file = last_download(tab)
  expect file.name == "{tab.texts(css("h1"))[0]}.csv"
  file.text()
}

// The file as a spreadsheet would split it.
pub fn csv_cells(tab: BrowserTab) -> List<List<Text>> { csv.rows(csv_text(tab), ',') }

// Its rows without their quotes.
pub fn csv_rows(tab: BrowserTab) -> List<Text> { csv_cells(tab).map(cells => cells.join(",")) }

pub fn last_download(tab: BrowserTab) -> TestFile {
  tab.downloads().last() else panic("nothing was downloaded")
}

// The report's cautions. The CSV file has to give the same ones, just before its result.
pub fn cautions(tab: BrowserTab) -> List<Text> {
  rows = csv_cells(tab)
  last_figure = rows.find_where(row => row[0] == "Error allowed") else panic("the run isn't closed")
  shown = tab.texts(css(".report .caution"))
  expect rows[last_figure + 1..rows.size - 1].map(row => row[1]) == shown
  shown
}
