// What the page tests share: the steps that a crew takes, the runs that many tests begin with, and
// ways to read the page back.
import csv
import test_tabs { BrowserTab, TestFile, css, open_tab }

// Types each text into the field that has that label.
pub fn fill_in(tab: BrowserTab, fields: [(Str, Str)]) {
  for (field, text) in fields { tab.type(field, text) }
}

// Starts a run from the first screen. The fields that aren't given stay as the form suggests.
pub fn start_with(tab: BrowserTab, fields: [(Str, Str)]) {
  tab.click("Start a run")
  fill_in(tab, fields)
  tab.click("Start")
}

// Starts Mill Lane from BM 1 at 100 m, with the usual limits and a tolerance of 12 mm × √km.
pub fn start_run(adjust_to: Str? = none) -> BrowserTab {
  tab = open_tab("/")
  var fields: List<(Str, Str)> = [("Title", "Mill Lane"), ("Known height", "100")]
  if adjust_to is some(choice) { fields.push(("Adjust to", choice)) }
  start_with(tab, fields)
  tab
}

// The same in feet, from this height. The tolerance is 0.050 ft × √mi unless a fixed one is given.
pub fn start_run_in_feet(height: Str, fixed_tolerance: Str? = none) -> BrowserTab {
  tab = open_tab("/")
  var fields: List<(Str, Str)> = [
    ("Title", "Mill Lane"),
    ("Units", "Feet"),
    ("Known height", height),
  ]
  if fixed_tolerance is some(amount) {
    fields.extend([("Applied as", "A fixed limit"), ("Closing tolerance", amount)])
  }

  start_with(tab, fields)
  tab
}

pub fn open_run(tab: BrowserTab, title: Str) { tab.click(css(".runs strong", text: title)) }

pub fn pick(tab: BrowserTab, menu_item: Str) {
  tab.click("More")
  tab.click(menu_item)
}

// Opens the run's details, with its limits unfolded.
pub fn open_details(tab: BrowserTab) {
  pick(tab, "Details and limits")
  tab.click("Checks on each sight")
}

// Saves these changes to the run's details, all at once.
pub fn revise_all(tab: BrowserTab, fields: [(Str, Str)]) {
  open_details(tab)
  fill_in(tab, fields)
  tab.click("Save")
}

pub fn revise(tab: BrowserTab, field: Str, text: Str) { revise_all(tab, [(field, text)]) }

// Types on the keyboard. Spaces are only there for the reader, and a semicolon is Enter.
pub fn key_in(tab: BrowserTab, keys: Str) {
  for key in keys.replace(" ", "").chars {
    tab.press(if key == ';' { "enter" } else { "{key}" })
  }
}

// Books setups of 80 m, each of which rises by 0.500.
pub fn book_setups(tab: BrowserTab, count: Int) {
  for _ in 0..count { key_in(tab, "1700 1500 1300; 1200 1000 0800;") }
}

// Books each sight, and overrules any hold.
pub fn book_regardless(tab: BrowserTab, sights: [Str]) {
  for keys in sights {
    key_in(tab, keys)
    tab.click(if tab.is_visible("Hold the level") { "Book anyway" } else { "Book" })
  }
}

pub fn take_back_and_clear(tab: BrowserTab, times: Int = 1) {
  for _ in 0..times {
    for button in ["Take back", "Clear"] { tab.click(button) }
  }
}

pub fn rename_point(tab: BrowserTab, point: Str, name: Str) {
  tab.click("Rename {point}")
  tab.type("Name of this point", name)
  tab.click("Save")
}

pub fn rename_shot(tab: BrowserTab, shot: Str, name: Str) {
  tab.click("Rename {shot}")
  tab.type("Name of this side shot", name)
  tab.click("Save")
}

// The closing mark keeps the name that the form offers, unless one is given.
pub fn close_at(tab: BrowserTab, height: Str, mark: Str? = none) {
  tab.click("Close on a mark")
  if mark is some(name) { tab.type("Closing mark", name) }
  tab.type("Known height", height)
  tab.click("Check the run")
}

pub fn close_loop(tab: BrowserTab) {
  for button in ["Close on a mark", "BM 1, where the run began", "Check the run"] {
    tab.click(button)
  }
}

pub fn saved_text(tab: BrowserTab) -> Text {
  tab.stored(:unsent, "field-book") else panic("it's saved")
}

// Reloads the page as if this were the text that it had saved.
pub fn reload_with(tab: BrowserTab, text: Str) {
  tab.store(:unsent, "field-book", text)
  tab.reload()
}

pub fn open_saved(text: Str) -> BrowserTab {
  tab = open_tab("/")
  reload_with(tab, text)
  tab
}

// Three setups of 42, 60 and 98 m, which rise by 0.500 and 0.800 and then fall by 0.300. The
// backsights come to 4 m more than the foresights. The first one's wires disagree by 2 mm, so
// their mean isn't its middle.
pub fn key_three_setups() -> BrowserTab {
  tab = start_run()
  key_in(tab, "1611 1500 1391; 1100 1000 0900;")
  key_in(tab, "2145 2000 1855; 1355 1200 1045;")
  key_in(tab, "1355 1100 0845; 1635 1400 1165;")
  tab
}

// The first two of those setups, with SS 1 and SS 2 from one, and Soffit from the other.
pub fn key_two_setups_with_shots(adjust_to: Str? = none) -> BrowserTab {
  tab = start_run(adjust_to: adjust_to)
  key_in(tab, "1611 1500 1391;")
  tab.click("Side shot")
  key_in(tab, "1890 1850 1810;")
  tab.click("Middle only")
  key_in(tab, "0420;")
  tab.click("Foresight")
  key_in(tab, "1100 1000 0900; 2145 2000 1855;")
  tab.click("Side shot")
  tab.type("Name of this shot", "Soffit")
  tab.click("Inverted")
  key_in(tab, "2090 2150 2210;")
  tab.click("Foresight")
  key_in(tab, "1355 1200 1045;")
  tab
}

// All three setups, with SS 4 from the last, and then any shot with these three wires.
pub fn key_job(last_shot: Str = "", adjust_to: Str? = none) -> BrowserTab {
  tab = key_two_setups_with_shots(adjust_to: adjust_to)
  key_in(tab, "1355 1100 0845;")
  for choice in ["Side shot", "Middle only"] { tab.click(choice) }
  key_in(tab, "3275;")
  tab.click("Middle only")
  key_in(tab, "{last_shot};")
  tab.click("Foresight")
  key_in(tab, "1635 1400 1165;")
  tab
}

// The runs on the first screen.
pub fn titles(tab: BrowserTab) -> List<Text> { tab.texts(css(".runs strong")) }

// What `readings` gives when nothing is keyed.
pub const empty_keypad = "–.––– –.––– –.–––"

pub fn prompt(tab: BrowserTab) -> Text { tab.texts(css(".recorder h2")).join("") }
pub fn readings(tab: BrowserTab) -> Text { tab.texts(css(".wire b")).join(" ") }
pub fn message(tab: BrowserTab) -> List<Text> { tab.texts(css(".message h3, .message p")) }

// What the open form says is wrong.
pub fn form_errors(tab: BrowserTab) -> List<Text> { tab.texts(css("form [role=alert]")) }

// The book's names, unadjusted heights and corrections, line by line.
pub fn names(tab: BrowserTab) -> List<Text> { tab.texts(css(".ledger .name")) }
pub fn heights(tab: BrowserTab) -> List<Text> { tab.texts(css(".height")) }
pub fn corrections(tab: BrowserTab) -> List<Text> { tab.texts(css(".correction")) }

// A figure from each side shot's line in the book.
pub fn of_shots(tab: BrowserTab, class: Str) -> List<Text> {
  tab.texts(css(".ledger tr:has(.shot) .{class}"))
}

pub fn error_allowed(tab: BrowserTab) -> Text { tab.texts(css(".tally dt + dd"))[3] }

pub fn verdict(tab: BrowserTab) -> Text {
  tab.texts(css(".report h2, .report .error b")).join(", ")
}

// The questions that a failed run's report asks.
pub fn hints(tab: BrowserTab) -> List<Text> { tab.texts(css(".report .hint")) }

// The report's cautions. The CSV file has to give the same ones, just before its result.
pub fn cautions(tab: BrowserTab) -> List<Text> {
  rows = csv_cells(tab)
  last_figure = rows.find_where(row => row[0] == "Error allowed") else panic("the run isn't closed")
  shown = tab.texts(css(".report .caution"))
  expect rows[last_figure + 1..rows.size - 1].map(row => row[1]) == shown
  shown
}

// Downloads the CSV file, which has to be named for its run.
pub fn csv_text(tab: BrowserTab) -> Text {
  pick(tab, "Download CSV")
  file = last_download(tab)
  expect file.name == "{tab.texts(css("h1"))[0]}.csv"
  file.text()
}

// The file as a spreadsheet would split it.
pub fn csv_cells(tab: BrowserTab) -> List<List<Text>> { csv.rows(csv_text(tab), ',') }

// Its rows without their quotes.
pub fn csv_rows(tab: BrowserTab) -> List<Text> { csv_cells(tab).map(cells => cells.join(",")) }

pub fn last_download(tab: BrowserTab) -> TestFile {
  tab.downloads().last() else panic("nothing was downloaded")
}

// The report, the book and the CSV file.
pub fn papers(tab: BrowserTab) -> List<Text> {
  tab.texts(css(".report, .ledger")) + [csv_text(tab)]
}
