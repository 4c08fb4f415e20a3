// The choice of how finely a run is adjusted, from the forms to all that shows its figures.
import csv
import test_tabs { BrowserTab, css, open_tab }
import ./crew {
  close_at, corrections, csv_rows, error_allowed, key_in, key_job, of_shots, open_saved, papers,
  pick, revise, verdict,
}
import ./older_books { book_before_adjust_to }
import ./rules/helpers { Step, middle_only, run_of, sight_at, take_step }
import ./rules/run { Run }
import ./spreadsheet

with test_tabs

fn of_points(tab: BrowserTab) -> List<Text> {
  tab.texts(css(".ledger tr:not(:has(.shot)) .adjusted"))
}

fn drawn(tab: BrowserTab) -> List<Text> { tab.texts(css(".station .figure")) }

fn choices(tab: BrowserTab) -> List<Text> {
  tab.texts(css("option[value=fine], option[value=coarse]"))
}

// The job on 1 mm, closed at 100.996.
fn expect_whole_millimeters(tab: BrowserTab) {
  expect verdict(tab) == "Within tolerance, +4 mm" and error_allowed(tab) == "±5.3 mm"
  expect tab.texts(css(".report dd")).last() == "±5.3 mm"
  expect corrections(tab) == ["−1 mm", "−1 mm", "−2 mm"]
  expect of_points(tab) == ["100.000", "100.499", "101.298", "100.996"]
  expect drawn(tab) == of_points(tab)
  expect of_shots(tab, "adjusted") == ["99.650", "101.080", "104.649", "99.122"]
  rows = csv_rows(tab)
  expect rows[1..10] == [
    "BM 1,,,,,,,,,,100.000,0.000,100.000,,,,,,",
    "SS 1,,,,,,,,,,99.650,,99.650,,1.890,1.850,1.810,8.0,101.500",
    "SS 2,,,,,,,,,,101.080,,101.080,,,0.420,,,101.500",
    "TP 1,1.611,1.500,1.391,22.0,1.100,1.000,0.900,20.0,0.500,100.500,-0.001,100.499,,,,,,",
    "Soffit,,,,,,,,,,104.650,,104.649,,-2.090,-2.150,-2.210,12.0,102.500",
    "TP 2,2.145,2.000,1.855,29.0,1.355,1.200,1.045,31.0,0.800,101.300,-0.001,101.298,,,,,,",
    "SS 4,,,,,,,,,,99.125,,99.122,,,3.275,,,102.400",
    "BM 2,1.355,1.100,0.845,51.0,1.635,1.400,1.165,47.0,-0.300,101.000,-0.002,100.996,,,,,,",
    ",",
  ]

  expect rows[11..] == [
    "Date,2027-03-01",
    "Units,meters",
    "Tolerance,12 mm × √km",
    "Known closing height,100.996",
    "Closing error,0.004",
    "Error allowed,0.0053",
    "Side shots,There are 4 side shots, which closing doesn't check.",
    "Result,Within tolerance",
  ]
}

test "a run that's started on 1 mm has whole millimeters in the book, the drawing and the file" {
  tab = key_job(adjust_to: "1 mm")
  close_at(tab, "100.996")
  expect_whole_millimeters(tab)
}

test "a closed run follows the choice at once and keeps it, and its tolerance hasn't changed" {
  tab = key_job(adjust_to: "1 mm")
  close_at(tab, "100.996")
  report = tab.texts(css(".report"))
  revise(tab, "Adjust to", "0.1 mm")
  expect corrections(tab) == ["−0.8 mm", "−1.2 mm", "−2.0 mm"]
  expect of_points(tab) == ["100.0000", "100.4992", "101.2980", "100.9960"]
  expect drawn(tab) == of_points(tab) and of_shots(tab, "adjusted")[2] == "104.6486"
  expect tab.texts(css(".report")) == report
    and not tab.has_text(css(".report"), "The tolerance was")
  revise(tab, "Adjust to", "1 mm")
  tab.reload()
  expect_whole_millimeters(tab)
}

test "a setup whose share is small is corrected by 0 mm" {
  tab = key_job(adjust_to: "1 mm")
  close_at(tab, "101.002")
  expect verdict(tab) == "Within tolerance, −2 mm"
  expect corrections(tab) == ["0 mm", "+1 mm", "+1 mm"]
  expect of_points(tab) == ["100.000", "100.500", "101.301", "101.002"]
  expect of_shots(tab, "adjusted") == ["99.650", "101.080", "104.651", "99.127"]
}

test "a run that fails isn't adjusted, and reads the same on either choice" {
  tab = key_job(adjust_to: "1 mm")
  close_at(tab, "100.994")
  expect verdict(tab) == "Outside tolerance, +6 mm" and error_allowed(tab) == "±5.3 mm"
  expect tab.count(css(".adjusted, .correction, .final")) == 0
  before = papers(tab)
  revise(tab, "Adjust to", "0.1 mm")
  expect papers(tab) == before
}

test "a new run starts on the finer choice, and a change of units keeps it" {
  tab = open_tab("/")
  tab.click("Start a run")
  expect choices(tab) == ["0.1 mm", "1 mm"] and tab.value("Adjust to") == "fine"
  tab.type("Units", "Feet")
  expect choices(tab) == ["0.0001 ft", "0.001 ft"] and tab.value("Adjust to") == "fine"
}

test "the coarser choice outlasts a change to feet, and a shot's half goes to the higher height" {
  tab = open_tab("/")
  tab.click("Start a run")
  tab.type("Adjust to", "1 mm")
  tab.type("Units", "Feet")
  expect tab.value("Adjust to") == "coarse" and choices(tab)[1] == "0.001 ft"
  tab.type("Known height", "10.000")
  tab.type("Applied as", "A fixed limit")
  tab.type("Closing tolerance", "0.010")
  tab.click("Start")
  key_in(tab, "5500 5000 4500;")
  for choice in ["Side shot", "Middle only"] { tab.click(choice) }
  key_in(tab, "15.250;")
  tab.click("Foresight")
  key_in(tab, "4500 4000 3500;")
  close_at(tab, "10.997")
  expect corrections(tab) == ["−0.003 ft"] and of_shots(tab, "adjusted") == ["−0.251"]
  expect error_allowed(tab) == "±0.0100 ft"
  tab.click("Reopen the run")
  close_at(tab, "11.003")
  expect corrections(tab) == ["+0.003 ft"] and of_shots(tab, "adjusted") == ["−0.248"]
}

test "the printout has whole millimeters too" {
  set_time_limit(120s)  // Print styles need Chromium, which is slow to start.
  tab = key_job(adjust_to: "1 mm")
  close_at(tab, "100.996")
  tab.resize(718, 1000)
  tab.set_printing(true)
  expect ["−2 mm", "100.499", "101.298", "104.649", "±5.3 mm"].all(text => tab.is_visible(text))
}

test "an older run can be adjusted to 1 mm too" {
  tab = open_saved(book_before_adjust_to)
  revise(tab, "Adjust to", "1 mm")
  expect_whole_millimeters(tab)
}

test "retitling an older run doesn't undo the choice that another tab has made" {
  retitling = open_saved(book_before_adjust_to)
  pick(retitling, "Details and limits")
  expect retitling.value("Adjust to") == "fine"
  other = open_tab("/")
  revise(other, "Adjust to", "1 mm")
  retitling.type("Title", "Mill Road")
  retitling.click("Save")
  for tab in [retitling, other] {
    expect tab.texts(css("h1")) == ["Mill Road"]
    expect_whole_millimeters(tab)
  }
}

test "the form opens on the run's own choice, and changing that doesn't undo another tab's title" {
  choosing = key_job(adjust_to: "1 mm")
  close_at(choosing, "100.996")
  pick(choosing, "Details and limits")
  expect choosing.value("Adjust to") == "coarse"
  other = open_tab("/")
  revise(other, "Title", "Mill Road")
  expect corrections(other) == ["−1 mm", "−1 mm", "−2 mm"]
  choosing.type("Adjust to", "0.1 mm")
  choosing.click("Save")
  expect other.texts(css("h1")) == ["Mill Road"]
  expect corrections(other) == ["−0.8 mm", "−1.2 mm", "−2.0 mm"]
}

test "the choice belongs to one run, and the next still starts on the finer" {
  tab = key_job(adjust_to: "1 mm")
  for button in ["All runs", "Start a run"] { tab.click(button) }
  expect tab.value("Adjust to") == "fine"
}

// Every cell but the corrections and the adjusted heights.
fn unadjusted_cells(run: Run) -> List<List<Text>> {
  csv.rows(spreadsheet.of(run), ',')
    .map(row => if row.size > 13 { row[..11] + row[13..] } else { row })
}

test "the precision changes no other cell, and leaves no trace once it's the finer again" (
  steps: List<Step>,
) {
  var run = run_of([])
  run.book_sight(sight_at(1500, 800))
  run.book_shot(middle_only(299), "")
  run.book_sight(sight_at(1500, 800))
  var always_fine = copy run
  for number, step in steps {
    take_step(edit run, step, number)
    if step is not :set_precision(_) { take_step(edit always_fine, step, number) }
    expect unadjusted_cells(run) == unadjusted_cells(always_fine)
    if run.plan.precision == :fine { expect spreadsheet.of(run) == spreadsheet.of(always_fine) }
  }
}
