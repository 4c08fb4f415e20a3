// A run's record of its fails, from each way of failing to the report and the CSV file.
import csv
import test_tabs { css }
import ./crew {
  book_setups, cautions, close_at, csv_cells, error_allowed, hints, key_in, key_three_setups,
  open_saved, reload_with, revise, start_run, start_run_in_feet, verdict,
}
import ./older_books { book_before_fails, book_with_one_fail }
import ./rules/helpers { Step, run_of, setup_of, take_step }
import ./rules/plan { Plan }
import ./rules/tolerance { Tolerance }
import ./spreadsheet

with test_tabs

const failed_by_6_mm =
  "This run failed earlier by −6 mm against ±5.3 mm, from 100.000 m to BM 2 at 101.006 m."

test "a run that's closed again until it passes gives each fail" {
  tab = key_three_setups()
  for height in ["101.006", "101.010"] {
    close_at(tab, height)
    expect verdict(tab).starts_with("Outside tolerance") and cautions(tab) == []
    tab.click("Reopen the run")
  }

  close_at(tab, "101.002")
  tab.reload()
  expect verdict(tab) == "Within tolerance, −2 mm"
  expect tab.texts(css(".adjusted")).last() == "101.0020"
  expect cautions(tab) == [
    failed_by_6_mm,
    "This run failed earlier by −10 mm against ±5.3 mm, from 100.000 m to BM 2 at 101.010 m.",
  ]
}

test "a run in feet is asked about a whole foot, and its fail is given in feet" {
  tab = start_run_in_feet("100.000")
  key_in(tab, "5500 5000 4500; 3500 3000 2500;")
  close_at(tab, "103.000")
  expect verdict(tab) == "Outside tolerance, −1.000 ft"
  expect tab.has_text(css(".outcome"), "Nothing has been adjusted.")
  expect hints(tab)
    == ["The error is about 1 ft. Was a whole number misread, on the rod or in a mark's height?"]
  tab.click("Reopen the run")
  close_at(tab, "102.004")
  expect verdict(tab) == "Within tolerance, −0.004 ft"
  expect cautions(tab) == [
    "This run failed earlier by −1.000 ft against ±0.0097 ft, from 100.000 ft to BM 2 at 103.000 ft.",
  ]
}

test "a fail that came from a change of details is kept too" {
  tab = key_three_setups()
  close_at(tab, "100.995")
  expect verdict(tab) == "Within tolerance, +5 mm" and cautions(tab) == []
  revise(tab, "Known height", "100.003")
  expect verdict(tab) == "Outside tolerance, +8 mm"
  revise(tab, "Known height", "100")
  expect verdict(tab) == "Within tolerance, +5 mm"
  expect cautions(tab)
    == ["This run failed earlier by +8 mm against ±5.3 mm, from 100.003 m to BM 2 at 100.995 m."]
}

test "a tolerance that's changed after closing is applied, and the report says so" {
  tab = key_three_setups()
  close_at(tab, "101.006")
  expect tab.count(css(".report .alert")) == 0
  tab.click("Reopen the run")
  revise(tab, "Applied as", "A fixed limit")
  close_at(tab, "101.006")
  expect verdict(tab) == "Within tolerance, −6 mm"
  expect tab.texts(css(".report .alert"))
    == [failed_by_6_mm, "The tolerance was 12 mm × √km when this run was first closed."]

  revise(tab, "Closing tolerance", "5")
  expect verdict(tab) == "Outside tolerance, −6 mm" and tab.count(css(".adjusted")) == 0
}

test "a run that an older page saved outside tolerance counts as having failed" {
  tab = open_saved(book_before_fails)
  if each(true, false) {
    revise(tab, "Known height", "100.004")
  } else {
    tab.click("Reopen the run")
    close_at(tab, "101.002")
  }

  expect verdict(tab) == "Within tolerance, −2 mm" and cautions(tab) == [failed_by_6_mm]
}

test "a saved run that passed only by a miskeyed wire has now failed" {
  tab = open_saved(book_before_fails.replace("1611", "6111"))
  expect verdict(tab) == "Outside tolerance, −6 mm" and error_allowed(tab) == "±5.3 mm"
  revise(tab, "Wires agree within", "5000")
  expect verdict(tab) == "Within tolerance, −6 mm" and cautions(tab)[0] == failed_by_6_mm
}

const typo_and_real_fail: List<Text> = [
  "This run failed earlier by −9994 mm against ±4.8 mm, from 100.000 m to BM 2 at 110.994 m.",
  "This run failed earlier by +20 mm against ±4.8 mm, from 100.000 m to BM 2 at 100.980 m.",
]

test "a mistyped height doesn't hide a real fail, in a new run or one that an older page saved" {
  set_time_limit(120s)  // Print styles need Chromium, which is slow to start.
  tab = start_run()
  if each(true, false) {
    book_setups(tab, 2)
    close_at(tab, "110.994")
    tab.click("Reopen the run")
    close_at(tab, "100.980")
  } else {
    reload_with(tab, book_with_one_fail)
  }

  tab.click("Reopen the run")
  close_at(tab, "100.980")
  revise(tab, "Title", "Mill Road")
  revise(tab, "Known height", "99.982")
  tab.reload()
  expect verdict(tab) == "Within tolerance, +2 mm" and cautions(tab) == typo_and_real_fail
  rows = csv_cells(tab)
  expect rows.filter(row => row[0] == "Earlier result").map(row => row[1]) == typo_and_real_fail
  tab.set_printing(true)
  expect tab.texts(css(".report .caution")) == typo_and_real_fail
}

test "a run that an older page saved keeps its present fail, even if it's mended at once" {
  tab = open_saved(book_with_one_fail)
  revise(tab, "Known height", "99.982")
  expect verdict(tab) == "Within tolerance, +2 mm" and cautions(tab) == typo_and_real_fail
}

test "whatever is done to a run, a pass gives each of its fails once, oldest first" (
  steps: List<Step>,
) {
  var run = run_of([setup_of(1500, 1500, 800)])
  run.revise(Plan { ..run.plan, tolerance: Tolerance { amount: 8, growth: :root_of_length } })
  var failures = List<Text>()
  for number, step in steps {
    take_step(edit run, step, number)
    :closed(ending) = run.stage else continue
    closure = run.closure() else panic("a closed run has a closure")
    (error, height, mark) = (run.plan.units.error(), run.plan.units.height(), run.mark_at(ending))
    sentence = "This run failed earlier by {error.signed_text(closure.error)} "
      + "against ±{error.fine().text(closure.allowance)}, "
      + "from {height.text(run.plan.start.height)} to {mark.name} at {height.text(mark.height)}."
    if not closure.passes() and not failures.has(sentence) { failures.push(sentence) }

    said =
      csv.rows(spreadsheet.of(run), ',').map(row => row[1]).filter(cell => cell.contains("failed"))
    expect said == if closure.passes() { failures } else { [] }
  }
}
