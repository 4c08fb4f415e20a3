import test_tabs { css }
import ./crew {
  close_at, close_loop, csv_cells, csv_rows, csv_text, key_in, key_job, key_three_setups,
  last_download, message, rename_point, revise, revise_all, start_run, start_run_in_feet,
}
import ./rules/helpers { middle_only, run_of, setup_of, sight_at }
import ./rules/plan { Mark, Plan }

with test_tabs

test "the file has the book's figures, all in the run's own unit" {
  tab = key_three_setups()
  close_at(tab, "100.995")
  rows = csv_rows(tab)
  expect rows[1] == "BM 1,,,,,,,,,,100.000,0.0000,100.0000,"
  expect rows[4]
    == "BM 2,1.355,1.100,0.845,51.0,1.635,1.400,1.165,47.0,-0.300,101.000,-0.0025,100.9950,"
  expect rows[10..] == [
    "Known closing height,100.995",
    "Closing error,0.005",
    "Error allowed,0.0053",
    "Result,Within tolerance",
  ]
}

test "a failed run's file has no adjusted heights" {
  tab = key_three_setups()
  close_at(tab, "100.994")
  rows = csv_rows(tab)
  expect rows[4].ends_with(",101.000,,,") and rows.last() == "Result,Outside tolerance"
}

test "a backsight that's waiting for its foresight is in the file" {
  tab = key_three_setups()
  key_in(tab, "1742 1523 1304;")
  rows = csv_rows(tab)
  expect rows[5] == "TP 4,1.742,1.523,1.304,43.8,,,,,,,,," and rows.last() == "Result,Open"
}

test "the file says if the tolerance was changed after closing" {
  tab = key_three_setups()
  close_at(tab, "100.994")
  revise(tab, "Closing tolerance", "24")
  expect csv_rows(tab)[9..11]
    == ["Tolerance,24 mm × √km", "Tolerance when first closed,12 mm × √km"]
}

test "a setup's flags share the last cell of its own row" {
  tab = start_run()
  key_in(tab, "1600 1500 1400; 1600 1500 1400;")
  for keys in ["1708 1500 1300", "0450 0350 0250"] {
    key_in(tab, keys)
    tab.click("Book anyway")
  }

  key_in(tab, "1600 1500 1400; 1650 1500 1350;")
  expect csv_cells(tab)[..5].map(cells => cells[13..].join("|")) == [
    "Flags",
    "",
    "",
    "The wires disagree by 8 mm (limit 3). 0.250 is too near the ground (limit 0.300). "
      + "The setup is 20.8 m longer back (limit 10.0). The run is 20.8 m longer back (limit 10.0).",
    "",
  ]
}

test "whatever is waived is flagged at once, in the book and in the file" {
  set_time_limit(120s)  // Each kind of doubtful sight is tried back and ahead.
  (doubtful, good_backsight) = each(
    ("1708 1500 1300", "1700 1500 1300;"),
    ("5100 4900 4700", "1700 1500 1300;"),
    ("0600 0400 0200", "1700 1500 1300;"),
    ("1860 1500 1140", "1840 1500 1160;"),
  )

  tab = start_run()
  key_in(tab, "{each("", good_backsight)} {doubtful}")
  warning = message(tab)[1]
  tab.click("Book anyway")
  expect csv_cells(tab)[2].get(13) == warning
  expect tab.texts(css("p.flag")) == ["Setup 1, to TP 1: {warning}"]
  expect tab.texts(css(".ledger tr:has(.flag) .name")) == ["TP 1"]
}

// These 528 ft are a tenth of a mile, and 0.05 × √0.1 is 0.01581. The first setup is a quarter of
// them.
test "a loop in feet, below sea level, is written in full" {
  tab = start_run_in_feet("-2")
  key_in(tab, "12.330 12.000 11.670; 4330 4000 3670; 2890 1900 0910")
  tab.click("Book anyway")
  key_in(tab, "10.900 9910 8920;")
  close_loop(tab)
  expect csv_rows(tab) == [
    "Point,Back upper,Backsight,Back lower,Back distance,Fore upper,Foresight,Fore lower,"
      + "Fore distance,Rise,Height,Correction,Adjusted height,Flags",
    "BM 1,,,,,,,,,,-2.000,0.0000,-2.0000,",
    "TP 1,12.330,12.000,11.670,66.0,4.330,4.000,3.670,66.0,8.000,6.000,0.0025,6.0025,",
    "BM 1,2.890,1.900,0.910,198.0,10.900,9.910,8.920,198.0,-8.010,-2.010,0.0075,-2.0000,"
      + "0.910 is too near the ground (limit 1.000).",
    ",",
    "Run,Mill Lane",
    "Date,2027-03-01",
    "Units,feet",
    "Tolerance,0.050 ft × √mi",
    "Known closing height,-2.000",
    "Closing error,-0.010",
    "Error allowed,0.0158",
    "Flags,1 setup is flagged.",
    "Result,Within tolerance",
  ]
}

test "a name stays in its own cell, and never runs as a formula" {
  set_time_limit(120s)  // Each of the six names goes through a whole run.
  (name, written) = each(
    ("Gate, north", "Gate, north"),
    (`The "Bell" 6" nail`, `The "Bell" 6" nail`),
    ("Église", "Église"),
    ("=1+1", "'=1+1"),
    ("@SUM(K2)", "'@SUM(K2)"),
    ("-K2", "'-K2"),
  )

  tab = key_three_setups()
  revise_all(tab, [("Title", name), ("Starting mark", name)])
  rename_point(tab, "TP 2", name)
  close_at(tab, "101", mark: name)

  rows = csv_cells(tab)
  expect rows[1..5].map(cells => cells[0]) == [written, "TP 1", written, written]
  expect rows[1..5].map(cells => cells[10]) == ["100.000", "100.500", "101.300", "101.000"]
  expect rows[6] == ["Run", written]
}

test "a point's name isn't left for a spreadsheet to turn into a number or a date" {
  name = each("007", "3-4")
  tab = key_three_setups()
  rename_point(tab, "TP 2", name)
  expect csv_cells(tab)[3][0] == "'{name}"
}

test "a title such as 3-4, and a mark such as DEC 5, aren't left to turn into dates" {
  tab = start_run()
  revise_all(tab, [("Title", "3-4"), ("Starting mark", "DEC 5")])
  rows = csv_cells(tab)
  expect (rows[3][1], rows[1][0]) == ("'3-4", "'DEC 5")
}

// The cells for a title, a starting mark, a turning point and a last line that all have this name.
fn cells_named(name: Str, is_closed: Bool) -> List<Text> {
  mark = Mark { name, height: 0 }
  var run = run_of(List.filled(2, setup_of(1500, 1500, 300)))
  run.revise(Plan { ..run.plan, title: name, start: mark })
  run.name_point(1, name)
  if is_closed {
    run.close(:at_mark(mark))
  } else {
    run.name_point(2, name)
    _ = run.take_back_sight()
  }

  rows = csv.rows(of(run), ',')
  [rows[5][1], rows[1][0], rows[2][0], rows[3][0]]
}

test "wherever the crew's words go, they're guarded if they'd be read as a number or a date" {
  name = each("007", "1E5", "1/2", "10:30", "2027-01-08", "MAR12", "Sept. 5", "5-june", "3 PM")
  expect cells_named(name, each(true, false)) == List.filled(4, "'{name}")
}

test "an ordinary name isn't guarded" {
  name: Text = each("BM 1", "12", "K417", "Mark 3", "Deck 5", "May", "12 May Street")
  expect cells_named(name, each(true, false)) == List.filled(4, name)
}

test "the file has its run's title, and begins with the mark that tells Excel it's UTF-8" {
  tab = start_run()
  expect csv_text(tab).starts_with("\u{feff}") and last_download(tab).name == "Mill Lane.csv"
}

test "the file has a row for each shot, and five more columns" {
  tab = key_job()
  close_at(tab, "100.995")
  expect csv_rows(tab)[..9] == [
    "Point,Back upper,Backsight,Back lower,Back distance,Fore upper,Foresight,Fore lower,"
      + "Fore distance,Rise,Height,Correction,Adjusted height,Flags,"
      + "Side upper,Side shot,Side lower,Side distance,Line of sight",
    "BM 1,,,,,,,,,,100.000,0.0000,100.0000,,,,,,",
    "SS 1,,,,,,,,,,99.650,,99.6495,,1.890,1.850,1.810,8.0,101.500",
    "SS 2,,,,,,,,,,101.080,,101.0795,,,0.420,,,101.500",
    "TP 1,1.611,1.500,1.391,22.0,1.100,1.000,0.900,20.0,0.500,100.500,-0.0010,100.4990,,,,,,",
    "Soffit,,,,,,,,,,104.650,,104.6482,,-2.090,-2.150,-2.210,12.0,102.500",
    "TP 2,2.145,2.000,1.855,29.0,1.355,1.200,1.045,31.0,0.800,101.300,-0.0015,101.2975,,,,,,",
    "SS 4,,,,,,,,,,99.125,,99.1212,,,3.275,,,102.400",
    "BM 2,1.355,1.100,0.845,51.0,1.635,1.400,1.165,47.0,-0.300,101.000,-0.0025,100.9950,,,,,,",
  ]
}

test "a half-done setup's shots have their own flags and signs, and names that are guarded" {
  var run = run_of([])
  run.book_sight(sight_at(1500, 300))
  run.book_shot(middle_only(299), "=1+1")
  run.book_shot(middle_only(0, is_inverted: true), "DEC 5")
  run.book_shot(middle_only(1500), "007")
  expect csv.rows(of(run), ',')[2..6].map(cells => cells.join(",")) == [
    "'=1+1,,,,,,,,,,101.201,,,0.299 is too near the ground (limit 0.300).,,0.299,,,101.500",
    "'DEC 5,,,,,,,,,,101.500,,,,,-0.000,,,101.500",
    "'007,,,,,,,,,,100.000,,,,,1.500,,,101.500",
    "TP 1,1.650,1.500,1.350,30.0,,,,,,,,,,,,,,",
  ]
}
