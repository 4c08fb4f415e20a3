import test_tabs { BrowserTab, css, open_tab }
import ../crew {
  book_regardless, book_setups, close_at, corrections, csv_cells, csv_text, empty_keypad, heights,
  key_in, key_job, key_three_setups, key_two_setups_with_shots, names, of_shots, open_saved, prompt,
  readings, rename_point, rename_shot, revise, revise_all, saved_text, start_run, start_run_in_feet,
  take_back_and_clear,
}
import ../older_books { book_with_leftover_names }

with test_tabs

test "the book has every reading, rise and height, and its sums agree" {
  tab = key_three_setups()
  expect names(tab) == ["BM 1", "TP 1", "TP 2", "TP 3"]
  expect tab.texts(css(".wires > *"))[..8].join(" ")
    == "1.611 1.500 1.391 22.0 m 1.100 1.000 0.900 20.0 m"
  expect tab.texts(css(".rise")) == ["+0.500", "+0.800", "−0.300"]
  expect heights(tab) == ["100.000", "100.500", "101.300", "101.000"]
  expect tab.texts(css(".page-check dd"))
    == ["4.600 − 3.600 = +1.000 m", "101.000 − 100.000 = +1.000 m"]
}

test "the tally has the height, the distance, the balance and the allowance" {
  tab = key_three_setups()
  expect tab.texts(css(".tally dt + dd")) == ["101.000 m", "200.0 m", "4.0 m", "±5.3 mm"]
  expect tab.texts(css(".tally dd + dd"))
    == ["+1.000 m from the start", "3 setups", "Backsights are longer", "12 mm × √km"]
  expect tab.attribute(css(".vial ellipse"), "cx") == "8.8"
}

test "a backsight is in the book at once, and gives the line of sight" {
  tab = start_run()
  key_in(tab, "1742 1523 1304;")
  expect tab.texts(css(".wires > span")) == ["1.523"] and heights(tab) == ["100.000"]
  expect tab.is_visible("Line of sight 101.523 m")
}

test "a sight that was booked anyway is flagged" {
  tab = key_three_setups()
  expect tab.count(css(".flag")) == 0
  key_in(tab, "1708 1500 1300")
  tab.click("Book anyway")
  key_in(tab, "1700 1500 1300;")
  expect tab.texts(css("p.flag")) == ["Setup 4, to TP 4: The wires disagree by 8 mm (limit 3)."]
}

test "flags follow the present limits, and each is listed and marks its own line" {
  tab = key_three_setups()
  revise_all(tab, [("Wires agree within", "1"), ("Longest sight", "45")])
  expect tab.texts(css("p.flag")) == [
    "Setup 1, to TP 1: The wires disagree by 2 mm (limit 1).",
    "Setup 3, to TP 3: The sight is 51.0 m long (limit 45.0).",
    "Setup 3, to TP 3: The sight is 47.0 m long (limit 45.0).",
  ]
  expect tab.texts(css(".ledger tr:has(.flag) .name")) == ["TP 1", "TP 3"]
}

test "renaming a point starts from its own name, and a blank one brings back its number" {
  tab = key_three_setups()
  rename_point(tab, "TP 1", "Stile")
  rename_point(tab, "TP 2", "Gate")
  tab.click("Rename Stile")
  expect tab.value("Name of this point") == "Stile"
  tab.type("Name of this point", " ")
  tab.click("Save")
  expect names(tab) == ["BM 1", "TP 1", "Gate", "TP 3"]
}

test "a point can be named, and digits in its name don't reach the keypad" {
  tab = key_three_setups()
  tab.click("Rename TP 3")
  tab.type("Name of this point", "Gate ")
  key_in(tab, "7;")
  expect prompt(tab) == "Backsight to Gate 7" and readings(tab) == empty_keypad

  // Correcting the sight to a point leaves its name.
  tab.click("Take back")
  tab.press("enter")
  expect prompt(tab) == "Backsight to Gate 7"
}

test "a backsight that was booked anyway is flagged while the level still stands" {
  tab = start_run()
  key_in(tab, "1708 1500 1300")
  tab.click("Book anyway")
  expect tab.texts(css("p.flag")) == ["Setup 1, to TP 1: The wires disagree by 8 mm (limit 3)."]
}

test "a long name with no spaces doesn't push the heights off a printout" {
  set_time_limit(120s)  // Layout needs Chromium, which is slow to start.
  tab = open_tab("/")
  tab.click("See a finished run")
  rename_point(tab, "Culvert", "NGS_KV1234_RESET_1987_NORTH_ABUTMENT_MILL_BRIDGE")
  tab.resize(718, 1000)  // This is A4, inside its margins.
  tab.set_printing(true)
  expect not tab.overflows_horizontally(css("html"))
}

test "with long names everywhere, the figures show on a phone, a desk and a sheet of paper" {
  set_time_limit(120s)  // Layout needs Chromium, which is slow to start.
  name = each("Abutment_", "Abutment ").repeat(10)
  tab = start_run()
  key_in(tab, "1708 1500 1300")
  tab.click("Book anyway")
  key_in(tab, "1200 1000 0800; 1700 1500 1300; 1700 1500 1300;")
  rename_point(tab, "TP 1", name)
  revise_all(tab, [("Title", name), ("Starting mark", name)])
  close_at(tab, "100.502", mark: name)
  expect tab.count(css(".adjusted")) == 3 and tab.count(css("p.flag")) == 1

  for (width, is_paper) in [(390, false), (1280, false), (718, true)] {
    tab.resize(width, 900)
    tab.set_printing(is_paper)
    expect not tab.overflows_horizontally(css("html"))

    // On a phone the figures may scroll sideways, past the names, which stay put.
    if width == 390 {
      expect tab.bounding_box(css(".ledger th:first-child")).width <= 390.0 / 5.0
    } else {
      expect not tab.overflows_horizontally(css(".pin-first"))
    }
  }
}

test "each shot has a line between its setup's points, and the route is as it is without them" {
  tab = key_job()
  expect names(tab) == ["BM 1", "SS 1", "SS 2", "TP 1", "Soffit", "TP 2", "SS 4", "TP 3"]
  expect heights(tab).join(" ") == "100.000 99.650 101.080 100.500 104.650 101.300 99.125 101.000"
  expect of_shots(tab, "wires > *").join(" ")
    == "1.890 1.850 1.810 8.0 m 0.420 −2.090 −2.150 −2.210 12.0 m 3.275"
  expect of_shots(tab, "line-of-sight") == ["101.500", "101.500", "102.500", "102.400"]
  expect tab.texts(css(".rise")) == ["+0.500", "+0.800", "−0.300"]
  expect tab.texts(css(".tally dt + dd")) == ["101.000 m", "200.0 m", "4.0 m", "±5.3 mm"]
  expect tab.texts(css(".page-check dd"))[0] == "4.600 − 3.600 = +1.000 m"
  expect tab.count(css(".flag, .adjusted")) == 0
}

test "a point, a shot and a half-done setup each have their own line and their own flag" {
  tab = start_run()
  key_in(tab, "1700 1500 1300;")
  book_regardless(tab, ["1208 1000 0800", "5100 4900 4700"])
  for choice in ["Side shot", "Middle only"] { tab.click(choice) }
  book_regardless(tab, ["0250"])
  expect names(tab) == ["BM 1", "TP 1", "SS 1", "TP 2"]
  expect heights(tab) == ["100.000", "100.500", "105.150"]
  expect tab.texts(css(".ledger tr:has(.flag) .name")) == ["TP 1", "SS 1", "TP 2"]
  expect tab.texts(css("p.flag")) == [
    "Setup 1, to TP 1: The wires disagree by 8 mm (limit 3).",
    "Side shot to SS 1: 0.250 is too near the ground (limit 0.300).",
    "Setup 2, to TP 2: 5.100 is off the top of a 5.000 m rod.",
  ]

  expect csv_cells(tab)[..5].map(row => "{row[0]} | {row[10]} | {row[13]}") == [
    "Point | Height | Flags",
    "BM 1 | 100.000 | ",
    "TP 1 | 100.500 | The wires disagree by 8 mm (limit 3).",
    "SS 1 | 105.150 | 0.250 is too near the ground (limit 0.300).",
    "TP 2 |  | 5.100 is off the top of a 5.000 m rod.",
  ]
}

test "shots are adjusted with the run, and follow its marks' heights" {
  tab = key_job()
  close_at(tab, "100.995")
  expect tab.texts(css(".adjusted")).join(" ")
    == "100.0000 99.6495 101.0795 100.4990 104.6482 101.2975 99.1212 100.9950"
  expect corrections(tab) == ["−1.0 mm", "−1.5 mm", "−2.5 mm"]
  tab.click("Reopen the run")
  expect of_shots(tab, "adjusted") == []
  close_at(tab, "101.005")
  expect of_shots(tab, "adjusted") == ["99.6506", "101.0806", "104.6518", "99.1288"]
  revise(tab, "Known height", "100.003")
  expect (of_shots(tab, "height")[2], of_shots(tab, "adjusted")[2]) == ("104.653", "104.6537")
}

test "a shot in feet may be below the datum" {
  tab = start_run_in_feet("10", fixed_tolerance: "0.010")
  key_in(tab, "5500 5000 4500;")
  for choice in ["Side shot", "Middle only"] { tab.click(choice) }
  key_in(tab, "15.250;")
  tab.click("Foresight")
  key_in(tab, "4500 4000 3500;")
  close_at(tab, "10.997")
  expect of_shots(tab, "height") == ["−0.250"] and of_shots(tab, "adjusted") == ["−0.2515"]
}

test "a shot that's taken back leaves the book, and those of earlier setups stay" {
  tab = key_two_setups_with_shots()
  for button in ["Take back", "Clear", "Take back", "Book"] { tab.click(button) }
  expect of_shots(tab, "name") == ["SS 1", "SS 2", "Soffit"]
    and of_shots(tab, "height")[2] == "104.650"
  for button in ["Take back", "Clear", "Take back"] { tab.click(button) }
  expect names(tab) == ["BM 1", "SS 1", "SS 2", "TP 1"]
}

test "a shot can be renamed in the book, open or closed, and a blank name brings back its number" {
  tab = key_job()
  if each(true, false) { close_at(tab, "101") }
  rename_shot(tab, "SS 2", "Manhole")
  tab.click("Rename Soffit")
  expect tab.value("Name of this side shot") == "Soffit"
  tab.type("Name of this side shot", " ")
  tab.click("Save")
  expect names(tab)[1..7] == ["SS 1", "Manhole", "TP 1", "SS 3", "TP 2", "SS 4"]
}

test "a name doesn't go to a shot that another tab has booked in the place of the one that was meant" {
  (naming, other) = (key_job(), open_tab("/"))
  naming.click("Rename SS 4")
  naming.type("Name of this side shot", "Floor")
  for button in ["Take back", "Clear", "Take back"] { other.click(button) }
  key_in(other, "2000;")
  naming.click("Save")
  expect naming.has_text(css("form [role=alert]"), "has been taken back")
  expect of_shots(other, "name") == ["SS 1", "SS 2", "Soffit", "SS 4"]
}

test "a book with shots fits a phone, and a sheet of paper even with a long name" {
  set_time_limit(120s)  // Layout needs Chromium, which is slow to start.
  tab = key_job()
  close_at(tab, "100.995")
  tab.resize(390, 800)
  expect not tab.overflows_horizontally(css(".pin-first"))

  // As with a point's name, a phone's figures may then scroll sideways.
  rename_shot(tab, "SS 1", "Abutment_".repeat(10))
  expect not tab.overflows_horizontally(css("html"))
  expect tab.bounding_box(css(".ledger th:first-child")).width <= 390.0 / 5.0

  tab.resize(718, 1000)
  tab.set_printing(true)
  expect not tab.overflows_horizontally(css("html"))
    and not tab.overflows_horizontally(css(".pin-first"))
  expect ["Soffit", "−2.150", "102.500", "104.6482"].all(text => tab.is_visible(text))
}

fn names_and_heights(tab: BrowserTab) -> List<Text> {
  tab.texts(css(".ledger :is(.name, .height)"))
}

test "a point keeps its name when its foresight is taken back, and loses it with its backsight" {
  tab = start_run()
  book_setups(tab, 1)
  rename_point(tab, "TP 1", "Manhole 7")
  tab.click("Take back")
  key_in(tab, "1202 1002 0802;")
  expect names_and_heights(tab) == ["BM 1", "100.000", "Manhole 7", "100.498"]

  take_back_and_clear(tab, times: 2)
  key_in(tab, "1700 1500 1300;")
  expect prompt(tab) == "Foresight to TP 1"
  key_in(tab, "2200 2000 1800;")
  expect names_and_heights(tab) == ["BM 1", "100.000", "TP 1", "99.500"]
  row = csv_cells(tab)[2]
  expect (row[0], row[10]) == ("TP 1", "99.500") and not csv_text(tab).contains("Manhole")
}

test "names that are left over in a saved run don't come back" {
  tab = open_saved(book_with_leftover_names)
  book_setups(tab, 2)
  expect names(tab) == ["BM 1", "TP 1", "TP 2"]
}

test "a form names its point only if no other tab has taken back the backsight that led to it" {
  set_time_limit(120s)  // Each of the four takes two tabs.
  (taken_back, keys, expected) = each(
    (1, "1202 1002 0802;", "BM 1, Manhole 7"),
    (2, "", "BM 1"),
    (2, "1700 1500 1300; 2200 2000 1800;", "BM 1, TP 1"),
    (2, "1800 1600 1400;", "BM 1, TP 1"),
  )

  (naming, other) = (start_run(), open_tab("/"))
  book_setups(naming, 1)
  naming.click("Rename TP 1")
  naming.type("Name of this point", "Manhole 7")
  take_back_and_clear(other, times: taken_back)
  key_in(other, keys)
  naming.click("Save")
  expect names(other).join(", ") == expected
  refusal = "This point has been taken back since the form was opened, so nothing was renamed."
  expect naming.is_visible(refusal) == (taken_back == 2)
}

test "nor does it name another point after a change that its own tab didn't hear of" {
  tab = start_run()
  book_setups(tab, 1)
  tab.click("Rename TP 1")
  tab.type("Name of this point", "Manhole 7")
  saved = saved_text(tab)
  other_way = saved.replace(`1700,"middle":1500,"lower":1300`, `1800,"middle":1600,"lower":1400`)
  tab.store(:unsent, "field-book", other_way, is_heard: false)
  tab.click("Save")
  tab.reload()
  expect names_and_heights(tab) == ["BM 1", "100.000", "TP 1", "100.600"]
}
