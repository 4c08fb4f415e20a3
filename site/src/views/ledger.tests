import test_tabs { css, open_tab }
import ../crew { key_in, key_three_setups, pick, prompt, readings, start_run }

with test_tabs

test "the book has every reading, rise and height, and its sums agree" {
  tab = key_three_setups()
  expect tab.texts(css(".ledger .name")) == ["BM 1", "TP 1", "TP 2", "TP 3"]
  expect tab.texts(css(".wires > *"))[..8].join(" ")
    == "1.611 1.500 1.391 22.0 m 1.100 1.000 0.900 20.0 m"
  expect tab.texts(css(".rise")) == ["+0.500", "+0.800", "−0.300"]
  expect tab.texts(css(".height")) == ["100.000", "100.500", "101.300", "101.000"]
  expect tab.texts(css(".page-check dd"))
    == ["4.600 − 3.600 = +1.000 m", "101.000 − 100.000 = +1.000 m"]
}

test "the tally has the height, the distance, the balance and the allowance" {
  tab = key_three_setups()
  expect tab.texts(css(".tally dt + dd")) == ["101.000 m", "200.0 m", "4.0 m", "±5.3 mm"]
  expect tab.texts(css(".tally dd + dd"))
    == ["+1.000 m from the start", "3 setups", "Backsights are longer", "12 mm × √km"]
  expect tab.attribute(css(".vial ellipse"), "cx") == "8.8"
}

test "a backsight is in the book at once, and gives the line of sight" {
  tab = start_run()
  key_in(tab, "1742 1523 1304;")
  expect tab.texts(css(".wires > span")) == ["1.523"] and tab.texts(css(".height")) == ["100.000"]
  expect tab.is_visible("Line of sight 101.523 m")
}

test "a sight that was booked anyway is flagged" {
  tab = key_three_setups()
  expect tab.count(css(".flag")) == 0
  key_in(tab, "1708 1500 1300")
  tab.click("Book anyway")
  key_in(tab, "1700 1500 1300;")
  expect tab.texts(css("p.flag")) == ["Setup 4, to TP 4: The wires disagree by 8 mm (limit 3)."]
}

test "flags follow the present limits, and each is listed and marks its own line" {
  tab = key_three_setups()
  pick(tab, "Details and limits")
  tab.click("Checks on each sight")
  tab.type("Wires agree within", "1")
  tab.type("Longest sight", "45")
  tab.click("Save")
  expect tab.texts(css("p.flag")) == [
    "Setup 1, to TP 1: The wires disagree by 2 mm (limit 1).",
    "Setup 3, to TP 3: The sight is 51.0 m long (limit 45.0).",
    "Setup 3, to TP 3: The sight is 47.0 m long (limit 45.0).",
  ]
  expect tab.texts(css(".ledger tr:has(.flag) .name")) == ["TP 1", "TP 3"]
}

test "renaming a point starts from its own name, and a blank one brings back its number" {
  tab = key_three_setups()
  for (point, name) in [("TP 1", "Stile"), ("TP 2", "Gate")] {
    tab.click("Rename {point}")
    tab.type("Name of this point", name)
    tab.click("Save")
  }

  tab.click("Rename Stile")
  expect tab.value("Name of this point") == "Stile"
  tab.type("Name of this point", " ")
  tab.click("Save")
  expect tab.texts(css(".ledger .name")) == ["BM 1", "TP 1", "Gate", "TP 3"]
}

test "a point can be named, and digits in its name don't reach the keypad" {
  tab = key_three_setups()
  tab.click("Rename TP 3")
  tab.type("Name of this point", "Gate ")
  key_in(tab, "7;")
  expect prompt(tab) == "Backsight to Gate 7" and readings(tab) == "–.––– –.––– –.–––"

  // Correcting the sight to a point leaves its name.
  tab.click("Take back")
  tab.press("enter")
  expect prompt(tab) == "Backsight to Gate 7"
}

test "a backsight that was booked anyway is flagged while the level still stands" {
  tab = start_run()
  key_in(tab, "1708 1500 1300")
  tab.click("Book anyway")
  expect tab.texts(css("p.flag")) == ["Setup 1, to TP 1: The wires disagree by 8 mm (limit 3)."]
}

test "a long name with no spaces doesn't push the heights off a printout" {
  set_time_limit(120s)  // Layout needs Chromium, which is slow to start.
  tab = open_tab("/")
  tab.click("See a finished run")
  tab.click("Rename Culvert")
  tab.type("Name of this point", "NGS_KV1234_RESET_1987_NORTH_ABUTMENT_MILL_BRIDGE")
  tab.click("Save")
  tab.resize(718, 1000)  // This is A4, inside its margins.
  tab.set_printing(true)
  expect not tab.overflows_horizontally(css("html"))
}

test "with long names everywhere, the figures show on a phone, a desk and a sheet of paper" {
  set_time_limit(120s)  // Layout needs Chromium, which is slow to start.
  name = each("Abutment_", "Abutment ").repeat(10)
  tab = start_run()
  key_in(tab, "1708 1500 1300")
  tab.click("Book anyway")
  key_in(tab, "1200 1000 0800; 1700 1500 1300; 1700 1500 1300;")
  tab.click("Rename TP 1")
  tab.type("Name of this point", name)
  tab.click("Save")
  pick(tab, "Details and limits")
  for field in ["Title", "Starting mark"] { tab.type(field, name) }
  tab.click("Save")
  tab.click("Close on a mark")
  tab.type("Closing mark", name)
  tab.type("Known height", "100.502")
  tab.click("Check the run")
  expect tab.count(css(".adjusted")) == 3 and tab.count(css("p.flag")) == 1

  for (width, is_paper) in [(390, false), (1280, false), (718, true)] {
    tab.resize(width, 900)
    tab.set_printing(is_paper)
    expect not tab.overflows_horizontally(css("html"))

    // On a phone the figures may scroll sideways, past the names, which stay put.
    if width == 390 {
      expect tab.bounding_box(css(".ledger th:first-child")).width <= 390.0 / 5.0
    } else {
      expect not tab.overflows_horizontally(css(".pin-first"))
    }
  }
}
