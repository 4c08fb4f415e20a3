import test_tabs { css, open_tab }
import ./crew {
  book_setups, close_at, corrections, form_errors, key_in, last_download, message, names,
  open_details, pick, start_run, start_with, titles,
}

with test_tabs

test "a run is still open after a reload, and is listed" {
  tab = start_run()
  tab.reload()
  expect tab.has_text(css("hgroup"), "From BM 1 at 100.000 m")
  tab.click("All runs")
  expect tab.texts(css(".runs strong, .runs .badge")) == ["Mill Lane", "Open"]
}

test "a run doesn't start without an exact height" {
  tab = open_tab("/")
  tab.click("Start a run")
  tab.type("Known height", each("", "12.3456", "1,250", "100000"))
  tab.click("Start")
  expect form_errors(tab) == ["Enter −99999.999 to 99999.999, in steps of 0.001."]
  tab.type("Known height", "-3.5")
  tab.click("Start")
  expect tab.has_text(css("hgroup"), "From BM 1 at −3.500 m")
}

test "a run in feet gets limits in feet, and stays in feet" {
  tab = open_tab("/")
  tab.click("Start a run")
  tab.type("Known height", "820.5")
  tab.type("Units", "Feet")
  expect tab.value("Closing tolerance") == "0.050"
  tab.click("Start")
  expect tab.has_text(css("hgroup"), "820.500 ft")
  open_details(tab)
  expect tab.is_disabled("Units") and tab.value("Rod length") == "16.000"
}

test "details change on Save, and not on Cancel" {
  tab = start_run()
  pick(tab, "Details and limits")
  tab.type("Known height", "7")
  tab.click("Cancel")
  pick(tab, "Details and limits")
  tab.type("Starting mark", "Church step")
  tab.click("Save")
  expect tab.has_text(css("hgroup"), "From Church step at 100.000 m")
}

test "a mistake in a limit that's folded away is shown" {
  tab = start_run()
  open_details(tab)
  tab.type("Longest sight", "")
  tab.click("Checks on each sight")
  tab.click("Save")
  expect tab.is_visible("Enter 0.0 to 9999.9, in steps of 0.1.")
}

test "a run is deleted only after a yes, and the others stay" {
  tab = start_run()
  tab.click("All runs")
  start_with(tab, [("Known height", "5")])
  pick(tab, "Delete run")
  tab.click("Cancel")
  expect tab.texts(css("h1")) == ["Untitled run"]
  pick(tab, "Delete run")
  tab.click("Delete")
  expect titles(tab) == ["Mill Lane"]
}

test "saved text that can't be read is reported" {
  tab = open_tab("/")
  tab.store(:unsent, "field-book", "[")
  expect tab.is_visible("The runs that were saved in this browser couldn't be read.")
}

test "on a phone, nothing runs off the side, and the keys stay put as the message changes" {
  set_time_limit(120s)  // Layout needs Chromium, which is slow to start.
  tab = start_run()
  tab.resize(390, 760)
  before = tab.bounding_box("7")
  key_in(tab, "9742 1523 0104")
  expect tab.is_visible("Hold the level") and tab.bounding_box("7") == before
  expect not tab.overflows_horizontally(css("html"))
  tab.click("All runs")
  expect not tab.overflows_horizontally(css("html"))
  tab.click("See a finished run")
  expect not tab.overflows_horizontally(css("html"))
  expect not tab.overflows_horizontally(css(".pin-first"))
}

test "nothing that's pressed at random breaks the page" {
  set_time_limit(5m)  // Each of the three runs starts Chromium.
  tab = open_tab("/")
  tab.click(each("Start a run", "Practice with a crew", "See a finished run"))
  tab.run_random_steps(80)
}

test "a run whose names are all left blank gets the usual ones, and may close with no error" {
  tab = open_tab("/")
  start_with(tab, [("Title", ""), ("Starting mark", ""), ("Known height", "100.000")])
  expect message(tab)[0] == "Read the rod on the mark"
  book_setups(tab, 1)
  expect message(tab)[1] == "Set it up halfway to the next point."
  expect tab.texts(css(".tally dd + dd"))[2] == "Back and ahead are equal"
  close_at(tab, "100.500", mark: "")
  expect names(tab) == ["BM 1", "BM 2"] and corrections(tab) == ["0.0 mm"]
  expect tab.texts(css(".outcome"))
    == ["There's no error to spread, so every height stands as it was measured."]
  pick(tab, "Download CSV")
  expect last_download(tab).name == "Untitled run.csv"
}
