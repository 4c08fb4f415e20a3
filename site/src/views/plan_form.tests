import test_tabs { BrowserTab, css, open_tab }
import ../crew { close_at, key_three_setups, pick, start_run, verdict }

with test_tabs

// Each differs from the others, and from what a new run suggests.
const strict_job: List<(Text, Text)> = [
  ("Closing tolerance", "4"),
  ("Wires agree within", "2"),
  ("Rod length", "3.000"),
  ("Lowest reading", "0.500"),
  ("Longest sight", "60.0"),
  ("Setup even within", "5.0"),
  ("Run even within", "7.5"),
]

test "retitling a failed run keeps its tolerance and its limits, so it still fails" {
  tab = key_three_setups()
  pick(tab, "Details and limits")
  tab.click("Checks on each sight")
  tab.type("Applied as", "A fixed limit")
  for (field, text) in strict_job { tab.type(field, text) }
  tab.click("Save")
  close_at(tab, "100.995")

  pick(tab, "Details and limits")
  tab.type("Title", "Mill Road")
  tab.click("Save")
  expect verdict(tab) == "Outside tolerance, +5 mm" and tab.count(css(".report .warning")) == 0
  expect tab.texts(css(".tally dd + dd")).last() == "4 mm in all"

  pick(tab, "Details and limits")
  tab.click("Checks on each sight")
  for (field, text) in strict_job { expect tab.value(field) == text }
}

test "retitling a run doesn't undo the height that another tab has corrected" {
  retitling = key_three_setups()
  close_at(retitling, "101")
  pick(retitling, "Details and limits")

  correcting = open_tab("/")
  pick(correcting, "Details and limits")
  correcting.type("Known height", "100.5")
  correcting.click("Save")

  retitling.type("Title", "Mill Road")
  retitling.click("Save")
  expect correcting.texts(css("h1")) == ["Mill Road"]
  expect verdict(correcting) == "Outside tolerance, +500 mm"
}

fn open_details(tab: BrowserTab) {
  pick(tab, "Details and limits")
  tab.click("Checks on each sight")
}

test "if one tab changes any detail while another changes the rest, all the changes are kept" {
  set_time_limit(120s)  // Each of the ten fields takes two tabs.
  var changes = copy strict_job
  changes.extend([
    ("Title", "Mill Road"), ("Starting mark", "Church step"), ("Known height", "7.000"),
  ])
  (late_field, late_text) = changes[each(0..changes.size)]

  (late, early) = (start_run(), open_tab("/"))
  open_details(late)
  late.type(late_field, late_text)
  open_details(early)
  early.type("Applied as", "A fixed limit")
  for (field, text) in changes {
    if field != late_field { early.type(field, text) }
  }

  early.click("Save")
  late.click("Save")
  open_details(early)
  for (field, text) in changes { expect early.value(field) == text }

  // An amount is applied in the way that its own form showed.
  tolerance = if late_field == "Closing tolerance" { "4 mm × √km" } else { "4 mm in all" }
  expect late.texts(css(".tally dd + dd")).last() == tolerance
}
