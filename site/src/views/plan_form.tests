import test_tabs { css, open_tab }
import ../crew {
  close_at, fill_in, key_three_setups, open_details, pick, revise, start_run, verdict,
}

with test_tabs

// Each differs from the others, and from what a new run suggests.
const strict_job: List<(Str, Str)> = [
  ("Closing tolerance", "4"),
  ("Wires agree within", "2"),
  ("Rod length", "3.000"),
  ("Lowest reading", "0.500"),
  ("Longest sight", "60.0"),
  ("Setup even within", "5.0"),
  ("Run even within", "7.5"),
]

test "retitling a failed run keeps its tolerance and its limits, so it still fails" {
  tab = key_three_setups()
  open_details(tab)
  tab.type("Applied as", "A fixed limit")
  fill_in(tab, strict_job)
  tab.click("Save")
  close_at(tab, "100.995")

  // The limits stay folded away, as they would for someone who only wants a new title.
  pick(tab, "Details and limits")
  tab.type("Title", "Mill Road")
  tab.click("Save")
  expect verdict(tab) == "Outside tolerance, +5 mm" and tab.count(css(".report .warning")) == 0
  expect tab.texts(css(".tally dd + dd")).last() == "4 mm in all"

  open_details(tab)
  for (field, text) in strict_job { expect tab.value(field) == text }
}

test "retitling a run doesn't undo the height that another tab has corrected" {
  retitling = key_three_setups()
  close_at(retitling, "101")
  pick(retitling, "Details and limits")

  correcting = open_tab("/")
  revise(correcting, "Known height", "100.5")

  retitling.type("Title", "Mill Road")
  retitling.click("Save")
  expect correcting.texts(css("h1")) == ["Mill Road"]
  expect verdict(correcting) == "Outside tolerance, +500 mm"
}

test "if one tab changes any detail while another changes the rest, all the changes are kept" {
  set_time_limit(120s)  // Each of the ten fields takes two tabs.
  var changes = copy strict_job
  changes.extend([
    ("Title", "Mill Road"), ("Starting mark", "Church step"), ("Known height", "7.000"),
  ])
  (late_field, late_text) = changes[each(0..changes.size)]

  (late, early) = (start_run(), open_tab("/"))
  open_details(late)
  late.type(late_field, late_text)
  open_details(early)
  early.type("Applied as", "A fixed limit")
  for (field, text) in changes {
    if field != late_field { early.type(field, text) }
  }

  early.click("Save")
  late.click("Save")
  open_details(early)
  for (field, text) in changes { expect early.value(field) == text }

  // An amount is applied in the way that its own form showed.
  tolerance = if late_field == "Closing tolerance" { "4 mm × √km" } else { "4 mm in all" }
  expect late.texts(css(".tally dd + dd")).last() == tolerance
}
