import test_tabs { BrowserTab, css, open_tab }
import ./crew { close_at, key_in, key_three_setups, pick, prompt, readings, verdict }

with test_tabs

fn add_run(tab: BrowserTab, title: Str, keys: Str) {
  tab.click("Start a run")
  tab.type("Title", title)
  tab.type("Known height", "100")
  tab.click("Start")
  key_in(tab, keys)
  tab.click("All runs")
}

fn open_run(tab: BrowserTab, title: Str) { tab.click(css(".runs strong", text: title)) }
fn booked(tab: BrowserTab) -> List<Text> { tab.texts(css(".wires > span")) }

test "keys reach only the run that's open" {
  tab = open_tab("/")
  add_run(tab, "Weir", "1742 1523 1304; 12")
  add_run(tab, "Quay", "2200 2000 1800; 9")
  tab.reload()
  open_run(tab, "Weir")
  expect booked(tab) == ["1.523"] and readings(tab) == "1.2–– –.––– –.–––"
  tab.click("All runs")
  open_run(tab, "Quay")
  expect booked(tab) == ["2.000"] and readings(tab) == "9.––– –.––– –.–––"
}

test "deleting a run leaves older and newer ones, and the next isn't mixed up with them" {
  tab = open_tab("/")
  for title in ["Weir", "Quay", "Ford"] { add_run(tab, title, "") }
  open_run(tab, "Quay")
  pick(tab, "Delete run")
  tab.click("Delete")
  add_run(tab, "Lock", "1742 1523 1304;")
  expect tab.texts(css(".runs strong")) == ["Lock", "Ford", "Weir"]
  for title in ["Weir", "Ford"] {
    open_run(tab, title)
    expect tab.texts(css("h1")) == [title] and booked(tab) == []
    tab.click("All runs")
  }
}

test "the crew's own closed run isn't taken for the sample" {
  tab = key_three_setups()
  close_at(tab, "101")
  tab.click("All runs")
  tab.click("See a finished run")
  expect tab.texts(css("h1")) == ["Sample: Mill Hill"]
}

// One tab has the closing form open while these keys are pressed in another.
fn close_while_keying(keys: Str) -> BrowserTab {
  closing = key_three_setups()
  closing.click("Close on a mark")
  closing.type("Known height", "101")
  keying = open_tab("/")
  key_in(keying, keys)
  closing.click("Check the run")
  keying
}

test "closing in one tab doesn't lose a backsight that another has just booked" {
  tab = close_while_keying("1742 1523 1304;")
  expect prompt(tab) == "Foresight to TP 4" and booked(tab).last() == "1.523"
}

test "closing in one tab doesn't lose a sight that's on another's keypad" {
  tab = close_while_keying("1742 1523 1304")
  tab.press("enter")
  expect verdict(tab) == "Within tolerance, 0 mm"
  tab.click("Reopen the run")
  expect prompt(tab) == "Backsight to TP 3" and readings(tab) == "1.742 1.523 1.304"
}
