import json
import test_tabs { BrowserTab, css, open_tab }
import ./crew {
  close_at, key_in, key_three_setups, last_download, open_run, open_saved, pick, prompt, readings,
  reload_with, saved_text, start_with, titles, verdict,
}
import ./rules/helpers { is_well_formed, saved_sheet, spoil, stray_characters }

with test_tabs

fn add_run(tab: BrowserTab, title: Str, keys: Str) {
  start_with(tab, [("Title", title), ("Known height", "100")])
  key_in(tab, keys)
  tab.click("All runs")
}

fn booked(tab: BrowserTab) -> List<Text> { tab.texts(css(".wires > span")) }

test "keys reach only the run that's open" {
  tab = open_tab("/")
  add_run(tab, "Weir", "1742 1523 1304; 12")
  add_run(tab, "Quay", "2200 2000 1800; 9")
  tab.reload()
  open_run(tab, "Weir")
  expect booked(tab) == ["1.523"] and readings(tab) == "1.2–– –.––– –.–––"
  tab.click("All runs")
  open_run(tab, "Quay")
  expect booked(tab) == ["2.000"] and readings(tab) == "9.––– –.––– –.–––"
}

test "deleting a run leaves older and newer ones, and the next isn't mixed up with them" {
  tab = open_tab("/")
  for title in ["Weir", "Quay", "Ford"] { add_run(tab, title, "") }
  open_run(tab, "Quay")
  pick(tab, "Delete run")
  tab.click("Delete")
  add_run(tab, "Lock", "1742 1523 1304;")
  expect titles(tab) == ["Lock", "Ford", "Weir"]
  for title in ["Weir", "Ford"] {
    open_run(tab, title)
    expect tab.texts(css("h1")) == [title] and booked(tab) == []
    tab.click("All runs")
  }
}

test "the crew's own closed run isn't taken for the sample" {
  tab = key_three_setups()
  close_at(tab, "101")
  tab.click("All runs")
  tab.click("See a finished run")
  expect tab.texts(css("h1")) == ["Sample: Mill Hill"]
}

// One tab has the closing form open while these keys are pressed in another.
fn close_while_keying(keys: Str) -> BrowserTab {
  closing = key_three_setups()
  closing.click("Close on a mark")
  closing.type("Known height", "101")
  keying = open_tab("/")
  key_in(keying, keys)
  closing.click("Check the run")
  keying
}

test "closing in one tab doesn't lose a backsight that another has just booked" {
  tab = close_while_keying("1742 1523 1304;")
  expect prompt(tab) == "Foresight to TP 4" and booked(tab).last() == "1.523"
}

test "closing in one tab doesn't lose a sight that's on another's keypad" {
  tab = close_while_keying("1742 1523 1304")
  tab.press("enter")
  expect verdict(tab) == "Within tolerance, 0 mm"
  tab.click("Reopen the run")
  expect prompt(tab) == "Backsight to TP 3" and readings(tab) == "1.742 1.523 1.304"
}

fn unread_notices(tab: BrowserTab) -> List<Text> { tab.texts(css(".home [role=alert] p")) }

fn unread_file(tab: BrowserTab) -> Text {
  tab.click("Download what couldn't be read")
  last_download(tab).text()
}

test "a damaged run doesn't hide another, and working on doesn't erase it" {
  tab = key_three_setups()
  tab.click("All runs")
  add_run(tab, "Weir", "")
  expect unread_notices(tab) == [] and not tab.is_visible("Download what couldn't be read")
  spoiled = saved_text(tab).replace("1611", "1411")
  reload_with(tab, spoiled)
  expect titles(tab) == ["Weir"] and unread_notices(tab) == ["1 run couldn't be read."]
  file = unread_file(tab)
  expect file == json.parse(spoiled).at("sheets").item(1).json() and file.contains("1411")

  open_run(tab, "Weir")
  key_in(tab, "1742 1523 1304;")
  tab.click("All runs")
  add_run(tab, "Quay", "")
  tab.reload()
  expect titles(tab) == ["Quay", "Weir"] and unread_notices(tab) == ["1 run couldn't be read."]
  expect unread_file(tab) == file
  open_run(tab, "Weir")
  expect booked(tab) == ["1.523"]
}

const none_read = "The runs that were saved in this browser couldn't be read."

test "saved text that isn't JSON can be downloaded, even after a new run" {
  tab = open_saved("[")
  expect unread_notices(tab) == [none_read] and unread_file(tab) == "["
  add_run(tab, "Weir", "")
  tab.reload()
  expect titles(tab) == ["Weir"] and unread_notices(tab) == [none_read] and unread_file(tab) == "["
}

test "whichever character of a run is spoiled, no other run is lost, and nothing is erased" (
  at: u16,
  stray: u8,
) {
  set_time_limit(120s)  // Each case works on the page, and reloads it twice.
  sound = saved_sheet(2, "Quay")
  spoiled = spoil(sound, at % sound.size, stray_characters[stray % stray_characters.size])
  text =
    `{"sheets":[` + "{saved_sheet(3, "Ford")},{spoiled},{saved_sheet(1, "Weir")}" + `],"next_id":4}`
  tab = open_saved(text)
  listed = titles(tab)
  add_run(tab, "Lock", "")
  tab.reload()
  expect titles(tab)[1..] == listed

  if not is_well_formed(text) {
    expect listed == [] and unread_notices(tab) == [none_read] and unread_file(tab) == text
  } else if listed.size == 3 {
    expect listed[0] == "Ford" and listed[2] == "Weir" and unread_notices(tab) == []
  } else {
    expect listed == ["Ford", "Weir"] and unread_notices(tab) == ["1 run couldn't be read."]
    expect json.equals(unread_file(tab), spoiled)
  }
}

test "the text that an older page set aside can be downloaded too" {
  tab = open_tab("/")
  tab.store(:unsent, "field-book.unread", "[1")
  reload_with(tab, `{"sheets":[7,8]}`)
  expect unread_notices(tab) == ["2 runs couldn't be read.", none_read]
    and unread_file(tab) == "7\n8\n[1"
}

test "two tabs that work beside a damaged run keep each other's runs, and the damaged one" {
  (first, second) = (open_tab("/"), open_tab("/"))
  first.store(:unsent, "field-book", `{"sheets":[{"id":1,"run":1411}],"next_id":2}`)
  add_run(first, "Weir", "")
  add_run(second, "Quay", "")
  open_run(first, "Weir")
  pick(first, "Delete run")
  first.click("Delete")
  expect titles(second) == ["Quay"] and unread_file(second) == `{"id":1,"run":1411}`
}
