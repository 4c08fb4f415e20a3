import test_tabs { BrowserTab, css, open_tab }
import ../crew {
  empty_keypad, key_in, key_two_setups_with_shots, message, of_shots, prompt, readings, start_run,
  start_run_in_feet, start_with,
}

with test_tabs

fn ready_for_a_shot() -> BrowserTab {
  tab = start_run()
  key_in(tab, "1611 1500 1391;")
  tab.click("Side shot")
  tab
}

fn chosen(tab: BrowserTab) -> List<Text> {
  tab.texts(css(".switch [aria-pressed=true]")) + tab.texts(css(".choices [aria-pressed=true]"))
}

test "shots are taken only after a backsight, until the keypad is switched back" {
  tab = start_run()
  expect tab.is_disabled("Side shot") and not tab.is_visible("Inverted")
  key_in(tab, "1611 1500 1391;")
  expect chosen(tab) == ["Foresight"] and not tab.is_visible("Middle only")
  tab.click("Side shot")
  expect prompt(tab) == "Side shot to SS 1" and chosen(tab) == ["Side shot"]
  key_in(tab, "1890 1850 1810")
  expect message(tab)[..2] == ["Good shot, 8.0 m", "Its height is 99.650 m."]
  tab.press("enter")
  tab.click("Middle only")
  key_in(tab, "042;")
  expect message(tab)[..2] == ["Good shot", "Its height is 101.080 m."]
  tab.press("enter")
  expect prompt(tab) == "Side shot to SS 3" and chosen(tab) == ["Side shot", "Middle only"]

  tab.click("Foresight")
  expect prompt(tab) == "Foresight to TP 1" and message(tab)[0] == "Send the rod 22.0 m ahead"
  key_in(tab, "1100 1000 0900;")
  expect tab.is_disabled("Side shot") and chosen(tab) == []
  key_in(tab, "2145 2000 1855;")
  expect chosen(tab) == ["Foresight"]
  tab.click("Side shot")
  expect chosen(tab) == ["Side shot"]
}

test "the screen gives a shot's line of sight, and the arrows pick a wire to key again" {
  tab = start_run()
  key_in(tab, "1700 1500 1300;")
  tab.click("Side shot")
  expect message(tab) == [
    "Read the rod for the shot",
    "Leave the level where it is. Its line of sight is 101.500 m.",
    "Switch to Foresight after the last shot.",
  ]

  key_in(tab, "1890 1850 1810")
  for arrow in ["up", "up", "up", "down"] { tab.press(arrow) }
  key_in(tab, "1851")
  expect readings(tab) == "1.890 1.851 1.810"
  expect message(tab)[..2] == ["Good shot, 8.0 m", "Its height is 99.649 m."]
}

test "a shot is held for just what's wrong with it, and the screen gives its height" {
  set_time_limit(120s)  // Each of the six starts a run.
  (choice, keys, heading, height, reason) = each(
    (
      "Side shot",
      "1860 1500 1140",
      "Hold the level",
      "100.000",
      "The sight is 72.0 m long (limit 70.0).",
    ),
    ("Middle only", "5001", "Hold the level", "96.499", "5.001 is off the top of a 5.000 m rod."),
    (
      "Middle only",
      "0299",
      "Hold the level",
      "101.201",
      "0.299 is too near the ground (limit 0.300).",
    ),
    ("Middle only", "5000", "Good shot", "96.500", "That's 5.000 m below the line of sight."),
    (
      "Inverted",
      "0100 0150 0200",
      "Good shot, 10.0 m",
      "101.650",
      "That's 0.150 m above the line of sight.",
    ),
    (
      "Inverted",
      "4900 4960 5020",
      "Hold the level",
      "106.460",
      "5.020 is off the top of a 5.000 m rod.",
    ),
  )

  tab = ready_for_a_shot()
  tab.click(choice)
  key_in(tab, keys)
  expect message(tab) == [heading, "Its height is {height} m.", reason]
  tab.press("enter")
  expect prompt(tab) == "Side shot to SS {if heading == "Hold the level" { 1 } else { 2 }}"
}

test "a shot whose wires are out of order can't be booked at all" {
  (choice, keys, way) = each(
    (
      "Inverted",
      "2210 2150 2090",
      "They should rise from upper to lower, since the rod is inverted.",
    ),
    (
      "Side shot",
      "2090 2150 2210",
      "They should fall from upper to lower, unless the rod is inverted.",
    ),
  )

  tab = ready_for_a_shot()
  tab.click(choice)
  key_in(tab, "{keys};")
  expect message(tab)[..2] == ["Wires out of order", way] and not tab.is_visible("Book anyway")
  expect tab.is_disabled("Book") and prompt(tab) == "Side shot to SS 1"
  tab.click("Inverted")
  tab.press("enter")
  expect prompt(tab) == "Side shot to SS 2"
}

test "a likely slip on an inverted rod is traced to the wire that it was seen on" {
  tab = ready_for_a_shot()
  tab.click("Inverted")
  key_in(tab, "1090 2150 2210")
  expect message(tab)
    .has("Was the upper 2.090, or the lower 3.210? Ask for it again, and tap it to rekey.")
}

test "Inverted goes off after each shot" {
  tab = ready_for_a_shot()
  for choice in ["Inverted", "Middle only"] { tab.click(choice) }
  for height in ["103.650", "99.350"] {
    key_in(tab, "2150")
    expect message(tab)[1] == "Its height is {height} m."
    tab.click("Book")
  }
}

test "switching keeps what's keyed, and a shot's choices never reach a foresight" {
  tab = ready_for_a_shot()
  for choice in ["Inverted", "Middle only", "Foresight"] { tab.click(choice) }
  key_in(tab, "1610 1500 1390")
  expect message(tab)[0] == "Good sight, 22.0 m"
  tab.click("Side shot")
  expect message(tab)[..2] == ["Good shot", "Its height is 103.000 m."]
  expect readings(tab) == "1.610 1.500 1.390" and tab.is_disabled(css(".wire-upper"))
  tab.click("Clear")
  expect readings(tab) == empty_keypad and chosen(tab) == ["Side shot", "Middle only", "Inverted"]
}

test "digits and Enter in a shot's name don't reach the keypad, or book it" {
  tab = ready_for_a_shot()
  key_in(tab, "1890 1850 1810")
  tab.type("Name of this shot", "Drain ")
  key_in(tab, "7;")
  expect prompt(tab) == "Side shot to Drain 7" and readings(tab) == "1.890 1.850 1.810"
  tab.press("enter")
  expect prompt(tab) == "Side shot to SS 2" and tab.value("Name of this shot") == ""
}

test "Take back returns a shot with its choices and its name, in every tab" {
  tab = key_two_setups_with_shots()
  tab.click("Take back")
  expect prompt(tab) == "Foresight to TP 2" and readings(tab) == "1.355 1.200 1.045"
  for button in ["Clear", "Take back"] { tab.click(button) }
  tab.reload()
  for it in [tab, open_tab("/")] {
    expect readings(it) == "2.090 2.150 2.210" and chosen(it) == ["Side shot", "Inverted"]
    expect it.value("Name of this shot") == "Soffit"
      and message(it)[1] == "Its height is 104.650 m."
  }

  for button in ["Book", "Take back", "Clear", "Take back"] { tab.click(button) }
  expect prompt(tab) == "Backsight to TP 1" and readings(tab) == "2.145 2.000 1.855"
  expect tab.count(css(".choices")) == 0

  for button in ["Clear", "Take back", "Clear", "Take back"] { tab.click(button) }
  expect readings(tab) == "–.––– 0.420 –.–––" and chosen(tab) == ["Side shot", "Middle only"]
  key_in(tab, "0430")
  expect message(tab)[1] == "Its height is 101.070 m."
}

test "two tabs share one shot, so it isn't booked by both" {
  (first, second) = (ready_for_a_shot(), open_tab("/"))
  second.click("Middle only")
  key_in(first, "04")
  key_in(second, "20")
  for tab in [first, second] { tab.press("enter") }
  expect prompt(first) == "Side shot to SS 2" and prompt(second) == "Side shot to SS 2"
}

test "on a phone, the whole recorder fits, and its keys stay put" {
  set_time_limit(120s)  // Layout needs Chromium, which is slow to start.
  tab = open_tab("/")
  tab.resize(390, 800)
  if each(true, false) {
    tab.click("Practice with a crew")
  } else {
    start_with(tab, [
      ("Title", "Mill Lane to the north abutment of the old railway bridge"),
      ("Known height", "100"),
    ])
  }

  before = tab.bounding_box("7")
  key_in(tab, "1611 1500 1391;")
  tab.click("Side shot")
  tab.type("Name of this shot", "Abutment_".repeat(10))
  tab.click("Inverted")
  key_in(tab, "0100 1500 12.000")
  recorder = tab.bounding_box(css(".recorder"))
  expect tab.is_visible("Hold the level") and tab.bounding_box("7") == before
  expect recorder.y > 0.0 and recorder.y + recorder.height <= 800.0
  expect not tab.overflows_horizontally(css("html"))
    and not tab.overflows_horizontally(css(".screen"))
}

const too_many_digits: List<Text> = [
  "Too many digits",
  "Key only the middle wire, with the point from 10 up.",
]

test "three wires that are keyed with Middle only on can't be booked, even after a reload" {
  tab = start_run()
  key_in(tab, "1700 1500 1300;")
  for choice in ["Side shot", "Middle only"] { tab.click(choice) }
  key_in(tab, "0420; 1890 1850 1810")
  for _ in 0..2 {
    tab.press("enter")
    expect message(tab) == too_many_digits and of_shots(tab, "height") == ["101.080"]
    expect tab.is_disabled("Book") and not tab.is_visible("Book anyway")
    tab.reload()
  }

  tab.press("backspace")
  expect readings(tab) == empty_keypad
  key_in(tab, "1850;")
  expect of_shots(tab, "height") == ["101.080", "99.650"]
}

test "a middle from 10 up needs its point, and can be keyed over once it's taken back" {
  tab = start_run_in_feet("100")
  key_in(tab, "5500 5000 4500;")
  for choice in ["Side shot", "Middle only"] { tab.click(choice) }
  key_in(tab, "15250")
  expect message(tab) == too_many_digits
  tab.click("Foresight")
  expect readings(tab) == empty_keypad
  tab.click("Side shot")
  key_in(tab, "15.250;")
  expect of_shots(tab, "height") == ["89.750"]
  tab.click("Take back")
  key_in(tab, "14.250")
  expect message(tab)[..2] == ["Good shot", "Its height is 90.750 ft."]
}

test "a middle with too many digits stays until it's emptied, and only Clear takes the outer wires" {
  set_time_limit(120s)  // Each of the five starts a run.
  way_out = each("Backspace", "Clear", css(".wire-middle"), "Middle only", "Foresight")
  tab = ready_for_a_shot()
  key_in(tab, "1890 0250 1810")
  tab.click("Middle only")
  expect tab.is_visible("Book anyway")
  key_in(tab, ".")
  for choice in ["Inverted", "Side shot"] { tab.click(choice) }
  expect message(tab) == too_many_digits and not tab.is_visible("Book anyway")
  tab.click(way_out)
  expect readings(tab) == if way_out == "Clear" { empty_keypad } else { "1.890 –.––– 1.810" }
  expect not tab.is_visible("Too many digits")
}
