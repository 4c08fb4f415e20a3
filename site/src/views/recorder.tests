import test_tabs { css, open_tab }
import ../crew { empty_keypad, key_in, message, pick, prompt, readings, revise_all, start_run }

with test_tabs

test "a setup is keyed, checked and booked, with advice at each step" {
  tab = start_run()
  expect prompt(tab) == "Backsight to BM 1"
  for digit in "174215231306".chars { tab.click("{digit}") }
  expect message(tab) == ["Good sight, 43.6 m", "The wires are 219 and 217 mm apart."]
  tab.click("Book")
  expect prompt(tab) == "Foresight to TP 1" and readings(tab) == empty_keypad
  expect message(tab)[0] == "Send the rod 43.6 m ahead"

  key_in(tab, "2200 2000 1800")
  expect message(tab)[2] == "The ground falls 0.477 m."
  tab.press("enter")
  expect message(tab) == [
    "The level can move on",
    "Set it up so that the foresight is 3.6 m longer than the backsight.",
    "TP 1 is at 99.523 m. If that's a known mark, you can close on it.",
  ]

  key_in(tab, "1650 1500 1350;")
  expect message(tab) == [
    "Send the rod 33.6 m ahead",
    "Leave the level where it is. The backsight was 30.0 m, so that makes the run even.",
  ]
  key_in(tab, "1180 1000 0820;")
  expect message(tab)[1] == "Set it up so that the foresight is 2.4 m shorter than the backsight."
}

test "a doubtful sight is explained, and Enter doesn't book it" {
  (keys, reason) = each(
    ("1742 1530 1304", "The wires disagree by 14 mm (limit 3)."),
    ("5100 4900 4700", "5.100 is off the top of a 5.000 m rod."),
    ("0600 0400 0200", "0.200 is too near the ground (limit 0.300)."),
    ("1900 1500 1100", "The sight is 80.0 m long (limit 70.0)."),
  )

  tab = start_run()
  key_in(tab, "{keys};;")
  expect message(tab)[..2] == ["Hold the level", reason]
  expect tab.is_disabled("Book") and prompt(tab) == "Backsight to BM 1"
}

test "wires that are out of order can't be booked at all, but one can be keyed again" {
  tab = start_run()
  key_in(tab, "1742 2523 1304;")
  expect message(tab)[0] == "Wires out of order" and not tab.is_visible("Book anyway")
  if each(true, false) { tab.click(css(".wire-middle")) } else { tab.press("up") }
  key_in(tab, "1523;")
  expect prompt(tab) == "Foresight to TP 1"
}

test "an uneven setup can be booked anyway, and is then mended in stages" {
  tab = start_run()
  key_in(tab, "1750 1500 1250; 1625 1500 1375;")
  expect message(tab)[1..] == [
    "The setup is 25.0 m longer back (limit 10.0).",
    "The run is 25.0 m longer back (limit 10.0).",
  ]
  tab.click("Book anyway")
  key_in(tab, "1650 1500 1350;")
  expect message(tab)[0] == "Send the rod 40.0 m ahead"
  expect message(tab)[1].ends_with("leaves 15.0 m to even out later.")
}

test "booking twice books once, and taking back twice takes back once" {
  set_time_limit(120s)  // A double click needs Chromium, which is slow to start.
  tab = start_run()
  key_in(tab, "1742 1523 1304; 1200 1000 0800")
  tab.double_click("Book")
  expect prompt(tab) == "Backsight to TP 1"
  tab.double_click("Take back")
  tab.reload()
  expect prompt(tab) == "Foresight to TP 1" and readings(tab) == "1.200 1.000 0.800"
  tab.click("Clear")
  tab.click("Take back")
  expect prompt(tab) == "Backsight to BM 1" and readings(tab) == "1.742 1.523 1.304"
}

test "Enter books after a click on a digit, and after a reload" {
  tab = start_run()
  key_in(tab, "1742 1523 130")
  tab.click("4")
  if each(true, false) { tab.reload() }
  tab.press("enter")
  expect prompt(tab) == "Foresight to TP 1" and readings(tab) == empty_keypad
}

test "the browser's shortcuts, and keys in a dialog, don't reach the keypad" {
  tab = start_run()
  tab.press("ctrl+1")
  pick(tab, "Details and limits")
  tab.press_in("Cancel", "7")
  tab.click("Cancel")
  expect readings(tab) == empty_keypad
}

test "two tabs share one keypad, so a sight isn't booked by both" {
  first = start_run()
  second = open_tab("/")
  key_in(first, "1742 15")
  key_in(second, "23 1304")
  first.press("enter")
  second.press("enter")
  expect prompt(first) == "Foresight to TP 1" and prompt(second) == "Foresight to TP 1"
}

test "a likely slip is put as a question, and the reading is left as it was keyed" {
  tab = start_run()
  key_in(tab, "1742 {each("1623", "1253")} 1304")
  expect message(tab).last() == "Was the middle 1.523? Ask for it again, and tap it to rekey."
  expect not readings(tab).contains("1.523")
}

test "the telescope shows the rod at the keyed height, and a middle reading that's astray" {
  tab = start_run()
  key_in(tab, "2700 2600 2300")
  expect tab.texts(css(".scope .block[transform='translate(0 -42)']")) == ["2.7"]
  expect tab.attribute(css(".scope .astray"), "transform") == "translate(0 -21.0)"
  tab.press("up")
  key_in(tab, "2500")
  expect tab.count(css(".scope .astray")) == 0
}

test "Enter on Clear clears a good sight, and doesn't book it" {
  tab = start_run()
  key_in(tab, "1742 1523 1304")
  tab.press_in("Clear", "enter")
  expect prompt(tab) == "Backsight to BM 1" and readings(tab) == empty_keypad
}

test "each limit that the crew enters is the one that's checked" {
  tab = start_run()
  key_in(tab, "1600 1500 1400;")
  revise_all(tab, [
    ("Wires agree within", "1"), ("Rod length", "1.1"), ("Lowest reading", "0.9"),
    ("Longest sight", "25"), ("Setup even within", "2"), ("Run even within", "4"),
  ])
  key_in(tab, "1150 1001 0850")
  expect message(tab)[1..] == [
    "The wires disagree by 2 mm (limit 1).",
    "Ask for all three again, and tap one to rekey it.",
    "1.150 is off the top of a 1.100 m rod.",
    "0.850 is too near the ground (limit 0.900).",
    "The sight is 30.0 m long (limit 25.0).",
    "The setup is 10.0 m longer ahead (limit 2.0).",
    "The run is 10.0 m longer ahead (limit 4.0).",
  ]

  tab.click("Book anyway")
  expect tab.is_visible("Foresights are longer")
}

test "a foresight that reads less than its backsight is a rise" {
  tab = start_run()
  key_in(tab, "1600 1500 1400; 1350 1250 1150")
  expect message(tab)[2] == "The ground rises 0.250 m."
}

test "a setup that's even enough by itself is held if it tips the run over" {
  tab = start_run()
  key_in(tab, "1690 1500 1310; 1650 1500 1350; 1690 1500 1310; 1650 1500 1350;")
  expect message(tab) == ["Hold the level", "The run is 16.0 m longer back (limit 10.0)."]
  expect tab.is_disabled("Book") and prompt(tab) == "Foresight to TP 2"
}

test "a comma is a decimal point too" {
  tab = start_run()
  key_in(tab, "12,345 ,987")
  expect readings(tab) == "12.345 0.987 –.–––"
}

// The new upper happens to agree with the old middle and lower, so no check would stop that mix.
test "all three wires can be keyed again in one go" {
  tab = start_run()
  key_in(tab, "1742 1533 1304")
  expect message(tab).last() == "Ask for all three again, and tap one to rekey it."
  tab.click(css(".wire-upper"))
  key_in(tab, "1762 1535 1308;")
  expect tab.texts(css(".wires > *")) == ["1.762", "1.535", "1.308", "45.4 m"]
}

test "a sight that's keyed over one that was taken back replaces it" {
  tab = start_run()
  key_in(tab, "1700 1500 1300;")
  tab.click("Take back")
  key_in(tab, "2700 2500 2300;")
  expect tab.texts(css(".wires > span")) == ["2.500"]
}
