// README.md's "A first run", step by step. If a figure here has to change, change it there too.
import test_tabs { css, open_tab }
import ./crew {
  close_at, corrections, error_allowed, heights, key_in, message, names, start_with, verdict,
}

with test_tabs

test "the first run comes out just as README.md shows it" {
  tab = open_tab("/")
  start_with(tab, [("Known height", "100.000")])

  key_in(tab, "1700 1500 1300")
  expect message(tab)[0] == "Good sight, 40.0 m"
  tab.click("Book")
  expect message(tab)[0] == "Send the rod 40.0 m ahead"

  key_in(tab, "1200 1000 0800")
  tab.click("Book")
  expect message(tab)[2].starts_with("TP 1 is at 100.500 m.")

  key_in(tab, "2300 2000 1700")
  tab.click("Book")

  key_in(tab, "1500 1020 0900")
  expect message(tab)[0] == "Hold the level"
  expect message(tab)[2].starts_with("Was the middle 1.200?")
  tab.click(css(".wire-middle"))
  key_in(tab, "1200")
  tab.click("Book")

  close_at(tab, "101.295")
  expect verdict(tab) == "Within tolerance, +5 mm" and error_allowed(tab) == "±5.3 mm"
  expect tab.texts(css(".tally dt + dd"))[1] == "200.0 m"
  expect names(tab) == ["BM 1", "TP 1", "BM 2"]
  expect tab.texts(css(".wires > span")) == ["1.500", "1.000", "2.000", "1.200"]
  expect tab.texts(css(".rise")) == ["+0.500", "+0.800"]
  expect heights(tab) == ["100.000", "100.500", "101.300"]
  expect corrections(tab) == ["−2.0 mm", "−3.0 mm"]
  expect tab.texts(css(".adjusted")) == ["100.0000", "100.4980", "101.2950"]
}
