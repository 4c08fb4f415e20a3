import test_tabs { css, open_tab }
import ../crew { close_at, message, of_shots, readings, start_run, titles, verdict }

with test_tabs

test "the practice run stops at its two bad calls, and closes once they're asked for again" {
  tab = open_tab("/")
  tab.click("Practice with a crew")
  var stopped_at = List<Int>()
  for call in 1..=10 {
    tab.click("Key it for me")
    if message(tab)[0] == "Hold the level" {
      stopped_at.push(call)
      tab.click("Ask again")
      tab.click("Key it for me")
    }

    expect tab.texts(css(".observer b")) == [readings(tab).replace(" ", ", ")]
    tab.press("enter")
  }

  expect stopped_at == [3, 6] and tab.texts(css(".observer b")) == ["BM 2, at 54.884 m"]
  close_at(tab, "54.884")
  expect verdict(tab) == "Within tolerance, +5 mm" and tab.count(css(".observer, .flag")) == 0
}

test "a good call is repeated, and one that's booked as a side shot is still being called" {
  tab = open_tab("/")
  for button in ["Practice with a crew", "Ask again"] { tab.click(button) }
  expect tab.texts(css(".observer small")) == ["I get the same again."]
  for button in ["Key it for me", "Book", "Side shot", "Key it for me", "Book"] {
    tab.click(button)
  }

  expect of_shots(tab, "name") == ["SS 1"] and of_shots(tab, "height") == ["53.844"]
  expect tab.texts(css(".observer b")) == ["1.089, 0.884, 0.678"]
}

test "a real run has no observer" { expect start_run().count(css(".observer")) == 0 }

test "looking at the sample twice lists it once" {
  tab = open_tab("/")
  for _ in 0..2 {
    tab.click("See a finished run")
    expect verdict(tab) == "Within tolerance, +5 mm"
    tab.click("All runs")
  }

  expect titles(tab) == ["Sample: Mill Hill"]
  expect tab.texts(css(".runs small"))[0].ends_with(" · 5 setups · 427.0 m")
}
