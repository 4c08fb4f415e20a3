import test_tabs { css }
import ../crew {
  book_regardless, book_setups, cautions, close_at, close_loop, corrections, empty_keypad,
  error_allowed, form_errors, heights, hints, key_in, key_job, key_three_setups, message, of_shots,
  readings, revise, start_run, start_run_in_feet, verdict,
}

with test_tabs

// Over these 200 m, the tolerance allows 12 × √0.2, or 5.37 mm.
test "an error just inside the tolerance is spread by distance" {
  tab = key_three_setups()
  close_at(tab, "100.995")
  expect verdict(tab) == "Within tolerance, +5 mm"
  expect tab.texts(css(".report dd")) == ["101.000 m", "100.995 m", "±5.3 mm"]
  expect tab.has_text(css(".outcome"), "Corrections of −5 mm in all")
  expect tab.attribute(css(".needle"), "transform") == "translate(47.2)"

  // The exact shares are 1.05, 1.5 and 2.45 mm.
  expect corrections(tab) == ["−1.0 mm", "−1.5 mm", "−2.5 mm"]
  expect tab.texts(css(".adjusted")) == ["100.0000", "100.4990", "101.2975", "100.9950"]
  expect heights(tab) == ["100.000", "100.500", "101.300", "101.000"]
  tab.click("All runs")
  expect tab.texts(css(".runs .badge")) == ["Within tolerance"]
}

test "an error just outside it adjusts nothing, even after a reload" {
  tab = key_three_setups()
  close_at(tab, "101.006")
  tab.reload()
  expect verdict(tab) == "Outside tolerance, −6 mm"
  expect tab.count(css(".correction, .adjusted")) == 0
  expect tab.attribute(css(".needle"), "transform") == "translate(-56.6)"
  tab.click("All runs")
  expect tab.texts(css(".runs .badge")) == ["Outside tolerance"]
}

test "a loop in feet closes on its own mark" {
  tab = start_run_in_feet("-2")
  key_in(tab, "12.66; 12.; 11.34;; 466; 4; 334;;")
  key_in(tab, "3660 3000 2340; 11.670 11.010 10.350;")
  close_loop(tab)

  // 528 ft is a tenth of a mile, and 0.05 × √0.1 is 0.01581.
  expect verdict(tab) == "Within tolerance, −0.010 ft"
  expect tab.texts(css(".report dd")) == ["−2.010 ft", "−2.000 ft", "±0.0158 ft"]
  expect tab.texts(css(".adjusted")) == ["−2.0000", "6.0050", "−2.0000"]
}

test "a run closes only between setups, with nothing on the keypad" {
  tab = start_run()
  for keys in ["", "1742 1523 1304;", "1742 1523 1304; 1"] {
    key_in(tab, keys)
    expect tab.is_disabled("Close on a mark")
  }

  tab.click("Backspace")
  close_at(tab, "100")
  expect verdict(tab) == "Within tolerance, 0 mm"
}

test "a run doesn't close without a height, and takes no keys once it has" {
  tab = key_three_setups()
  close_at(tab, "")
  expect verdict(tab) == "" and form_errors(tab).size == 1
  tab.click("Cancel")
  close_at(tab, "101")
  key_in(tab, "1742")
  tab.click("Reopen the run")
  expect readings(tab) == empty_keypad and tab.count(css(".adjusted")) == 0
}

test "a failed run's report says where to look" {
  tab = key_three_setups()
  close_at(tab, "99.402")
  expect hints(tab)
    == ["The error is about twice the rise to TP 2. Were the two sights of setup 2 swapped?"]
}

test "a reopened run remembers its mark, until it goes on past it" {
  tab = key_three_setups()
  close_at(tab, "100.995")
  tab.click("Reopen the run")
  tab.click("Close on a mark")
  expect tab.value("Known height") == "100.995"
  tab.click("Cancel")
  key_in(tab, "1742 1523 1304; 1742 1523 1304;")
  tab.click("Close on a mark")
  expect tab.value("Known height") == ""
}

test "a reopened loop is still a loop" {
  tab = key_three_setups()
  close_loop(tab)
  tab.click("Reopen the run")
  tab.click("Close on a mark")
  expect tab.is_checked("BM 1, where the run began")
}

test "a run can close on a mark that's below sea level" {
  tab = key_three_setups()
  revise(tab, "Known height", "-3")
  close_at(tab, "-2.004")
  expect verdict(tab) == "Within tolerance, +4 mm"
  expect tab.texts(css(".adjusted")).last() == "−2.0040"

  // The tally goes on giving the height that was measured.
  expect tab.texts(css(".tally dt + dd"))[0] == "−2.000 m"
}

fn only_counted(length: Str) -> Text {
  "Only {length} counted toward the error allowed, because a sight whose wires disagree counts as "
    + "200 times its smaller half interval."
}

// The upper wire was 1.700, so the run is really 80 m long, and 12 × √0.08 is 3.39.
test "a miskeyed wire doesn't earn a pass" {
  tab = start_run()
  book_regardless(tab, ["7100 1500 1300", "1200 1000 0800"])
  expect tab.texts(css(".tally dt + dd"))[1] == "620.0 m" and error_allowed(tab) == "±3.3 mm"
  close_at(tab, "100.491")
  expect verdict(tab) == "Outside tolerance, +9 mm" and tab.count(css(".adjusted")) == 0
  expect tab.texts(css(".report dd")).last() == "±3.3 mm" and error_allowed(tab) == "±3.3 mm"
  expect cautions(tab) == ["1 setup is flagged.", only_counted("80.0 m")]
}

test "a run with a bad wire can still pass, and is corrected by its outer wires" {
  tab = start_run()
  book_regardless(tab, ["7100 1500 1300", "1200 1000 0800", "1700 1500 1300", "1700 1500 1300"])
  close_at(tab, "100.496")
  expect verdict(tab) == "Within tolerance, +4 mm"
  expect tab.texts(css(".report dd")).last() == "±4.8 mm"
  expect corrections(tab) == ["−3.5 mm", "−0.5 mm"]
  expect tab.texts(css(".adjusted"))[1] == "100.4965"
  expect cautions(tab) == ["1 setup is flagged.", only_counted("160.0 m")]
}

test "a sight counts in full unless its wires disagree by more than the present limit" {
  (back, limit, allowed) = each(
    ("1703 1500 1300", "3", "±283.0 mm"),
    ("1704 1500 1300", "3", "±282.5 mm"),
    ("1704 1500 1300", "4", "±283.2 mm"),
  )

  tab = start_run()
  revise(tab, "Closing tolerance", "999")
  book_regardless(tab, [back, "1200 1000 0800"])
  revise(tab, "Wires agree within", limit)
  expect error_allowed(tab) == allowed
}

test "a sight that's flagged for its length counts in full" {
  tab = start_run()
  book_regardless(tab, ["1950 1500 1050", "1950 1500 1050"])
  expect error_allowed(tab) == "±5.0 mm"
  close_at(tab, "100")
  expect cautions(tab) == ["1 setup is flagged."]
}

// The second setup is flagged only for its balance.
test "each flagged setup is counted once, and a fixed tolerance gives no counted length" {
  tab = start_run()
  book_regardless(tab, ["1700 1500 1300", "1700 1500 1200", "1600 1500 1400", "1700 1500 1300"])
  book_regardless(tab, ["1700 1500 1300", "1700 1500 1300"])
  close_at(tab, "100")
  expect cautions(tab) == ["2 setups are flagged.", only_counted("220.0 m")]
  revise(tab, "Applied as", "A fixed limit")
  expect cautions(tab) == ["2 setups are flagged."]
}

test "the cautions are on the printout" {
  set_time_limit(120s)  // Print styles need Chromium, which is slow to start.
  tab = start_run()
  book_regardless(tab, ["7100 1500 1300", "1200 1000 0800"])
  close_at(tab, "100.5")
  tab.set_printing(true)
  expect not tab.is_visible("Reopen the run")
  expect tab.is_visible("1 setup is flagged.") and tab.is_visible(only_counted("80.0 m"))
}

test "a pass says how many side shots it doesn't check, on paper too" {
  set_time_limit(120s)  // Print styles need Chromium, which is slow to start.
  tab = key_job()
  close_at(tab, "100.995")
  expect verdict(tab) == "Within tolerance, +5 mm"
  expect cautions(tab) == ["There are 4 side shots, which closing doesn't check."]
  tab.set_printing(true)
  expect tab.is_visible("There are 4 side shots, which closing doesn't check.")
}

// If these 60 m counted, 6.1 mm would be allowed.
test "a long side shot doesn't earn a pass, and no shot of a failed run is adjusted" {
  tab = key_job(last_shot: "1800 1500 1200")
  expect of_shots(tab, "distance").last() == "60.0 m"
    and of_shots(tab, "height").last() == "100.900"
  close_at(tab, "100.994")
  expect verdict(tab) == "Outside tolerance, +6 mm" and error_allowed(tab) == "±5.3 mm"
  expect tab.count(css(".adjusted")) == 0
  expect cautions(tab) == ["There are 5 side shots, which closing doesn't check."]
}

test "Book anyway flags the shot and not its setup, for as long as the limits call for it" {
  tab = start_run()
  key_in(tab, "1611 1500 1391; 1890 1860 1810")
  tab.click("Side shot")
  expect readings(tab) == "1.890 1.860 1.810"
  expect message(tab) == [
    "Hold the level",
    "Its height is 99.640 m.",
    "The wires disagree by 20 mm (limit 3).",
    "Ask for all three again, and tap one to rekey it.",
  ]

  for button in ["Book anyway", "Foresight"] { tab.click(button) }
  key_in(tab, "1100 1000 0900; 2145 2000 1855; 1355 1200 1045; 1355 1100 0845; 1635 1400 1165;")
  close_at(tab, "101")
  unchecked = "There is 1 side shot, which closing doesn't check."
  expect error_allowed(tab) == "±5.3 mm" and cautions(tab) == [unchecked, "1 side shot is flagged."]
  expect tab.texts(css("p.flag")) == ["Side shot to SS 1: The wires disagree by 20 mm (limit 3)."]
  expect tab.texts(css(".ledger tr:has(.flag) .name")) == ["SS 1"]
  revise(tab, "Wires agree within", "20")
  expect cautions(tab) == [unchecked] and tab.count(css(".flag")) == 0
}

fn was_swapped(setup: Int, point: Str) -> Text {
  "The error is about twice the rise to {point}. Were the two sights of setup {setup} swapped?"
}

test "swapped sights are asked about only when the error is over three times what's allowed" {
  tab = start_run()
  key_in(tab, "1700 1500 1300; 1693 1493 1293;")
  book_setups(tab, 1)
  close_at(tab, "100.493")
  expect verdict(tab) == "Outside tolerance, +14 mm" and error_allowed(tab) == "±4.8 mm"
  expect hints(tab) == []
  tab.click("Reopen the run")
  close_at(tab, "100.492")
  expect verdict(tab) == "Outside tolerance, +15 mm" and hints(tab) == [was_swapped(1, "TP 1")]
}

test "swapped sights are asked about if two setups fit, but not if three do" {
  whole: Text =
    "The error is about 1 m. Was a whole number misread, on the rod or in a mark's height?"
  tab = start_run()
  book_setups(tab, 2)
  close_at(tab, "100")
  expect verdict(tab) == "Outside tolerance, +1000 mm"
  expect hints(tab) == [whole, was_swapped(1, "TP 1"), was_swapped(2, "BM 2")]
  tab.click("Reopen the run")
  book_setups(tab, 1)
  close_at(tab, "100.5")
  expect verdict(tab) == "Outside tolerance, +1000 mm" and hints(tab) == [whole]
}
