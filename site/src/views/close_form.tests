import test_tabs { BrowserTab, css, open_tab }
import ../crew {
  book_regardless, close_at, csv_text, form_errors, key_in, key_job, key_three_setups, of_shots,
  open_saved, prompt, rename_shot, revise, take_back_and_clear, verdict,
}

with test_tabs

const has_changed = "The run has changed since this form was opened, so it wasn't closed. Cancel, and check its last point."

fn about_to_close() -> BrowserTab {
  tab = key_three_setups()
  tab.click("Close on a mark")
  tab.type("Known height", "101")
  tab
}

test "a form doesn't close on a point that another tab has booked since it opened" {
  (closing, other) = (about_to_close(), open_tab("/"))
  key_in(other, "1700 1500 1300; 1700 1500 1300;")
  for _ in 0..2 {
    closing.click("Check the run")
    expect verdict(closing) == "" and form_errors(closing) == [has_changed]
    expect prompt(other) == "Backsight to TP 4"
  }

  closing.click("Cancel")
  close_at(closing, "101")
  expect verdict(closing) == "Within tolerance, 0 mm"
}

type Deed = book_another | take_back | rebook_the_same | rebook_differently | retitle

fn do_deed(tab: BrowserTab, deed: Deed) {
  match deed {
    :book_another => book_regardless(tab, ["1700 1500 1300"])
    :take_back => take_back_and_clear(tab)
    :rebook_the_same => for button in ["Take back", "Book"] { tab.click(button) }
    :rebook_differently => {
      tab.click("Take back")
      book_regardless(tab, ["1636 1400 1165"])
    }
    :retitle => revise(tab, "Title", "Mill Road")
  }
}

test "whatever another tab does, the form closes the run only if its sights are the same" {
  set_time_limit(120s)  // Each pair of deeds takes two tabs.
  (closing, other) = (about_to_close(), open_tab("/"))
  before = other.texts(css(".wires > *"))
  for _ in 0..2 { do_deed(other, Deed.all[each(0..Deed.all.size)]) }
  after = other.texts(css(".wires > *"))

  closing.click("Check the run")
  expect other.texts(css(".wires > *")) == after
  if after == before {
    expect verdict(other) == "Within tolerance, 0 mm" and closing.count(css("form")) == 0
  } else {
    expect verdict(other) == "" and form_errors(closing) == [has_changed]
  }
}

// The page saved this book, and gave this file, before it had side shots.
const older_book = `{"sheets":[{"id":1,"run":{"plan":{"title":"Mill Lane","units":"meters",`
  + `"start":{"name":"BM 1","height":100000},"tolerance":{"amount":12,"growth":"root_of_length"},`
  + `"limits":{"wire_gap":3,"rod_length":5000,"lowest_reading":300,"longest_sight":700,`
  + `"setup_imbalance":100,"run_imbalance":100}},"date":"2027-03-01","setups":[`
  + `{"back":{"upper":1611,"middle":1500,"lower":1391},`
  + `"fore":{"upper":1100,"middle":1000,"lower":900}},`
  + `{"back":{"upper":2145,"middle":2000,"lower":1855},`
  + `"fore":{"upper":1355,"middle":1200,"lower":1045}},`
  + `{"back":{"upper":1355,"middle":1100,"lower":845},`
  + `"fore":{"upper":1635,"middle":1400,"lower":1165}}],`
  + `"stage":{"closed":{"at_mark":{"name":"BM 2","height":100995}}},"names":[],`
  + `"first_tolerance":{"amount":12,"growth":"root_of_length"}},`
  + `"entry":{"typed":["","",""],"wire":"upper","is_replacing":false},"is_practice":false}],`
  + `"open_id":1,"next_id":2,"damaged_runs":[],"unread_texts":[]}`

const older_file: List<Text> = [
  "\u{feff}Point,Back upper,Backsight,Back lower,Back distance,Fore upper,Foresight,Fore lower,"
    + "Fore distance,Rise,Height,Correction,Adjusted height,Flags",
  "BM 1,,,,,,,,,,100.000,0.0000,100.0000,",
  `"TP 1","1.611","1.500","1.391","22.0","1.100","1.000","0.900","20.0",`
    + `"0.500","100.500","-0.0010","100.4990",""`,
  `"TP 2","2.145","2.000","1.855","29.0","1.355","1.200","1.045","31.0",`
    + `"0.800","101.300","-0.0015","101.2975",""`,
  `"BM 2","1.355","1.100","0.845","51.0","1.635","1.400","1.165","47.0",`
    + `"-0.300","101.000","-0.0025","100.9950",""`,
  ",",
  "Run,Mill Lane",
  "Date,2027-03-01",
  "Units,meters",
  "Tolerance,12 mm × √km",
  "Known closing height,100.995",
  "Closing error,0.005",
  "Error allowed,0.0053",
  "Result,Within tolerance",
  "",
]

test "an older book gives the same file, and doesn't close on a shot that was booked meanwhile" {
  closing = open_saved(older_book)
  expect csv_text(closing) == older_file.join("\r\n")
  for button in ["Reopen the run", "Close on a mark"] { closing.click(button) }

  other = open_tab("/")
  for button in ["Take back", "Side shot", "Book", "Foresight"] { other.click(button) }
  key_in(other, "1635 1400 1165;")
  expect of_shots(other, "name") == ["SS 1"] and of_shots(other, "height") == ["101.000"]
  closing.click("Check the run")
  expect form_errors(closing) == [has_changed] and prompt(other) == "Backsight to TP 3"
}

test "a form still closes if another tab has only renamed a shot" {
  (closing, other) = (key_job(), open_tab("/"))
  closing.click("Close on a mark")
  closing.type("Known height", "101")
  rename_shot(other, "SS 1", "Manhole")
  closing.click("Check the run")
  expect verdict(other) == "Within tolerance, 0 mm" and of_shots(other, "name")[0] == "Manhole"
}
