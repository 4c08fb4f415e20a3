// Books as older pages saved them, oldest first, with what those pages gave for them. Browsers
// still hold such texts, so never edit one to suit the code.
import test_tabs
import ./crew { cautions, close_at, csv_text, key_in, message, open_saved, papers, revise, verdict }

with test_tabs

// Three setups, closed on BM 2 at 101.006, from before a run kept its fail.
pub const book_before_fails =
  `{"sheets":[{"id":1,"run":{"plan":{"title":"Mill Lane","units":"meters",`
    + `"start":{"name":"BM 1","height":100000},"tolerance":{"amount":12,"growth":"root_of_length"},`
    + `"limits":{"wire_gap":3,"rod_length":5000,"lowest_reading":300,"longest_sight":700,`
    + `"setup_imbalance":100,"run_imbalance":100}},"date":"2027-03-01","setups":[`
    + `{"back":{"upper":1611,"middle":1500,"lower":1391},`
    + `"fore":{"upper":1100,"middle":1000,"lower":900}},`
    + `{"back":{"upper":2145,"middle":2000,"lower":1855},`
    + `"fore":{"upper":1355,"middle":1200,"lower":1045}},`
    + `{"back":{"upper":1355,"middle":1100,"lower":845},`
    + `"fore":{"upper":1635,"middle":1400,"lower":1165}}],`
    + `"stage":{"closed":{"at_mark":{"name":"BM 2","height":101006}}},"names":[],`
    + `"first_tolerance":{"amount":12,"growth":"root_of_length"}},`
    + `"entry":{"typed":["","",""],"wire":"upper","is_replacing":false},"is_practice":false}],`
    + `"open_id":1,"next_id":2}`

// The three setups, closed at 100.995, from before side shots.
pub const book_before_side_shots =
  `{"sheets":[{"id":1,"run":{"plan":{"title":"Mill Lane","units":"meters",`
    + `"start":{"name":"BM 1","height":100000},"tolerance":{"amount":12,"growth":"root_of_length"},`
    + `"limits":{"wire_gap":3,"rod_length":5000,"lowest_reading":300,"longest_sight":700,`
    + `"setup_imbalance":100,"run_imbalance":100}},"date":"2027-03-01","setups":[`
    + `{"back":{"upper":1611,"middle":1500,"lower":1391},`
    + `"fore":{"upper":1100,"middle":1000,"lower":900}},`
    + `{"back":{"upper":2145,"middle":2000,"lower":1855},`
    + `"fore":{"upper":1355,"middle":1200,"lower":1045}},`
    + `{"back":{"upper":1355,"middle":1100,"lower":845},`
    + `"fore":{"upper":1635,"middle":1400,"lower":1165}}],`
    + `"stage":{"closed":{"at_mark":{"name":"BM 2","height":100995}}},"names":[],`
    + `"first_tolerance":{"amount":12,"growth":"root_of_length"}},`
    + `"entry":{"typed":["","",""],"wire":"upper","is_replacing":false},"is_practice":false}],`
    + `"open_id":1,"next_id":2,"damaged_runs":[],"unread_texts":[]}`

const file_before_side_shots: List<Text> = [
  "\u{feff}Point,Back upper,Backsight,Back lower,Back distance,Fore upper,Foresight,Fore lower,"
    + "Fore distance,Rise,Height,Correction,Adjusted height,Flags",
  "BM 1,,,,,,,,,,100.000,0.0000,100.0000,",
  `"TP 1","1.611","1.500","1.391","22.0","1.100","1.000","0.900","20.0",`
    + `"0.500","100.500","-0.0010","100.4990",""`,
  `"TP 2","2.145","2.000","1.855","29.0","1.355","1.200","1.045","31.0",`
    + `"0.800","101.300","-0.0015","101.2975",""`,
  `"BM 2","1.355","1.100","0.845","51.0","1.635","1.400","1.165","47.0",`
    + `"-0.300","101.000","-0.0025","100.9950",""`,
  ",",
  "Run,Mill Lane",
  "Date,2027-03-01",
  "Units,meters",
  "Tolerance,12 mm × √km",
  "Known closing height,100.995",
  "Closing error,0.005",
  "Error allowed,0.0053",
  "Result,Within tolerance",
  "",
]

test "a book from before side shots gives the file that it gave then" {
  expect csv_text(open_saved(book_before_side_shots)) == file_before_side_shots.join("\r\n")
}

// The three setups with four shots, closed at 100.996, from before Adjust to.
pub const book_before_adjust_to =
  `{"sheets":[{"id":1,"run":{"plan":{"title":"Mill Lane","units":"meters",`
    + `"start":{"name":"BM 1","height":100000},"tolerance":{"amount":12,"growth":"root_of_length"},`
    + `"limits":{"wire_gap":3,"rod_length":5000,"lowest_reading":300,"longest_sight":700,`
    + `"setup_imbalance":100,"run_imbalance":100}},"date":"2027-03-01","setups":[`
    + `{"back":{"upper":1611,"middle":1500,"lower":1391},`
    + `"fore":{"upper":1100,"middle":1000,"lower":900}},`
    + `{"back":{"upper":2145,"middle":2000,"lower":1855},`
    + `"fore":{"upper":1355,"middle":1200,"lower":1045}},`
    + `{"back":{"upper":1355,"middle":1100,"lower":845},`
    + `"fore":{"upper":1635,"middle":1400,"lower":1165}}],`
    + `"stage":{"closed":{"at_mark":{"name":"BM 2","height":100996}}},"names":[],`
    + `"first_tolerance":{"amount":12,"growth":"root_of_length"},"shots":[`
    + `{"setup":0,"shot":{"middle":1850,"outer":{"upper":1890,"lower":1810},"is_inverted":false},`
    + `"name":""},{"setup":0,"shot":{"middle":420,"is_inverted":false},"name":""},`
    + `{"setup":1,"shot":{"middle":2150,"outer":{"upper":2090,"lower":2210},"is_inverted":true},`
    + `"name":"Soffit"},{"setup":2,"shot":{"middle":3275,"is_inverted":false},"name":""}]},`
    + `"entry":{"typed":["","",""],"wire":"upper","is_replacing":false},"is_practice":false,`
    + `"choices":{"is_side_shot":false,"is_middle_only":false,"is_inverted":false,"name":""}}],`
    + `"open_id":1,"next_id":2,"damaged_runs":[],"unread_texts":[]}`

const file_before_adjust_to: List<Text> = [
  "\u{feff}Point,Back upper,Backsight,Back lower,Back distance,Fore upper,Foresight,Fore lower,"
    + "Fore distance,Rise,Height,Correction,Adjusted height,Flags,"
    + "Side upper,Side shot,Side lower,Side distance,Line of sight",
  "BM 1,,,,,,,,,,100.000,0.0000,100.0000,,,,,,",
  "SS 1,,,,,,,,,,99.650,,99.6496,,1.890,1.850,1.810,8.0,101.500",
  "SS 2,,,,,,,,,,101.080,,101.0796,,,0.420,,,101.500",
  `"TP 1","1.611","1.500","1.391","22.0","1.100","1.000","0.900","20.0",`
    + `"0.500","100.500","-0.0008","100.4992","","","","","",""`,
  `"Soffit","","","","","","","","","","104.650","","104.6486","",`
    + `"-2.090","-2.150","-2.210","12.0","102.500"`,
  `"TP 2","2.145","2.000","1.855","29.0","1.355","1.200","1.045","31.0",`
    + `"0.800","101.300","-0.0012","101.2980","","","","","",""`,
  "SS 4,,,,,,,,,,99.125,,99.1219,,,3.275,,,102.400",
  `"BM 2","1.355","1.100","0.845","51.0","1.635","1.400","1.165","47.0",`
    + `"-0.300","101.000","-0.0020","100.9960","","","","","",""`,
  ",",
  "Run,Mill Lane",
  "Date,2027-03-01",
  "Units,meters",
  "Tolerance,12 mm × √km",
  "Known closing height,100.996",
  "Closing error,0.004",
  "Error allowed,0.0053",
  `Side shots,"There are 4 side shots, which closing doesn't check."`,
  "Result,Within tolerance",
  "",
]

const report_before_adjust_to =
  "Within tolerance +4 mm closing error at BM 2 too low allowed too high "
    + "Measured height 101.000 m Known height 100.996 m Error allowed ±5.3 mm "
    + "Corrections of −4 mm in all are spread along the route by distance, and shown in the book. "
    + "There are 4 side shots, which closing doesn't check. Reopen the run"

const ledger_before_adjust_to =
  "The book Point Backsight Foresight Rise Height Correction Adjusted "
    + "BM 1 100.000 100.0000 "
    + "SS 1 Line of sight 101.500 Side shot 1.890 1.850 1.810 8.0 m 99.650 99.6496 "
    + "SS 2 Line of sight 101.500 Side shot 0.420 101.080 101.0796 "
    + "TP 1 1.611 1.500 1.391 22.0 m 1.100 1.000 0.900 20.0 m +0.500 100.500 −0.8 mm 100.4992 "
    + "Soffit Line of sight 102.500 Side shot −2.090 −2.150 −2.210 12.0 m 104.650 104.6486 "
    + "TP 2 2.145 2.000 1.855 29.0 m 1.355 1.200 1.045 31.0 m +0.800 101.300 −1.2 mm 101.2980 "
    + "SS 4 Line of sight 102.400 Side shot 3.275 99.125 99.1219 "
    + "BM 2 1.355 1.100 0.845 51.0 m 1.635 1.400 1.165 47.0 m −0.300 101.000 −2.0 mm 100.9960 "
    + "Backsights − foresights 4.600 − 3.600 = +1.000 m "
    + "Last height − first 101.000 − 100.000 = +1.000 m"

test "a book from before Adjust to gives what it gave then, even after a spell on 1 mm" {
  expected: List<Text> = [
    report_before_adjust_to,
    ledger_before_adjust_to,
    file_before_adjust_to.join("\r\n"),
  ]
  tab = open_saved(book_before_adjust_to)
  expect papers(tab) == expected
  revise(tab, "Adjust to", "1 mm")
  tab.reload()
  revise(tab, "Adjust to", "0.1 mm")
  expect papers(tab) == expected
}

// Two setups, closed at 110.994 and then at 100.980, from when a run kept only its first fail.
pub const book_with_one_fail =
  `{"sheets":[{"id":1,"run":{"plan":{"title":"Mill Lane","units":"meters",`
    + `"start":{"name":"BM 1","height":100000},"tolerance":{"amount":12,"growth":"root_of_length"},`
    + `"limits":{"wire_gap":3,"rod_length":5000,"lowest_reading":300,"longest_sight":700,`
    + `"setup_imbalance":100,"run_imbalance":100},"precision":"fine"},"date":"2027-03-01","setups":[`
    + `{"back":{"upper":1700,"middle":1500,"lower":1300},`
    + `"fore":{"upper":1200,"middle":1000,"lower":800}},`
    + `{"back":{"upper":1700,"middle":1500,"lower":1300},`
    + `"fore":{"upper":1200,"middle":1000,"lower":800}}],`
    + `"stage":{"closed":{"at_mark":{"name":"BM 2","height":100980}}},"names":[],`
    + `"first_tolerance":{"amount":12,"growth":"root_of_length"},`
    + `"reopened":[2,{"at_mark":{"name":"BM 2","height":110994}}],`
    + `"kept_fail":{"start_height":100000,"mark":{"name":"BM 2","height":110994},`
    + `"error":-9994,"allowance":48},"shots":[]},`
    + `"entry":{"typed":["","",""],"wire":"upper","is_replacing":false},"is_practice":false,`
    + `"choices":{"is_side_shot":false,"is_middle_only":false,"is_inverted":false,"name":""}}],`
    + `"open_id":1,"next_id":2,"damaged_runs":[],"unread_texts":[]}`

// Two named setups that were then taken back, from when that left their names behind.
pub const book_with_leftover_names = `{"sheets":[{"id":1,"run":{"plan":{"title":"Mill Lane",`
  + `"units":"meters","start":{"name":"BM 1","height":100000},`
  + `"tolerance":{"amount":12,"growth":"root_of_length"},`
  + `"limits":{"wire_gap":3,"rod_length":5000,"lowest_reading":300,"longest_sight":700,`
  + `"setup_imbalance":100,"run_imbalance":100},"precision":"fine"},"date":"2027-03-01",`
  + `"setups":[],"stage":"backsight","names":[[1,"Manhole 7"],[2,"Gate"]],"shots":[]},`
  + `"entry":{"typed":["","",""],"wire":"upper","is_replacing":false},"is_practice":false,`
  + `"choices":{"is_side_shot":false,"is_middle_only":false,"is_inverted":false,"name":""}}],`
  + `"open_id":1,"next_id":2,"damaged_runs":[],"unread_texts":[]}`

// Two setups that failed at 110.994 and at 100.980, and then a backsight and a Middle only shot
// that was keyed as 18901. It's from the first page that kept every fail and refused such a shot.
const book_with_too_many_digits =
  `{"sheets":[{"id":1,"run":{"plan":{"title":"Mill Lane","units":"meters",`
    + `"start":{"name":"BM 1","height":100000},"tolerance":{"amount":12,"growth":"root_of_length"},`
    + `"limits":{"wire_gap":3,"rod_length":5000,"lowest_reading":300,"longest_sight":700,`
    + `"setup_imbalance":100,"run_imbalance":100},"precision":"fine"},"date":"2027-03-01",`
    + `"setups":[{"back":{"upper":1700,"middle":1500,"lower":1300},`
    + `"fore":{"upper":1200,"middle":1000,"lower":800}},`
    + `{"back":{"upper":1700,"middle":1500,"lower":1300},`
    + `"fore":{"upper":1200,"middle":1000,"lower":800}}],`
    + `"stage":{"foresight":{"upper":1700,"middle":1500,"lower":1300}},"names":[],`
    + `"first_tolerance":{"amount":12,"growth":"root_of_length"},`
    + `"reopened":[2,{"at_mark":{"name":"BM 2","height":100980}}],`
    + `"kept_fails":[{"start_height":100000,"mark":{"name":"BM 2","height":110994},`
    + `"error":-9994,"allowance":48},`
    + `{"start_height":100000,"mark":{"name":"BM 2","height":100980},"error":20,"allowance":48}],`
    + `"shots":[]},`
    + `"entry":{"typed":["","1890",""],"wire":"upper","is_replacing":false,"is_overrun":true},`
    + `"is_practice":false,`
    + `"choices":{"is_side_shot":true,"is_middle_only":true,"is_inverted":false,"name":""}}],`
    + `"open_id":1,"next_id":2,"damaged_runs":[],"unread_texts":[]}`

test "a book that was saved with two fails and too many digits goes on from where it was" {
  tab = open_saved(book_with_too_many_digits)
  expect message(tab)[0] == "Too many digits"
  tab.click("Foresight")
  key_in(tab, "1200 1000 0800;")
  close_at(tab, "101.500")
  expect verdict(tab) == "Within tolerance, 0 mm"
  expect cautions(tab) == [
    "This run failed earlier by −9994 mm against ±4.8 mm, from 100.000 m to BM 2 at 110.994 m.",
    "This run failed earlier by +20 mm against ±4.8 mm, from 100.000 m to BM 2 at 100.980 m.",
  ]
}
