import test_tabs { BrowserTab }
import ./crew { close_at, key_in, key_three_setups, pick }

with test_tabs

fn download(tab: BrowserTab) -> List<Text> {
  pick(tab, "Download CSV")
  file = tab.downloads()[0]
  expect file.name == "Mill Lane.csv"
  file.text().replace("\"", "").lines().map(line => Text(line))
}

test "the file has the book's figures, all in the run's own unit" {
  tab = key_three_setups()
  close_at(tab, "100.995")
  rows = download(tab)
  expect rows[1] == "BM 1,,,,,,,,,,100.000,0.0000,100.0000,"
  expect rows[4]
    == "BM 2,1.355,1.100,0.845,51.0,1.635,1.400,1.165,47.0,-0.300,101.000,-0.0025,100.9950,"
  expect rows[10..] == [
    "Known closing height,100.995",
    "Closing error,0.005",
    "Error allowed,0.0053",
    "Result,Within tolerance",
  ]
}

test "a failed run's file has no adjusted heights" {
  tab = key_three_setups()
  close_at(tab, "100.994")
  rows = download(tab)
  expect rows[4].ends_with(",101.000,,,") and rows.last() == "Result,Outside tolerance"
}

test "a backsight that's waiting for its foresight is in the file" {
  tab = key_three_setups()
  key_in(tab, "1742 1523 1304;")
  rows = download(tab)
  expect rows[5] == "TP 4,1.742,1.523,1.304,43.8" and rows.last() == "Result,Open"
}

test "the file says if the tolerance was changed after closing" {
  tab = key_three_setups()
  close_at(tab, "100.994")
  pick(tab, "Details and limits")
  tab.type("Closing tolerance", "24")
  tab.click("Save")
  expect download(tab)[9..11]
    == ["Tolerance,24 mm × √km", "Tolerance when first closed,12 mm × √km"]
}
