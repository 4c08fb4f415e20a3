import test_tabs { BrowserTab, css }
import ../crew { close_at, key_in, key_three_setups }

with test_tabs

fn pixel(tab: BrowserTab, target: Str, name: Str) -> Text? {
  (try tab.attribute(css(target), name)).to_float()?.to_fixed(1)
}

// The 200 m are 724 pixels wide, from 76. The 3 m above BM 1 are 184 pixels high, from 212.
test "the profile draws the measured heights at their distances" {
  tab = key_three_setups()
  expect tab.attribute(css(".route"), "points") == "76.0,212.0 228.0,181.3 445.2,132.3 800.0,150.7"
  expect tab.texts(css(".station .figure")) == ["100.000", "100.500", "101.300", "101.000"]
  expect tab.texts(css(".grid-line")) == ["100 m", "101 m", "102 m", "103 m"]

  // The level first stood 22 m out, with its line of sight 1.5 m up.
  expect pixel(tab, ".back[x1='76']", "x2") == "155.6"
    and pixel(tab, ".back[x1='76']", "y1") == "120.0"
  expect pixel(tab, ".fore[y1='120']", "x2") == "228.0"

  key_in(tab, "1742 1523 1304;")
  expect tab.count(css(".sight.back")) == 4 and tab.count(css(".sight.fore")) == 3
}

test "its labels are adjusted only if the run passes" {
  (known, label) = each(("100.995", "100.9950"), ("100.994", "101.000"))
  tab = key_three_setups()
  close_at(tab, known)
  expect tab.texts(css(".station .figure"))[3] == label
}
