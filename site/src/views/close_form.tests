import test_tabs { BrowserTab, css, open_tab }
import ../crew { close_at, key_in, key_three_setups, prompt, revise, verdict }

with test_tabs

const has_changed = "The run has changed since this form was opened, so it wasn't closed. Cancel, and check its last point."

fn about_to_close() -> BrowserTab {
  tab = key_three_setups()
  tab.click("Close on a mark")
  tab.type("Known height", "101")
  tab
}

fn alerts(tab: BrowserTab) -> List<Text> { tab.texts(css("form [role=alert]")) }

test "a form doesn't close on a point that another tab has booked since it opened" {
  (closing, other) = (about_to_close(), open_tab("/"))
  key_in(other, "1700 1500 1300; 1700 1500 1300;")
  for _ in 0..2 {
    closing.click("Check the run")
    expect verdict(closing) == "" and alerts(closing) == [has_changed]
    expect prompt(other) == "Backsight to TP 4"
  }

  closing.click("Cancel")
  close_at(closing, "101")
  expect verdict(closing) == "Within tolerance, 0 mm"
}
