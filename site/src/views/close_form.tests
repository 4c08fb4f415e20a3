import test_tabs { BrowserTab, css, open_tab }
import ../crew { book_regardless, close_at, key_in, key_three_setups, prompt, revise, verdict }

with test_tabs

const has_changed = "The run has changed since this form was opened, so it wasn't closed. Cancel, and check its last point."

fn about_to_close() -> BrowserTab {
  tab = key_three_setups()
  tab.click("Close on a mark")
  tab.type("Known height", "101")
  tab
}

fn alerts(tab: BrowserTab) -> List<Text> { tab.texts(css("form [role=alert]")) }

test "a form doesn't close on a point that another tab has booked since it opened" {
  (closing, other) = (about_to_close(), open_tab("/"))
  key_in(other, "1700 1500 1300; 1700 1500 1300;")
  for _ in 0..2 {
    closing.click("Check the run")
    expect verdict(closing) == "" and alerts(closing) == [has_changed]
    expect prompt(other) == "Backsight to TP 4"
  }

  closing.click("Cancel")
  close_at(closing, "101")
  expect verdict(closing) == "Within tolerance, 0 mm"
}

type Deed = book_another | take_back | rebook_the_same | rebook_differently | retitle

fn do_deed(tab: BrowserTab, deed: Deed) {
  match deed {
    :book_another => book_regardless(tab, ["1700 1500 1300"])
    :take_back => for button in ["Take back", "Clear"] { tab.click(button) }
    :rebook_the_same => for button in ["Take back", "Book"] { tab.click(button) }
    :rebook_differently => {
      tab.click("Take back")
      book_regardless(tab, ["1636 1400 1165"])
    }
    :retitle => revise(tab, "Title", "Mill Road")
  }
}

test "whatever another tab does, the form closes the run only if its sights are the same" {
  set_time_limit(120s)  // Each pair of deeds takes two tabs.
  (closing, other) = (about_to_close(), open_tab("/"))
  before = other.texts(css(".wires > *"))
  for _ in 0..2 { do_deed(other, Deed.all[each(0..Deed.all.size)]) }
  after = other.texts(css(".wires > *"))

  closing.click("Check the run")
  expect other.texts(css(".wires > *")) == after
  if after == before {
    expect verdict(other) == "Within tolerance, 0 mm" and closing.count(css("form")) == 0
  } else {
    expect verdict(other) == "" and alerts(closing) == [has_changed]
  }
}
