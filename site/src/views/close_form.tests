import test_tabs { BrowserTab, css, open_tab }
import ../crew {
  book_regardless, book_setups, close_at, form_errors, key_in, key_job, key_three_setups, names,
  of_shots, open_saved, prompt, rename_point, rename_shot, revise, start_run, take_back_and_clear,
  verdict,
}
import ../older_books { book_before_side_shots }

with test_tabs

const has_changed = "The run has changed since this form was opened, so it wasn't closed. Cancel, and check its last point."

fn about_to_close() -> BrowserTab {
  tab = key_three_setups()
  tab.click("Close on a mark")
  tab.type("Known height", "101")
  tab
}

test "a form doesn't close on a point that another tab has booked since it opened" {
  (closing, other) = (about_to_close(), open_tab("/"))
  key_in(other, "1700 1500 1300; 1700 1500 1300;")
  for _ in 0..2 {
    closing.click("Check the run")
    expect verdict(closing) == "" and form_errors(closing) == [has_changed]
    expect prompt(other) == "Backsight to TP 4"
  }

  closing.click("Cancel")
  close_at(closing, "101")
  expect verdict(closing) == "Within tolerance, 0 mm"
}

type Deed = book_another | take_back | rebook_the_same | rebook_differently | retitle

fn do_deed(tab: BrowserTab, deed: Deed) {
  match deed {
    :book_another => book_regardless(tab, ["1700 1500 1300"])
    :take_back => take_back_and_clear(tab)
    :rebook_the_same => for button in ["Take back", "Book"] { tab.click(button) }
    :rebook_differently => {
      tab.click("Take back")
      book_regardless(tab, ["1636 1400 1165"])
    }
    :retitle => revise(tab, "Title", "Mill Road")
  }
}

test "whatever another tab does, the form closes the run only if its sights are the same" {
  set_time_limit(120s)  // Each pair of deeds takes two tabs.
  (closing, other) = (about_to_close(), open_tab("/"))
  before = other.texts(css(".wires > *"))
  for _ in 0..2 { do_deed(other, Deed.all[each(0..Deed.all.size)]) }
  after = other.texts(css(".wires > *"))

  closing.click("Check the run")
  expect other.texts(css(".wires > *")) == after
  if after == before {
    expect verdict(other) == "Within tolerance, 0 mm" and closing.count(css("form")) == 0
  } else {
    expect verdict(other) == "" and form_errors(closing) == [has_changed]
  }
}

test "a form for an older run doesn't close on a shot that was booked meanwhile" {
  closing = open_saved(book_before_side_shots)
  for button in ["Reopen the run", "Close on a mark"] { closing.click(button) }

  other = open_tab("/")
  for button in ["Take back", "Side shot", "Book", "Foresight"] { other.click(button) }
  key_in(other, "1635 1400 1165;")
  expect of_shots(other, "name") == ["SS 1"] and of_shots(other, "height") == ["101.000"]
  closing.click("Check the run")
  expect form_errors(closing) == [has_changed] and prompt(other) == "Backsight to TP 3"
}

test "a form still closes if another tab has only renamed a shot" {
  (closing, other) = (key_job(), open_tab("/"))
  closing.click("Close on a mark")
  closing.type("Known height", "101")
  rename_shot(other, "SS 1", "Manhole")
  closing.click("Check the run")
  expect verdict(other) == "Within tolerance, 0 mm" and of_shots(other, "name")[0] == "Manhole"
}

test "the last point's name is offered for the mark, and only the drawing shortens it" {
  tab = start_run()
  book_setups(tab, 2)
  rename_point(tab, "TP 1", " Church gate ")
  rename_point(tab, "TP 2", " Railway arch ")
  tab.click("Close on a mark")
  expect tab.value("Closing mark") == "Railway arch"
  tab.type("Known height", "101.002")
  tab.click("Check the run")
  expect names(tab) == ["BM 1", "Church gate", "Railway arch"]
  expect tab.is_visible("Rename Church gate") and not tab.is_visible("Rename Railway arch")
  expect tab.texts(css(".station text"))[2..]
    == ["Church gate", "100.5010", "Railway ar…", "101.0020"]
}
