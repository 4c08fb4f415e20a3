import random
import test_tabs { BrowserTab, css, open_tab, role }
import ./crew {
  book_setups, close_at, csv_cells, heights, key_in, open_run, revise, start_run, start_with,
  titles, verdict,
}

with test_tabs

const not_saved = "Not saved on this device. Download the CSV file before you leave."

fn alerts(tab: BrowserTab) -> List<Text> { tab.texts(role(:alert)) }

fn show_list(tab: BrowserTab) {
  if tab.is_visible("All runs") { tab.click("All runs") }
}

fn start_weir(tab: BrowserTab) {
  show_list(tab)
  start_with(tab, [("Title", "Weir"), ("Known height", "5")])
}

test "while storage is full every screen says so, and once there's room a change saves it all" {
  tab = start_run()
  book_setups(tab, 1)
  tab.set_storage_full(true)
  expect alerts(tab) == []
  key_in(tab, "1")
  expect alerts(tab) == [not_saved] and not tab.is_visible("Dismiss")
  tab.press("escape")
  key_in(tab, "700 1500 1300; 1200 1000 0800;")
  book_setups(tab, 1)
  expect alerts(tab) == [not_saved]
  close_at(tab, "101.5")
  expect verdict(tab) == "Within tolerance, 0 mm" and alerts(tab) == [not_saved]
  tab.click("All runs")
  expect titles(tab) == ["Mill Lane"] and alerts(tab) == [not_saved]

  open_run(tab, "Mill Lane")
  all_heights: List<Text> = ["100.000", "100.500", "101.000", "101.500"]
  expect csv_cells(tab)[1..5].map(row => row[10]) == all_heights

  tab.set_storage_full(false)
  expect alerts(tab) == [not_saved]
  revise(tab, "Title", "Mill Road")
  expect alerts(tab) == []
  tab.reload()
  expect verdict(tab) == "Within tolerance, 0 mm" and heights(tab) == all_heights
}

test "a tab that can't save without undoing another's work goes on saying that it hasn't" {
  first = start_run()
  book_setups(first, 1)
  first.set_storage_full(true)
  key_in(first, "1700 1500 1300;")
  first.set_storage_full(false)
  second = open_tab("/")
  start_weir(second)
  key_in(first, "1200 1000 0800;")
  book_setups(first, 1)
  close_at(first, "101.5")
  expect verdict(first) == "Within tolerance, 0 mm" and alerts(first) == [not_saved]
  expect alerts(second) == []

  first.reload()
  show_list(first)
  for tab in [first, second] {
    expect titles(tab) == ["Weir", "Mill Lane"] and alerts(tab) == []
  }
}

test "a browser that has never stored anything says so from the start of a run" {
  tab = open_tab("/")
  tab.set_storage_full(true)
  expect alerts(tab) == []
  start_weir(tab)
  book_setups(tab, 1)
  expect heights(tab) == ["5.000", "5.500"] and alerts(tab) == [not_saved]
}

test "on a phone the notice stays in view, hides and moves no button, and isn't printed" {
  set_time_limit(120s)  // Layout needs Chromium, which is slow to start.
  (width, height, is_practice) = each((390, 800, false), (390, 800, true), (320, 568, false))
  tab = start_run()
  tab.resize(width, height)
  if is_practice {
    for button in ["All runs", "Practice with a crew"] { tab.click(button) }
  }

  buttons = tab.bounding_boxes(css("button"))
  tab.set_storage_full(true)
  key_in(tab, "1")
  expect alerts(tab) == [not_saved] and tab.bounding_boxes(css("button")) == buttons
  expect not buttons.any(button => button.overlaps(tab.bounding_box(role(:alert))))

  // A small phone has to be scrolled to its last row of keys.
  tab.scroll_by(css(".message"), 0.0, 160.0)
  notice = tab.bounding_box(role(:alert))
  expect notice.y >= 0.0 and notice.x >= 0.0 and notice.x + notice.width <= F64(width)
  expect not tab.bounding_boxes(css(".keys button")).any(key => key.overlaps(notice))

  tab.set_printing(true)
  expect alerts(tab) == []
}

type Event =
  | book_sight
  | digit
  | next
  | backspace
  | take_back
  | list_or_open
  | dismiss
  | reload
  | fill_or_free_storage
  | start_run_elsewhere
  | list_runs_elsewhere

fn click_if_offered(tab: BrowserTab, button: Str) {
  if tab.is_visible(button) and tab.is_enabled(button) { tab.click(button) }
}

fn contents(tab: BrowserTab) -> List<Text> { tab.texts(css("h1, .runs li, .wire b, .ledger tr")) }

// A tab that has just been opened shows what a reload would.
fn contents_after_reload() -> List<Text> {
  fresh = open_tab("/")
  found = contents(fresh)
  fresh.close()
  found
}

// The events come from a few seeds, since the usual 200 draws would take twenty minutes.
test "whatever happens, what's shown outlasts a reload, or else the page is warning" {
  set_time_limit(120s)  // A tab is opened after most events.
  var rng = random.new(each(0..12))
  (tab, other) = (start_run(), open_tab("/"))
  var is_full = true, runs_elsewhere = 0
  tab.set_storage_full(is_full)
  for _ in 0..30 {
    event = Event.all[rng.below(Event.all.size)]
    (before, was_warning) = (contents(tab), alerts(tab) != [])
    match event {
      :book_sight => {
        click_if_offered(tab, "Clear")
        key_in(tab, "1700 1500 1300;")
      }
      :digit => key_in(tab, "1")
      :next => click_if_offered(tab, "Next")
      :backspace => click_if_offered(tab, "Backspace")
      :take_back => click_if_offered(tab, "Take back")
      :list_or_open => if titles(tab) == [] { show_list(tab) } else { open_run(tab, "Mill Lane") }
      :dismiss => click_if_offered(tab, "Dismiss")
      :reload => tab.reload()
      :fill_or_free_storage => {
        is_full = not is_full
        tab.set_storage_full(is_full)
      }
      :start_run_elsewhere => if not is_full {
        start_weir(other)
        runs_elsewhere += 1
      }
      :list_runs_elsewhere => if not is_full { show_list(other) }
    }

    expect alerts(tab) != [] or contents(tab) == contents_after_reload()

    // Nor may another tab's change throw away what this one hasn't saved.
    if was_warning and event is :start_run_elsewhere | :list_runs_elsewhere {
      expect contents(tab) == before
    }
  }

  tab.reload()
  show_list(tab)
  expect titles(tab) == List.filled(runs_elsewhere, Text("Weir")) + ["Mill Lane"]
}
