// The page's only lasting state: the crew's runs, and which one is open. It's saved in the browser
// at every change, and other files change it only through the functions here.
import locale
import storage
import time
import ./rules/plan { Plan }
import ./rules/practice
import ./rules/run { Run }
import ./rules/saved_runs { SavedRuns }
import ./rules/sheet { Sheet }

fn read_saved(text: Str) -> SavedRuns? { SavedRuns.from_saved(text) }

// The slot's own notice can be dismissed, so the page draws one from `is_unsaved` in its place.
live saved =
  storage.slot("field-book", SavedRuns(), from_text: read_saved, area: :unsent, shows_notice: false)

// Whether a reload would lose something. The slot holds on to what it couldn't save, and tries all
// of that again at each change, unless another tab has saved meanwhile.
pub live is_unsaved = @saved.has_failed

// When an older page couldn't read what was saved, it moved the text here and started afresh.
var set_aside: List<Text> = if Storage.get(:unsent, "field-book.unread") is some(text) {
  [text]
} else {
  []
}

pub live sheets = @saved.value.sheets
pub live open_sheet: Sheet? = @sheets.first_where(sheet => sheet.id == @saved.value.open_id)
pub live damaged_runs: List<Text> = @saved.value.damaged_runs.map(run => run.text())
pub live unread_texts: List<Text> = @saved.value.unread_texts + @set_aside

pub fn today() -> time.Date {
  locale.local_date(Clock.now()) else panic("today has a date")
}

pub fn start(plan: Plan) { add(Run(plan, today())) }

pub fn start_practice() {
  add(practice.new_run("Practice run", today()), is_practice: true)
}

pub fn open_sample() {
  match @sheets.first_where(sheet => sheet.run == practice.finished_run(sheet.run.date)) {
    some(sheet) => open(copy sheet.id)
    none => add(practice.finished_run(today()))
  }
}

fn add(run: Run, is_practice: Bool = false) {
  @saved.change(runs => {
    runs.sheets.insert(0, Sheet { id: runs.next_id, run, is_practice })
    runs.open_id = runs.next_id
    runs.next_id += 1
  })
}

pub fn open(id: Int?) { @saved.change(runs => runs.open_id = id) }

pub fn delete(id: Int) {
  @saved.change(runs => runs.sheets.retain(sheet => sheet.id != id))
}

// Changes the sheet that's on the screen. The result is none if another tab has just deleted it.
pub fn change<R: Owned>(make_change: pure fn(edit Sheet) -> R) -> ignorable R? {
  id = copy @saved.value.open_id
  @saved.change(runs => {
    at = try runs.sheets.find_where(sheet => sheet.id == id)
    some(make_change(edit runs.sheets[at]))
  })
}
