// The field book, which is saved in the browser at every change. This is the page's only lasting
// state, and other files change it only through the functions here.
import json { Json }
import locale
import storage
import ./rules/plan { Plan }
import ./rules/run { Run }
import ./rules/sheet { Sheet }

data Book { sheets: List<Sheet> = [], open_id: Int? = none, next_id: Int = 1 }
Book is Json

live saved = storage.slot("field-book", Book {}, area: :unsent)

pub live sheets = @saved.value.sheets
pub live open_sheet: Sheet? = @sheets.first_where(sheet => sheet.id == @saved.value.open_id)
pub live is_unreadable = @saved.is_unreadable

pub fn start(plan: Plan) {
  run = Run(plan, locale.local_date(Clock.now()) else panic("today has a date"))
  @saved.change(book => {
    book.sheets.insert(0, Sheet { id: book.next_id, run })
    book.open_id = book.next_id
    book.next_id += 1
  })
}

pub fn open(id: Int?) { @saved.change(book => book.open_id = id) }

pub fn delete(id: Int) {
  @saved.change(book => book.sheets.retain(sheet => sheet.id != id))
}

// Changes the sheet that's on the screen.
pub fn change(make_change: pure fn(edit Sheet)) {
  id = copy @saved.value.open_id
  @saved.change(book => {
    for edit sheet in book.sheets {
      if sheet.id == id { make_change(edit sheet) }
    }
  })
}
