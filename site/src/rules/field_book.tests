import ./helpers { is_well_formed, saved_sheet, saved_sheet_with_shots, spoil, stray_characters }

fn book_text(middle_run: Str) -> Text {
  runs = "{saved_sheet(3, "Ford")},{middle_run},{saved_sheet(1, "Weir")}"
  "\{\"sheets\":[{runs}],\"open_id\":3,\"next_id\":4\}"
}

fn titles_in(book: Book) -> List<Text> { book.sheets.map(sheet => sheet.run.plan.title) }
fn damaged(book: Book) -> List<Text> { book.damaged_runs.map(run => run.text()) }

// Reads a text, and checks what has to hold of any book: saving it loses nothing, and neither its
// runs nor the next one share an id.
fn read_back(text: Str) -> Book {
  book = Book.from_saved(text)
  saved = json.encode(book)
  expect json.encode(Book.from_saved(saved)) == saved
  expect Set.of(book.sheets.map(sheet => sheet.id)).size == book.sheets.size
  expect book.sheets.all(sheet => sheet.id < book.next_id)
  book
}

test "with any one character spoiled, each run is read just as it's written, or else kept" {
  set_time_limit(120s)  // Every character is tried with each stray one.
  sound = each(saved_sheet(2, "Quay"), saved_sheet_with_shots(2))
  stray = stray_characters[each(0..stray_characters.size)]
  runs = [saved_sheet(3, "Ford"), saved_sheet(1, "Weir")].map(it => json.decode<Sheet>(it).run)
  for at in 0..sound.size {
    spoiled = spoil(sound, at, stray)
    text = book_text(spoiled)
    book = read_back(text)
    if not is_well_formed(text) {
      expect book.sheets == [] and book.unread_texts == [text]
      continue
    }

    expect [book.sheets.first()?.run, book.sheets.last()?.run] == runs.map(run => some(run))
    expect book.unread_texts == [] and book.sheets.size + book.damaged_runs.size == 3
    if book.sheets.size == 3 {
      written = json.parse(spoiled).at("run").json().replace(":-0", ":0")  // They're one number.
      expect json.equals(json.encode(book.sheets[1].run), written)
    } else {
      expect damaged(book) == [spoiled]
    }
  }
}

test "a run that's damaged in any of these ways is kept, and isn't guessed at" {
  sound = saved_sheet(2, "Quay")
  setups = json.parse(sound).at("run").at("setups").json()
  open = sound.replace(json.parse(sound).at("run").at("stage").json(), `"backsight"`)
  spoiled = each(
    sound.replace(`"upper":1650`, `"lower":1650`),
    sound.replace(setups, "[]"),
    open.replace(setups, "null"),
    open.replace(`"setups":` + setups + ",", ""),
    open.replace(`"stage":"backsight",`, ""),
    "null",
    "[".repeat(500) + "]".repeat(500),
  )

  book = read_back(book_text(spoiled))
  expect titles_in(book) == ["Ford", "Weir"] and damaged(book) == [spoiled] and book.open_id == 3
}

test "damage around the runs costs none of them" {
  (sound, spoiled) = each(
    (`"sheets"`, `"shoots"`),
    (`"open_id":3`, `"open_id":"x"`),
    (`"open_id"`, `"next_id"`),
    (`"next_id":4`, `"next_id":2`),
    (`"next_id":4`, `"next_id":4.5`),
    (`"next_id"`, `"nest_id"`),
    (`"id":2`, `"id":3`),
    (`"id":2`, `"id":9223372036854775807`),
  )

  book = read_back(book_text(saved_sheet(2, "Quay")).replace(sound, spoiled))
  expect titles_in(book) == ["Ford", "Quay", "Weir"]
  expect damaged(book) == [] and book.unread_texts == []
}

test "a text with no list of runs is kept whole" {
  text: Text = each("", "[", "[]", "null", "7", `{"sheets":7}`, `{"sheets":{"id":1}}`)
  book = read_back(text)
  expect book.sheets == [] and damaged(book) == [] and book.unread_texts == [text]
}

test "what was kept outlasts more damage, and a run that's mended comes back" {
  var book = Book.from_saved(book_text(saved_sheet(2, "Quay").replace("1650", "1234")))
  book.unread_texts.push("[")
  book = read_back(json.encode(book).replace(`"Ford"`, "7"))
  expect titles_in(book) == ["Weir"] and book.damaged_runs.size == 2 and book.unread_texts == ["["]
  expect titles_in(read_back(json.encode(book).replace("1234", "1650"))) == ["Weir", "Quay"]
}

test "a sound book is read as it was saved" (sheets: List<Sheet>) {
  var book = Book { sheets, open_id: 1, next_id: sheets.size + 1 }
  for at, edit sheet in book.sheets { sheet.id = sheets.size - at }
  text = json.encode(book)
  for written in [text, json.pretty(text)] { expect json.encode(Book.from_saved(written)) == text }
}
