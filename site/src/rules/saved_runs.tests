import ./helpers { is_well_formed, saved_sheet, saved_sheet_with_shots, spoil, stray_characters }

fn text_around(middle_run: Str) -> Text {
  sheets = "{saved_sheet(3, "Ford")},{middle_run},{saved_sheet(1, "Weir")}"
  "\{\"sheets\":[{sheets}],\"open_id\":3,\"next_id\":4\}"
}

fn titles_in(runs: SavedRuns) -> List<Text> { runs.sheets.map(sheet => sheet.run.plan.title) }
fn damaged(runs: SavedRuns) -> List<Text> { runs.damaged_runs.map(run => run.text()) }

// Reads a text, and checks what has to hold of any that's read: saving it loses nothing, and
// neither its runs nor the next one share an id.
fn read_back(text: Str) -> SavedRuns {
  runs = SavedRuns.from_saved(text)
  saved = json.encode(runs)
  expect json.encode(SavedRuns.from_saved(saved)) == saved
  expect Set.of(runs.sheets.map(sheet => sheet.id)).size == runs.sheets.size
  expect runs.sheets.all(sheet => sheet.id < runs.next_id)
  runs
}

test "with any one character spoiled, each run is read just as it's written, or else kept" {
  set_time_limit(120s)  // Every character is tried with each stray one.
  sound = each(saved_sheet(2, "Quay"), saved_sheet_with_shots(2))
  stray = stray_characters[each(0..stray_characters.size)]
  others = [saved_sheet(3, "Ford"), saved_sheet(1, "Weir")].map(it => json.decode<Sheet>(it).run)
  for at in 0..sound.size {
    spoiled = spoil(sound, at, stray)
    text = text_around(spoiled)
    runs = read_back(text)
    if not is_well_formed(text) {
      expect runs.sheets == [] and runs.unread_texts == [text]
      continue
    }

    expect [runs.sheets.first()?.run, runs.sheets.last()?.run] == others.map(run => some(run))
    expect runs.unread_texts == [] and runs.sheets.size + runs.damaged_runs.size == 3
    if runs.sheets.size == 3 {
      written = json.parse(spoiled).at("run").json().replace(":-0", ":0")  // They're one number.
      expect json.equals(json.encode(runs.sheets[1].run), written)
    } else {
      expect damaged(runs) == [spoiled]
    }
  }
}

test "a run that's damaged in any of these ways is kept, and isn't guessed at" {
  sound = saved_sheet(2, "Quay")
  setups = json.parse(sound).at("run").at("setups").json()
  open = sound.replace(json.parse(sound).at("run").at("stage").json(), `"backsight"`)
  spoiled = each(
    sound.replace(`"upper":1650`, `"lower":1650`),
    sound.replace(setups, "[]"),
    open.replace(setups, "null"),
    open.replace(`"setups":` + setups + ",", ""),
    open.replace(`"stage":"backsight",`, ""),
    "null",
    "[".repeat(500) + "]".repeat(500),
  )

  runs = read_back(text_around(spoiled))
  expect titles_in(runs) == ["Ford", "Weir"] and damaged(runs) == [spoiled] and runs.open_id == 3
}

test "damage around the runs costs none of them" {
  (sound, spoiled) = each(
    (`"sheets"`, `"shoots"`),
    (`"open_id":3`, `"open_id":"x"`),
    (`"open_id"`, `"next_id"`),
    (`"next_id":4`, `"next_id":2`),
    (`"next_id":4`, `"next_id":4.5`),
    (`"next_id"`, `"nest_id"`),
    (`"id":2`, `"id":3`),
    (`"id":2`, `"id":9223372036854775807`),
  )

  runs = read_back(text_around(saved_sheet(2, "Quay")).replace(sound, spoiled))
  expect titles_in(runs) == ["Ford", "Quay", "Weir"]
  expect damaged(runs) == [] and runs.unread_texts == []
}

test "a text with no list of runs is kept whole" {
  text: Text = each("", "[", "[]", "null", "7", `{"sheets":7}`, `{"sheets":{"id":1}}`)
  runs = read_back(text)
  expect runs.sheets == [] and damaged(runs) == [] and runs.unread_texts == [text]
}

test "what was kept outlasts more damage, and a run that's mended comes back" {
  var runs = SavedRuns.from_saved(text_around(saved_sheet(2, "Quay").replace("1650", "1234")))
  runs.unread_texts.push("[")
  runs = read_back(json.encode(runs).replace(`"Ford"`, "7"))
  expect titles_in(runs) == ["Weir"] and runs.damaged_runs.size == 2 and runs.unread_texts == ["["]
  expect titles_in(read_back(json.encode(runs).replace("1234", "1650"))) == ["Weir", "Quay"]
}

test "a sound text is read as it was saved" (sheets: List<Sheet>) {
  var runs = SavedRuns { sheets, open_id: 1, next_id: sheets.size + 1 }
  for at, edit sheet in runs.sheets { sheet.id = sheets.size - at }
  text = json.encode(runs)
  for written in [text, json.pretty(text)] {
    expect json.encode(SavedRuns.from_saved(written)) == text
  }
}
