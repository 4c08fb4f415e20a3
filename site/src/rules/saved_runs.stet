// All that the page saves, and how it's read back when some of it is damaged.
import json { Json, RawJson }
import ./sheet { Sheet }

// What couldn't be read is saved again with the rest, and no other file can change it.
pub type SavedRuns {
  pub sheets: List<Sheet> = [],
  pub open_id: Int? = none,
  pub next_id: Int = 1,
  pub readonly damaged_runs: List<RawJson> = [],
  pub readonly unread_texts: List<Text> = [],  // Saved texts in which no runs could be made out.
}

pub SavedRuns is Json { is_saved = true }

pub fn SavedRuns.new() -> SavedRuns { SavedRuns {} }

// Reads every run that can be read, and keeps the rest as it was.
pub fn SavedRuns.from_saved(text: Str) -> SavedRuns {
  var runs = read_whole(text) else (take_apart(text) catch _ { SavedRuns { unread_texts: [text] } })

  // A run that was set aside before may since have been mended, or be from a later page.
  for saved in replace(edit runs.damaged_runs, []) {
    match read_sheet(saved) {
      some(sheet) => runs.sheets.push(sheet)
      none => runs.damaged_runs.push(saved)
    }
  }

  runs.mend_ids()
  runs
}

// Reads a text that's just as this page would have written it.
fn read_whole(text: Str) -> SavedRuns? {
  runs = try json.try_decode<SavedRuns>(text)
  if json.encode(runs) == text { runs } else { none }
}

// Sets every run aside, to be read by itself. Fails unless the text is a JSON object.
fn take_apart(text: Str) -> SavedRuns {
  // A repeated name may be the damage to one run, so it mustn't stop the others from being read.
  saved = json.parse_with(text, json.Options { allow_duplicates: true, keep_deeper_raw: true })
  var runs = SavedRuns()
  for member in saved.root().entries() {
    match (member.name, member.value.value()) {
      ("open_id", _) => runs.open_id = member.value.as_int()
      ("next_id", _) => runs.next_id = member.value.as_int() else 1
      ("unread_texts", :list(texts)) =>
        runs.unread_texts.append(texts.map(it => it.as_text() else it.json()))

      // Any other list holds runs, even if its name is spoiled.
      (_, :list(listed)) => runs.damaged_runs.append(listed.map(run => run.raw()))
      ("sheets" | "damaged_runs" | "unread_texts", _) => runs.unread_texts.push(text)
      else => {}
    }
  }

  runs
}

fn read_sheet(saved: RawJson) -> Sheet? {
  sheet = json.parse(saved.text()) catch _ { return none }

  // Every page has saved these two, and a default in their place would be a guess.
  if ["setups", "stage"].any(name => not sheet.at("run").at(name).has_value()) { return none }

  // A name that isn't known may be a spoiled one, whose figures the next save would erase.
  sheet.root().decode_strict<Sheet>() catch _ { none }
}

// If a spoiled id let two runs share one, keying or deleting either would reach both.
fn SavedRuns.mend_ids(edit self) {
  ids = Set.of(@sheets.map(sheet => sheet.id))
  if ids.size == @sheets.size and @sheets.all(sheet => sheet.id < @next_id) { return }

  for at, edit sheet in @sheets { sheet.id = at + 1 }
  @next_id = @sheets.size + 1
  @open_id = none
}
