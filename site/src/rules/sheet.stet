// A run together with what's on its keypad. They're saved as one, so a sight that's half keyed, or
// that was taken back, outlasts a reload.
import json { Json }
import ./entry { Entry }
import ./run { Run }

pub data Sheet { key id: Int, run: Run, entry: Entry = Entry(), is_practice: Bool = false }
pub Sheet is Json

// The big key. It finishes a short reading, or else books the sight if there's nothing wrong with
// it.
pub fn Sheet.enter(edit self) {
  claim @run == old @run
    or ((old @entry).sight() is some(sight) and (old @run).concerns(sight).is_empty())

  if @entry.sight() is some(sight) and @run.concerns(sight).is_empty() {
    @book_anyway()
  } else {
    @entry.press(:next)
  }
}

// The ground doesn't always allow a perfect sight, so the crew has the last word.
pub fn Sheet.book_anyway(edit self) {
  @run.book(@entry.sight() else return)
  @entry = Entry()
}

// The keypad has to be empty, so that a second press can't lose the sight that the first took back.
pub fn Sheet.can_take_back(self) -> Bool { @entry.is_empty() and @run.sight_count() > 0 }

// Moves the last sight from the book back to the keypad.
pub fn Sheet.take_back(edit self) {
  if @can_take_back() { @entry = Entry.of(@run.take_back() else return) }
}
