// A run together with what's on its keypad. They're saved as one, so a sight that's half keyed, or
// that was taken back, outlasts a reload.
import json { Json }
import ./entry { Entry }
import ./run { Run, adds_sight, has_sight_to_take }

pub data Sheet { key id: Int, run: Run, entry: Entry = Entry(), is_practice: Bool = false }
pub Sheet is Json

// The sight on the keypad has moved to the end of the book, and nothing else has changed.
spec fn has_booked(before: Sheet, after: Sheet) -> Bool {
  sight = before.entry.sight() else return false
  adds_sight(before.run, sight, after.run)
    and after.entry.is_empty()
    and (after.id, after.is_practice) == (before.id, before.is_practice)
}

// The big key. It finishes a short reading, or else books the sight if there's nothing wrong with
// it.
pub fn Sheet.enter(edit self) {
  spec is_sound = (old @entry).sight() is some(sight) and (old @run).concerns(sight).is_empty()
  claim if is_sound and old @run.stage is not :closed(_) {
    has_booked(old self, self)
  } else {
    identical(self, Sheet { ..old self, entry: @entry })
      and ((old @entry).sight() is none or @entry.sight() == (old @entry).sight())
  }

  if @entry.sight() is some(sight) and @run.concerns(sight).is_empty() {
    @book_anyway()
  } else {
    @entry.press(:next)
  }
}

// The ground doesn't always allow a perfect sight, so the crew has the last word.
pub fn Sheet.book_anyway(edit self) {
  // A sight never leaves the keypad without reaching the book.
  claim if (old @entry).sight() is not none and old @run.stage is not :closed(_) {
    has_booked(old self, self)
  } else {
    identical(self, old self)
  }

  if @run.is_closed() { return }  // Another tab may have just closed it.
  @run.book(@entry.sight() else return)
  @entry = Entry()
}

// The keypad has to be empty, so that a second press can't lose the sight that the first took back.
pub fn Sheet.can_take_back(self) -> Bool { @entry.is_empty() and @run.sight_count() > 0 }

// Moves the last sight from the book back to the keypad.
pub fn Sheet.take_back(edit self) {
  // It's booking in reverse, so the keypad reads just what the book did.
  claim if (old @entry).is_empty() and has_sight_to_take(old @run) {
    has_booked(self, old self)
  } else {
    identical(self, old self)
  }

  if @can_take_back() { @entry = Entry.of(@run.take_back() else return) }
}
