// A run together with what's on its keypad. They're saved as one, so a sight that's half keyed, or
// that was taken back, outlasts a reload.
import json { Json }
import ./checks { Concern, fits_shot }
import ./entry { Entry, Key }
import ./run { Run, adds_shot, adds_sight, has_shot_to_take, has_sight_to_take }
import ./shot { BookedShot, Shot }
import ./sight { Sight }

// What the crew has chosen for this setup's next shot. It counts only while `is_side_shot` is on.
pub data Choices {
  is_side_shot: Bool = false,
  is_middle_only: Bool = false,
  is_inverted: Bool = false,
  name: Text = "",
}

pub data Sheet {
  key id: Int,
  run: Run,
  entry: Entry = Entry(),
  is_practice: Bool = false,
  choices: Choices = Choices {},
}

pub Sheet is Json

// Readings that are complete and in order, and so can be booked.
pub type Keyed = sight(Sight) | shot(Shot)

// How things stand with what's on the keypad. Book takes what's sound, and Book anyway also takes
// what's held.
pub type Judgment =
  | unfinished
  | too_many_digits
  | out_of_order
  | held(keyed: Keyed, concerns: List<Concern>)
  | sound(Keyed)

pub fn Sheet.is_side_shot(self) -> Bool { @choices.is_side_shot and @run.stage is :foresight(_) }
pub fn Sheet.is_middle_only(self) -> Bool { @is_side_shot() and @choices.is_middle_only }
pub fn Sheet.is_inverted(self) -> Bool { @is_side_shot() and @choices.is_inverted }

// The side shot that's on the keypad.
pub fn Sheet.shot(self) -> Shot? {
  if @is_side_shot() { @entry.shot(@choices.is_middle_only, @choices.is_inverted) } else { none }
}

fn Sheet.keyed(self) -> Keyed? {
  if @is_side_shot() { :shot(try @shot()) } else { :sight(try @entry.sight()) }
}

// The claims use this, so that a slip in one of the methods above isn't in them too.
spec fn is_for_shot(sheet: Sheet) -> Bool {
  sheet.choices.is_side_shot and sheet.run.stage is :foresight(_)
}

spec fn has_keyed(sheet: Sheet) -> Bool {
  if is_for_shot(sheet) {
    sheet.entry.shot(sheet.choices.is_middle_only, sheet.choices.is_inverted) is not none
  } else {
    sheet.entry.sight() is not none
  }
}

// Whether what's on the keypad deserves this concern.
spec fn fits_keypad(concern: Concern, sheet: Sheet) -> Bool {
  if is_for_shot(sheet) {
    sheet.entry.shot(sheet.choices.is_middle_only, sheet.choices.is_inverted) is some(shot)
      and fits_shot(concern, shot, sheet.run.plan.limits)
  } else {
    sheet.entry.sight() is some(sight) and sheet.run.concerns(sight).has(concern)
  }
}

// Whether what's on the keypad can be booked, and draws no warning.
spec fn is_sound(sheet: Sheet) -> Bool {
  has_keyed(sheet) and every concern: Concern { not fits_keypad(concern, sheet) }
}

// The screen's message, the big key's label and what that key does all go by this.
pub fn Sheet.judge(self) -> Judgment {
  claim (result is :too_many_digits) == @entry.is_overrun
  claim (result is :sound(_)) == is_sound(self)
  claim (result is :held(_, _)) == (has_keyed(self) and not is_sound(self))
  claim if result is :held(_, concerns) {
    every concern: Concern { concerns.has(concern) == fits_keypad(concern, self) }
  }

  if @entry.is_overrun { return :too_many_digits }
  keyed = @keyed() else return if @entry.readings() is none { :unfinished } else { :out_of_order }
  concerns = match keyed {
    :sight(sight) => @run.concerns(sight)
    :shot(shot) => checks.of_shot(shot, @run.plan.limits)
  }

  if concerns.is_empty() { :sound(keyed) } else { :held(keyed, concerns) }
}

pub fn Sheet.press(edit self, key: Key) {
  claim identical(self, Sheet { ..old self, entry: @entry })

  // Keying on from a Middle only shot that could be booked always stops it from being booked.
  claim if is_for_shot(self) and @choices.is_middle_only and key is :digit(_) | :point {
    old @entry.is_replacing or old @entry.reading(:middle) is none or @entry.is_overrun
  }

  if @is_middle_only() { @entry.press_middle(key) } else { @entry.press(key) }
}

// Changing the choices keeps what's keyed, except that an overrun middle goes with Middle only.
pub fn Sheet.choose(edit self, make_choice: pure fn(edit Choices)) {
  claim identical(self, Sheet { ..old self, entry: @entry, choices: @choices })
  claim if old @entry.is_overrun and not (is_for_shot(self) and @choices.is_middle_only) {
    not @entry.is_overrun and @entry.reading(:middle) is none
  } else {
    identical(@entry, old @entry)
  }

  make_choice(edit @choices)
  if not @is_middle_only() { @entry.clear_overrun() }
}

// What's on the keypad has moved to the end of the book, as a shot with its choices and its name or
// else as a sight. `adds_shot` and `adds_sight` say that the rest of the run is the same.
spec fn has_booked(before: Sheet, after: Sheet) -> Bool {
  choices = before.choices
  is_in_book = if is_for_shot(before) {
    before.entry.shot(choices.is_middle_only, choices.is_inverted) is some(shot)
      and adds_shot(before.run, shot, choices.name, after.run)
  } else {
    before.entry.sight() is some(sight) and adds_sight(before.run, sight, after.run)
  }

  is_in_book
    and after.entry.is_empty()
    and (after.id, after.is_practice) == (before.id, before.is_practice)
}

// Side shot and Middle only outlast a shot, and no choice outlasts a sight.
spec fn has_next_choices(before: Sheet, after: Sheet) -> Bool {
  after.choices.is_side_shot == is_for_shot(before)
    and after.choices.is_middle_only == (is_for_shot(before) and before.choices.is_middle_only)
    and not after.choices.is_inverted
    and after.choices.name == ""
}

// The big key. It finishes a short reading, or else books the sight or the shot if there's nothing
// wrong with it.
pub fn Sheet.enter(edit self) {
  claim if is_sound(old self) and old @run.stage is not :closed(_) {
    has_booked(old self, self) and has_next_choices(old self, self)
  } else {
    identical(self, Sheet { ..old self, entry: @entry })
      and ((old @entry).sight() is none or @entry.sight() == (old @entry).sight())
      and ((old self).shot() is none or @shot() == (old self).shot())
  }

  if @judge() is :sound(_) { @book() } else { @press(:next) }
}

// Books what's on the keypad, whether or not it's held. `enter` calls this only for what's sound.
// Book anyway calls it directly, since the ground doesn't always allow a perfect sight.
pub fn Sheet.book(edit self) {
  claim if old @entry.is_overrun { identical(self, old self) }

  // A sight or a shot never leaves the keypad without reaching the book.
  claim if has_keyed(old self) and old @run.stage is not :closed(_) {
    has_booked(old self, self) and has_next_choices(old self, self)
  } else {
    identical(self, old self)
  }

  if @run.is_closed() { return }  // Another tab may have just closed it.
  keyed = @keyed() else return
  match keyed {
    :sight(sight) => {
      @run.book_sight(sight)
      @choices = Choices {}
    }
    :shot(shot) => {
      @run.book_shot(shot, @choices.name)
      @choices = Choices { ..@choices, is_inverted: false, name: "" }
    }
  }

  @entry = Entry()
}

// The keypad has to be empty, so that a second press can't lose the sight that the first took back.
pub fn Sheet.can_take_back(self) -> Bool { @entry.is_empty() and @run.sight_count() > 0 }

// Moves the last sight or shot from the book back to the keypad.
pub fn Sheet.take_back(edit self) {
  // It's booking in reverse, so the keypad reads just what the book did.
  claim if (old @entry).is_empty() and (has_sight_to_take(old @run) or has_shot_to_take(old @run)) {
    has_booked(self, old self)
  } else {
    identical(self, old self)
  }

  if not @can_take_back() { return }
  if @run.take_back_shot() is some(BookedShot { shot, name, .. }) {
    @entry = Entry.of_shot(shot)
    @choices = Choices {
      is_side_shot: true,
      is_middle_only: shot.outer is none,
      is_inverted: shot.is_inverted,
      name,
    }
  } else {
    @entry = Entry.of(@run.take_back_sight() else return)
    @choices = Choices {}
  }
}
