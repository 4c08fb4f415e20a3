// What has been keyed for one sight or one side shot. A reading always has three decimals, so the
// point can be left out: 1432 is 1.432. The entry moves on to the next wire as soon as a reading is
// complete.
import json { Json }
import ./shot { Shot }
import ./sight { Reading, Sight }

const decimals = 3

pub table Wire | label: Str {
  upper        | "Upper"
  middle       | "Middle"
  lower        | "Lower"
}

pub type Digit = Int where 0 <= it <= 9

// `next` fills up a short reading with zeros. After `select`, typing replaces that wire's reading.
pub type Key = digit(Digit) | point | backspace | next | select(Wire)

pub type Entry {
  typed: [Text; 3] = ["", "", ""],
  pub readonly wire: Wire = :upper,
  pub readonly is_replacing: Bool = false,

  // Whether keying went on past the end of a middle that was being keyed alone. What's left of that
  // isn't what was called, so it doesn't count as a reading.
  pub readonly is_overrun: Bool = false,
} where typed.all(text => split(text).1.size <= decimals)

pub Entry is Json

pub fn Entry.new() -> Entry { Entry {} }

// The upper wire is picked, so that a sight that's keyed next replaces this one.
pub fn Entry.of(sight: Sight) -> Entry {
  claim result.sight() == sight

  Entry {
    typed: [keys_for(sight.upper), keys_for(sight.middle), keys_for(sight.lower)],
    wire: :upper,
    is_replacing: true,
  }
}

// A shot's wires go back as they were seen, and any that weren't read stay empty.
pub fn Entry.of_shot(shot: Shot) -> Entry {
  claim result.shot(shot.outer is none, shot.is_inverted) == shot

  var typed: [Text; 3] = ["", keys_for(shot.middle), ""]
  if shot.outer is some(outer) {
    (typed[0], typed[2]) = (keys_for(outer.upper), keys_for(outer.lower))
  }

  Entry { typed, wire: :upper, is_replacing: true }
}

spec fn digit_at(reading: Int, place: Int) -> u8 {
  require reading >= 0 and place > 0

  u8('0' + reading / place % 10)
}

// A reading as it's keyed, which needs its point only from 10 up.
spec fn spelled(reading: Reading) -> [u8] {
  if reading < 10_000 {
    [digit_at(reading, 1000), digit_at(reading, 100), digit_at(reading, 10), digit_at(reading, 1)]
  } else {
    [
      digit_at(reading, 10_000),
      digit_at(reading, 1000),
      '.',
      digit_at(reading, 100),
      digit_at(reading, 10),
      digit_at(reading, 1),
    ]
  }
}

fn keys_for(reading: Reading) -> Text {
  claim result == spelled(reading)

  if reading < 10_000 { return reading.zero_pad(decimals + 1) }
  "{reading / 1000}.{(reading % 1000).zero_pad(decimals)}"
}

// The digits before and after the point, which follows the first digit unless it was typed.
fn split(typed: Str) -> (Str, Str) {
  if typed.cut('.') is (whole, some(fraction)) { return (whole, fraction) }
  at = typed.first_bytes(1).size
  (typed[..at], typed[at..])
}

fn is_complete(typed: Str) -> Bool { split(typed).1.size == decimals }

pub fn Entry.is_empty(self) -> Bool {
  // Take back writes over an empty keypad, so even one digit has to count.
  claim result == every wire: Wire { @typed[Int(wire)].size == 0 }

  @typed.all(typed => typed.is_empty())
}

// A wire's digits so far, with a dash for each one that's still to come.
pub fn Entry.shown(self, wire: Wire) -> Text {
  (whole, fraction) = split(@typed[Int(wire)])
  "{if whole.is_empty() { "–" } else { whole }}.{fraction}{"–".repeat(decimals - fraction.size)}"
}

pub fn Entry.reading(self, wire: Wire) -> Reading? {
  // Other ways to key a reading, such as 1.742 with its point, are only tested.
  claim every reading: Reading {
    if @typed[Int(wire)] == spelled(reading) and not (wire == :middle and @is_overrun) {
      result == reading
    }
  }

  claim if wire == :middle and @is_overrun { result is none }

  typed = @typed[Int(wire)]
  if not is_complete(typed) or (wire == :middle and @is_overrun) { return none }
  Reading.of(try typed.replace(".", "").parse_digits(10))
}

pub fn Entry.readings(self) -> (Reading, Reading, Reading)? {
  (try @reading(:upper), try @reading(:middle), try @reading(:lower))
}

// It's none until all three wires are complete and in order.
pub fn Entry.sight(self) -> Sight? {
  claim never panics
  claim every sight: Sight {
    (result == sight)
      == (@reading(:upper) == sight.upper
        and @reading(:middle) == sight.middle
        and @reading(:lower) == sight.lower)
  }

  (upper, middle, lower) = try @readings()
  Sight.from_wires(upper, middle, lower)
}

// It's none until the wires that the shot needs are complete and in order.
pub fn Entry.shot(self, is_middle_only: Bool, is_inverted: Bool) -> Shot? {
  claim every shot: Shot {
    (result == shot)
      == (shot.is_inverted == is_inverted
        and @reading(:middle) == shot.middle
        and match shot.outer {
          some(outer) => not is_middle_only
            and @reading(:upper) == outer.upper
            and @reading(:lower) == outer.lower
          none => is_middle_only
        })
  }

  if is_middle_only {
    return Shot { middle: try @reading(:middle), outer: none, is_inverted }
  }

  (upper, middle, lower) = try @readings()
  Shot.from_wires(upper, middle, lower, is_inverted)
}

// Presses a key as if there were no wire but the middle.
pub fn Entry.press_middle(edit self, key: Key) {
  claim @typed[0] == old @typed[0] and @typed[2] == old @typed[2]
  claim if not old @is_overrun
      and (key is :select(_) or (key is :next and is_complete(old @typed[1]))) {
    @typed == old @typed
  }

  // Keying past the end of a reading that wasn't picked overruns it. Then Backspace or a pick
  // empties it, and no other key does anything.
  claim if not old @is_overrun {
    @is_overrun
      == (key is :digit(_) | :point and not old @is_replacing and is_complete(old @typed[1]))
  } else if key is :backspace | :select(_) {
    not @is_overrun and @typed[1] == ""
  } else {
    identical(self, old self)
  }

  // No digit is dropped. If there's a reading after one, then that digit is what finished it.
  claim if key is :digit(digit) and @reading(:middle) is not none {
    @typed[1] == "{old @typed[1]}{digit}"
  }

  if @is_overrun {
    if key is :backspace | :select(_) { @clear_overrun() }
  } else if key is :digit(_) | :point and not @is_replacing and is_complete(@typed[1]) {
    @is_overrun = true
  } else {
    // `press` may move on to another wire, or step back into one and erase there. So it works on a
    // copy, and the outer wires and the one that's picked stay as they are for when they're back
    // on.
    var alone = Entry { ..self, wire: :middle }
    alone.press(key)
    @typed[1] = alone.typed[1]
    @is_replacing = alone.is_replacing
  }
}

// Empties the middle if it was overrun.
pub fn Entry.clear_overrun(edit self) {
  if not @is_overrun { return }
  @typed[1] = ""
  @is_overrun = false
}

pub fn Entry.press(edit self, key: Key) {
  spec runs_on =
    key is :digit(_) | :point and not old @is_replacing and is_complete(old @typed[Int(@wire)])

  // No key changes a wire other than the one that's being keyed, or that Backspace steps back to.
  // Typing past the end of a finished reading can change only the wire below it.
  claim every wire: Wire {
    keyed = if key is :backspace {
      Int(@wire)
    } else {
      Int(old @wire) + if runs_on { 1 } else { 0 }
    }

    Int(wire) == keyed or @typed[Int(wire)] == old @typed[Int(wire)]
  }

  // Next never changes a finished reading, and picking a wire changes none.
  claim if key is :select(_) or (key is :next and is_complete(old @typed[Int(@wire)])) {
    @typed == old @typed
  }

  if key is :digit(_) | :point { @run_on() }
  match key {
    :digit(digit) => @add_digit(digit)
    :point => @add_point()
    :backspace => @erase()
    :next => @fill_with_zeros()
    :select(wire) => @wire = wire
  }

  @is_replacing = key is :select(_)
}

// A reading that has been keyed again stays picked, so that Backspace can still mend it. Typing on
// from there replaces the wire below.
fn Entry.run_on(edit self) {
  if @is_replacing or not is_complete(@typed[Int(@wire)]) { return }
  @wire = Wire.all.get(Int(@wire) + 1) else return
  @is_replacing = true
}

fn Entry.add_digit(edit self, digit: Digit) {
  edit typed = @typed[Int(@wire)]
  if @is_replacing { typed.clear() }
  if is_complete(typed) { return }
  typed.add("{digit}")
  if is_complete(typed) { @move_on() }
}

fn Entry.add_point(edit self) {
  edit typed = @typed[Int(@wire)]
  if @is_replacing or typed.is_empty() { typed = "0" }
  if typed.size <= 2 and not typed.has('.') { typed.add(".") }
}

fn Entry.erase(edit self) {
  if @typed[Int(@wire)].is_empty() { @wire = Wire.all.get(Int(@wire) - 1) else return }
  edit typed = @typed[Int(@wire)]
  typed.truncate(max(typed.size - 1, 0))
}

fn Entry.fill_with_zeros(edit self) {
  edit typed = @typed[Int(@wire)]
  if typed.is_empty() { return }
  while not is_complete(typed) { typed.add("0") }
  @move_on()
}

fn Entry.move_on(edit self) {
  @wire = Wire.all.first_where(wire => @reading(wire) is none) else return
}
