// Besides the digits and the point, < is Backspace, > is Next, and U, M and L pick a wire.
fn press_all(edit entry: Entry, keys: Str) {
  for key in keys.bytes {
    entry.press(match key {
      '.' => :point
      '<' => :backspace
      '>' => :next
      'U' => :select(:upper)
      'M' => :select(:middle)
      'L' => :select(:lower)
      else => :digit(key - '0')
    })
  }
}

fn keyed(keys: Str) -> Text {
  var entry = Entry()
  press_all(edit entry, keys)
  Wire.all.map(wire => entry.shown(wire)).join(" ")
}

test "twelve digits are a sight, with or without points and Next" {
  keys = each("174215231304", "1.7421.5231.304", "1742>1523>1304>", "174215231304999")
  expect keyed(keys) == "1.742 1.523 1.304"
}

test "a point makes room for two whole digits, or none" {
  expect keyed("12.345.98714") == "12.345 0.987 1.4––"
  expect keyed("1..4.3.2") == "1.432 –.––– –.–––"
  expect keyed("143.2") == "1.432 –.––– –.–––"
}

test "only Next fills a short reading with zeros" {
  expect keyed("2>18>1.6>") == "2.000 1.800 1.600"
  expect keyed("17M1523") == "1.7–– 1.523 –.–––"
}

test "Backspace reaches back into the wire before" {
  expect keyed("1742<3") == "1.743 –.––– –.–––"
  expect keyed("17421<<<<<<<") == "–.––– –.––– –.–––"
}

test "picking a wire lets it be keyed again, and leaves the others" {
  expect keyed("174215321304M") == "1.742 1.532 1.304"
  expect keyed("174215321304M1523") == "1.742 1.523 1.304"
  expect keyed("174215321304L.9>") == "1.742 1.532 0.900"
  expect keyed("174215321304M1524<3") == "1.742 1.523 1.304"
}

test "whatever is pressed, a reading is just what's shown" (keys: List<Key>, wire: Wire) {
  var entry = Entry()
  for key in keys { entry.press(key) }
  expect entry.reading(wire) == entry.shown(wire).replace(".", "").to_int()
}

// The ways that a recorder might key 0.950: 0950, 0.950, .950 and .95 with Next.
type Habit = no_point | in_full | no_leading_zero | no_trailing_zeros

fn keys_by(habit: Habit, reading: Reading) -> Text {
  full = "{reading / 1000}.{(reading % 1000).zero_pad(3)}"
  match habit {
    :no_point if reading < 10_000 => full.replace(".", "")
    :no_point | :in_full => full
    :no_leading_zero => full.strip_prefix("0") else full
    :no_trailing_zeros =>
      "{full[..full.size - [10, 100, 1000].count(place => reading % place == 0)]}>"
  }
}

test "a sight is read as it was called, however it's keyed" (sight: Sight, habits: [Habit; 3]) {
  var entry = Entry()
  for i, reading in [sight.upper, sight.middle, sight.lower] {
    press_all(edit entry, keys_by(habits[i], reading))
  }

  expect entry.sight() == sight
}

test "a wire that's keyed again keeps nothing of what was there" (
  before: List<Key>,
  wire: Wire,
  reading: Reading,
  habit: Habit,
) {
  var entry = Entry()
  for key in before { entry.press(key) }
  entry.press(:select(wire))
  press_all(edit entry, keys_by(habit, reading))
  expect entry.reading(wire) == reading
}

// With no wire picked, this is how the keypad stands after Take back.
test "keying over a sight replaces every wire that's called again, and no other" (
  before: Sight,
  picked: Wire?,
  called: [Reading; 3],
  habits: [Habit; 3],
) {
  var entry = Entry.of(before), expected = [before.upper, before.middle, before.lower]
  if picked is some(wire) { entry.press(:select(wire)) }
  for i in Int(picked else :upper)..3 {
    press_all(edit entry, keys_by(habits[i], called[i]))
    expected[i] = called[i]
    expect entry.readings() == (expected[0], expected[1], expected[2])
  }
}

test "a sight comes back to the keypad unchanged" (sight: Sight) {
  expect Entry.of(sight).sight() == sight
}

test "a saved keypad that was damaged is refused, without a panic" {
  saved = json.encode(Entry.of(Sight { upper: 1742, middle: 1523, lower: 1304 }))
  expect json.try_decode<Entry>(saved) is not none
  expect json.try_decode<Entry>(saved.replace("1742", "é742")) is none
}
