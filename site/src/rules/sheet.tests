import ./helpers { middle_only, run_of, setup_of, sight_at, three_wires }

test "a sight stays on the keypad if the run was closed before it could be booked" {
  var sheet = Sheet {
    id: 1,
    run: run_of([setup_of(1500, 1498, 300)]),
    entry: Entry.of(sight_at(1500, 300)),
  }

  sheet.run.close(:at_start)
  if each(true, false) { sheet.enter() } else { sheet.book() }
  expect sheet.entry.sight() == sight_at(1500, 300) and sheet.run.sight_count() == 2
}

fn after_backsight(choices: Choices) -> Sheet {
  var sheet = Sheet { id: 1, run: run_of([]), choices }
  sheet.run.book_sight(sight_at(1500, 300))
  sheet
}

fn key_digits(edit sheet: Sheet, digits: Str) {
  for digit in digits.bytes { sheet.press(:digit(digit - '0')) }
}

test "the keypad is judged by the wires that its choices call for" {
  (sight, shot) = (Choices {}, Choices { is_side_shot: true })
  (inverted, middle) =
    (Choices { ..shot, is_inverted: true }, Choices { ..shot, is_middle_only: true })
  (choices, digits, expected) = each(
    (sight, "16501500135", Judgment.unfinished),
    (sight, "135015001650", Judgment.out_of_order),
    (sight, "165015001350", Judgment.sound(:sight(sight_at(1500, 300)))),
    (sight, "040002500100", Judgment.held(:sight(sight_at(250, 300)), [:too_low(100)])),
    (shot, "0420", Judgment.unfinished),
    (inverted, "165015001350", Judgment.out_of_order),
    (inverted, "010002500400", Judgment.sound(:shot(three_wires(100, 250, 400)))),
    (middle, "042", Judgment.unfinished),
    (middle, "0420", Judgment.sound(:shot(middle_only(420)))),
    (middle, "0250", Judgment.held(:shot(middle_only(250)), [:too_low(250)])),
    (middle, "04209", Judgment.too_many_digits),
  )

  var sheet = after_backsight(choices)
  key_digits(edit sheet, digits)
  expect sheet.judge() == expected
}

test "Middle only stays on for the setup's next shot, and Inverted and the name don't" {
  var sheet = after_backsight(Choices {
    is_side_shot: true,
    is_middle_only: true,
    is_inverted: true,
    name: "Beam",
  })

  for _ in 0..2 {
    key_digits(edit sheet, "2150")
    sheet.enter()
  }

  expect sheet.run.shots.map(booked => (booked.shot.height(0), booked.name[..]))
    == [(2150, "Beam"), (-2150, "")]

  sheet.choices.is_side_shot = false
  key_digits(edit sheet, "165015001350")
  sheet.enter()
  expect sheet.run.setups.size == 1 and sheet.choices == Choices {}
}

test "with the middle only, no key reaches an outer wire" (keyed: Sight, keys: List<Key>) {
  var sheet = after_backsight(Choices { is_side_shot: true, is_middle_only: true })
  sheet.entry = Entry.of(keyed)
  for key in keys { sheet.press(key) }
  expect sheet.entry.reading(:upper) == keyed.upper and sheet.entry.reading(:lower) == keyed.lower
  sheet.press(:select(:middle))
  key_digits(edit sheet, "0420")
  expect sheet.shot()?.middle == 420
  key_digits(edit sheet, "9")
  expect sheet.shot() is none
}

test "a middle that can be booked has every digit that was keyed since it was picked" (
  earlier: List<Key>,
  keys: List<Key>,
) {
  var sheet = after_backsight(Choices { is_side_shot: true, is_middle_only: true }), digits = ""
  for key in earlier + [:select(:middle)] { sheet.press(key) }
  for key in keys.filter(it => it is :digit(_) | :point | :next) {
    sheet.press(key)
    if key is :digit(digit) { digits.add("{digit}") }

    var reloaded = json.decode<Sheet>(json.encode(sheet))
    reloaded.book()
    if reloaded.run.shots.last() is some(booked) {
      expect booked.shot.middle.zero_pad(5).contains(digits)
    }
  }
}

type Called = sight(Sight) | shot(Shot, name: Text)

test "Take back returns sights and shots in reverse order, just as they were keyed" (
  calls: List<Called>,
) {
  var sheet = Sheet { id: 1, run: run_of([]) }, keyed = List<Sheet>()
  for call in calls {
    match call {
      :sight(sight) => (sheet.entry, sheet.choices) = (Entry.of(sight), Choices {})
      :shot(shot, name) => {
        if sheet.run.stage is :backsight { continue }
        sheet.entry = Entry.of_shot(shot)
        sheet.choices = Choices {
          is_side_shot: true,
          is_middle_only: shot.outer is none,
          is_inverted: shot.is_inverted,
          name,
        }
      }
    }

    keyed.push(sheet)
    sheet.book()
  }

  for before in keyed.reversed() {
    sheet = json.decode<Sheet>(json.encode(sheet))
    sheet.take_back()
    expect sheet == before
    sheet.entry = Entry()
  }

  expect sheet.run == run_of([])
}
