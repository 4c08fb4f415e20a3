test "numbers keep their zeros and their signs" {
  expect Units.meters.height().text(100_005) == "100.005 m"
  expect Units.meters.height().number(-50) == "−0.050"
  expect Units.feet.distance().text(1200) == "120.0 ft"
  expect Units.meters.error().signed_text(7) == "+7 mm"
  expect Units.meters.error().signed_text(0) == "0 mm"
  expect Units.meters.error().fine().signed_text(-7) == "−0.7 mm"
  expect Units.feet.error().fine().text(7) == "0.0007 ft"
}

test "a typed number may leave out zeros" {
  expect Units.meters.height().read(" 12 ") == 12_000
  expect Units.meters.height().read("-.5") == -500
}

test "text that isn't exactly a number is refused" {
  typed = each("", ".", "-", "1.2345", "1,250", "1.2.3", "--1", "1e3", "99999999999999999999")
  expect Units.meters.height().read(typed) is none
}

test "a number reads back as it was written" (amount: i32, units: Units) {
  for scale in [units.height(), units.distance(), units.error(), units.error().fine()] {
    expect scale.read(scale.number(amount)) == Int(amount)
  }
}
