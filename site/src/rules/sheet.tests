import ./helpers { run_of, setup_of, sight_at }

test "a sight stays on the keypad if the run was closed before it could be booked" {
  var sheet = Sheet {
    id: 1,
    run: run_of([setup_of(1500, 1498, 300)]),
    entry: Entry.of(sight_at(1500, 300)),
  }

  sheet.run.close(:at_start)
  if each(true, false) { sheet.enter() } else { sheet.book_anyway() }
  expect sheet.entry.sight() == sight_at(1500, 300) and sheet.run.sight_count() == 2
}
