import ./helpers { run_of, setup_of }
import ./plan { Mark }

test "swapped digits and a misread tenth or meter are traced to their wire" {
  expect in_sight(1742, 1253, 1304, 3) == [Slip { wire: :middle, meant: 1523 }]
  expect in_sight(1742, 2523, 1304, 3) == [Slip { wire: :middle, meant: 1523 }]
  expect in_sight(7142, 1523, 1304, 3) == [Slip { wire: :upper, meant: 1742 }]
}

test "if either outer wire could be at fault, both are named" {
  expect in_sight(1842, 1523, 1304, 3).map(slip => slip.meant) == [1742, 1204]
}

expect in_sight(1742, 1523, 1104, 0).map(slip => slip.meant) == [1423]
expect in_sight(1742, 1523, 1150, 3) == []

fn blunders(known: Int) -> List<Blunder> {
  var run =
    run_of([setup_of(1800, 1500, 300), setup_of(1500, 1501, 300), setup_of(1300, 1500, 300)])
  run.close(:at_mark(Mark { name: "BM 2", height: known }))
  in_run(run)
}

test "a failed run is searched for one large mistake, and a good one isn't" {
  expect blunders(100_099) == [] and blunders(100_150) == []
  expect blunders(each(101_101, 99_097)) == [:whole_unit]
  expect blunders(100_497) == [:sights_swapped(3)]
}

// These runs may be out by 5 mm.
test "an error of just three times what's allowed isn't blamed on a swap, in either direction" {
  sign = each(1, -1)
  for (error, expected) in [(15, 0), (16, 1)] {
    var run = run_of([setup_of(1500 + 8 * sign, 1500, 300)])
    run.close(:at_mark(Mark { name: "BM 2", height: 100_000 + (8 - error) * sign }))
    expect in_run(run).size == expected
  }
}
