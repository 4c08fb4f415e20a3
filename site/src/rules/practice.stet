// A made-up run, for someone who has no crew to call readings. Two of its calls go wrong.
import time
import ./checks { Limits }
import ./plan { Mark, Plan }
import ./run { Run }
import ./sight { Reading, Sight }
import ./tolerance { Tolerance }

// What the observer calls at first, and after being asked again.
pub data Call { first: Sight, again: Sight, excuse: Text }

fn wires(upper: Reading, middle: Reading, lower: Reading) -> Sight {
  Sight { upper, middle, lower }
}

fn good(upper: Reading, middle: Reading, lower: Reading) -> Call {
  sight = wires(upper, middle, lower)
  Call { first: sight, again: sight, excuse: "I get the same again." }
}

pub const calls: List<Call> = [
  good(2531, 2312, 2094),
  good(1089, 884, 678),
  Call {
    first: wires(2838, 2467, 2457),
    again: wires(2838, 2647, 2457),
    excuse: "Sorry, I misspoke on the middle.",
  },
  good(935, 731, 528),
  good(1452, 1196, 941),
  Call {
    first: wires(2421, 2083, 1746),
    again: wires(2204, 1943, 1683),
    excuse: "I've waved the rod in closer.",
  },
  good(1003, 842, 680),
  good(2271, 2115, 1958),
  good(2449, 2208, 1968),
  good(1301, 1059, 816),
]

pub const closing_mark = Mark { name: "BM 2", height: 54_884 }

pub fn new_run(title: Str, date: time.Date) -> Run {
  start = Mark { name: "BM 1", height: 52_416 }
  tolerance = Tolerance { amount: 12, growth: :root_of_length }
  Run(Plan { title, units: :meters, start, tolerance, limits: Limits.usual(:meters) }, date)
}

pub fn finished_run(date: time.Date) -> Run {
  var run = new_run("Sample: Mill Hill", date)
  for call in calls { run.book_sight(call.again) }
  run.name_point(2, "Hilltop")
  run.name_point(4, "Culvert")
  run.close(:at_mark(closing_mark))
  run
}
