// Booking side shots, and taking them back.
part of run

// `after` is `before` with one more shot, from the setup that's waiting for its foresight.
pub spec fn adds_shot(before: Run, shot: Shot, name: Str, after: Run) -> Bool {
  last = after.shots.last() else return false
  before.stage is :foresight(_)
    and identical(after, Run { ..before, shots: after.shots })
    and after.shots == before.shots + [last]
    and last.setup == before.setups.size
    and last.shot == shot
    and last.name == name
}

// Books a side shot, if the run is between a backsight and its foresight.
pub fn Run.book_shot(edit self, shot: Shot, name: Str) {
  claim if old @stage is :foresight(_) {
    adds_shot(old self, shot, name, self)
  } else {
    identical(self, old self)
  }

  if @stage is :foresight(_) { @shots.push(BookedShot { setup: @setups.size, shot, name }) }
}

// Whether any shot has been booked since the last sight.
pub spec fn has_shot_to_take(run: Run) -> Bool {
  run.shots.any(booked => booked.setup == run.setups.size)
}

fn Run.ends_with_shot(self) -> Bool {
  claim result == has_shot_to_take(self)

  @shots.last()?.setup == @setups.size
}

// Removes the last shot and returns it, unless a sight has been booked since.
pub fn Run.take_back_shot(edit self) -> BookedShot? {
  claim (result is not none) == has_shot_to_take(old self)
  claim if result is some(booked) {
    adds_shot(self, booked.shot, booked.name, old self)
  } else {
    identical(self, old self)
  }

  if @ends_with_shot() { @shots.pop() } else { none }
}
