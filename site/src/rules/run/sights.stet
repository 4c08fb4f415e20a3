// Checking, booking and taking back the backsights and foresights.
part of run

// What would be wrong with `sight` as the next one.
pub fn Run.concerns(self, sight: Sight) -> List<Concern> {
  // Every sight gets its own checks, and a foresight is also weighed against the whole run.
  claim every concern: Concern {
    result.has(concern)
      == (fits_sight(concern, sight, @plan.limits)
        or (@stage is :foresight(back)
          and fits_balance(
            concern,
            Setup { back, fore: sight },
            total_lean(@setups),
            @plan.limits,
          )))
  }

  alone = checks.of_sight(sight, @plan.limits)
  :foresight(back) = @stage else return alone
  alone + checks.of_balance(Setup { back, fore: sight }, @imbalance(), @plan.limits)
}

// The flags of a backsight that's waiting for its foresight.
pub fn Run.backsight_concerns(self) -> List<Concern> {
  claim every concern: Concern {
    result.has(concern) == (@stage is :foresight(back) and fits_sight(concern, back, @plan.limits))
  }

  :foresight(back) = @stage else return []
  checks.of_sight(back, @plan.limits)
}

// `after` is `before` with `sight` as its next one. It's the same in every other way, except for
// the name of the point that a backsight brings into the book.
pub spec fn adds_sight(before: Run, sight: Sight, after: Run) -> Bool {
  identical(after, Run { ..before, setups: after.setups, stage: after.stage, names: after.names })
    and match before.stage {
      :backsight => after.setups == before.setups
        and after.stage == :foresight(sight)
        and every point: Int {
          point == last_point(after) or after.names.get(point) == before.names.get(point)
        }
      :foresight(back) => after.setups == before.setups + [Setup { back, fore: sight }]
        and after.stage == :backsight
        and identical(after.names, before.names)
      :closed(_) => false
    }
}

// Books the next sight. A closed run takes none.
pub fn Run.book_sight(edit self, sight: Sight) {
  claim if old @stage is :closed(_) {
    identical(self, old self)
  } else {
    adds_sight(old self, sight, self)
  }

  match @stage {
    :backsight => {
      @names.swap_remove(@setups.size + 1)  // An older page may have left a name here.
      @stage = :foresight(sight)
    }
    :foresight(back) => {
      @setups.push(Setup { back, fore: sight })
      @stage = :backsight
    }
    :closed(_) => {}
  }
}

pub spec fn has_sight_to_take(run: Run) -> Bool {
  (run.stage is :foresight(_) and not has_shot_to_take(run))
    or (run.stage is :backsight and run.setups.size > 0)
}

// Removes the last sight of an open run, and returns it. A backsight stays while it has shots.
pub fn Run.take_back_sight(edit self) -> Sight? {
  claim (result is not none) == has_sight_to_take(old self)
  claim if result is some(sight) {
    adds_sight(self, sight, old self)
  } else {
    identical(self, old self)
  }

  // A point that leaves the book loses its name.
  claim last_point(self) == last_point(old self) or not @names.has(last_point(old self))

  match @stage {
    :backsight => {
      setup = try @setups.pop()
      @stage = :foresight(setup.back)
      setup.fore
    }
    :foresight(back) => {
      if @ends_with_shot() { return none }
      @names.swap_remove(@setups.size + 1)
      @stage = :backsight
      back
    }
    :closed(_) => none
  }
}
