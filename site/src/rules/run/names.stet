// What the crew calls its points and its side shots.
part of run

pub fn Run.point_name(self, point: Int) -> Text {
  if point == 0 { return @plan.start.name }
  if point == @setups.size and @stage is :closed(ending) { return @mark_at(ending).name }
  @names.get(point) else "TP {point}"
}

// A blank name brings back the point's number. A form uses `name_point_if_unchanged` instead.
pub fn Run.name_point(edit self, point: Int, name: Str) {
  claim identical(self, Run { ..old self, names: @names })
  claim if name.is_blank() { not @names.has(point) } else { @names.get(point) == name.trim() }
  claim every other: Int {
    other == point or @names.get(other) == (old @names).get(other)
  }

  if name.is_blank() { @names.swap_remove(point) } else { @names[point] = name.trim() }
}

// Names a point only if the backsight that was `seen` still leads to it. Another tab may have taken
// that back, and gone another way.
pub fn Run.name_point_if_unchanged(edit self, point: Int, seen: Sight, name: Str) -> Bool {
  claim result == (old @backsight(point - 1) == seen)
  claim identical(self, Run { ..old self, names: @names })
  claim every other: Int {
    (result and other == point) or @names.get(other) == (old @names).get(other)
  }

  if @backsight(point - 1) != seen { return false }
  @name_point(point, name)
  true
}

// Names the shot at this position, if it's still the one that was `seen` there. Another tab may
// have taken that one back, and booked another.
pub fn Run.name_shot_if_unchanged(edit self, at: Int, seen: BookedShot, name: Str) -> Bool {
  claim result == ((old @shots).get(at)?.reading() == seen.reading())
  claim identical(self, Run { ..old self, shots: @shots }) and @shots.size == old @shots.size
  claim every i, booked in old @shots {
    @shots[i].name == if result and i == at { name } else { booked.name[..] }
  }

  if @shots.get(at)?.reading() != seen.reading() { return false }
  @shots[at].name = name
  true
}
