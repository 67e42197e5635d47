// What it means for a rope to come free, and why one pass of `cancel` decides it.
part of windings

spec fn are_opposite(a: Winding, b: Winding) -> Bool {
  a.post == b.post and a.is_clockwise == not b.is_clockwise
}

// The rule of the game: there's some order in which striking out opposite neighbors leaves nothing.
spec fn cancels_to_nothing(rope: [Winding]) -> Bool {
  decreases rope.size

  rope.size == 0 or any i in 1..rope.size {
    are_opposite(rope[i - 1], rope[i]) and cancels_to_nothing(rope[..i - 1] + rope[i + 1..])
  }
}

// The windings on the posts that are still standing.
pub spec fn standing(rope: [Winding], pulled: [Post]) -> [Winding] {
  rope.filter(winding => not pulled.has(winding.post))
}

pub spec fn frees(rope: [Winding], pulled: [Post]) -> Bool {
  cancels_to_nothing(standing(rope, pulled))
}

pub spec fn is_within(few: [Post], more: [Post]) -> Bool {
  every post in few { more.has(post) }
}

spec fn is_tight(rope: [Winding]) -> Bool {
  every i in 1..rope.size { not are_opposite(rope[i - 1], rope[i]) }
}

spec fn wound_on(rope: [Winding], next: Winding) -> [Winding] {
  if rope.size > 0 and are_opposite(rope[rope.size - 1], next) {
    rope[..rope.size - 1]
  } else {
    rope + [next]
  }
}

pub spec fn tightened(rope: [Winding]) -> [Winding] {
  claim is_tight(result)

  last = rope.last() else return []
  wound_on(tightened(rope[..rope.size - 1]), last)
}

proof fn tight_rope_stays(rope: [Winding]) {
  require is_tight(rope)
  claim tightened(rope) == rope

  if rope.size > 0 { tight_rope_stays(rope[..rope.size - 1]) }
}

// Striking out a pair, wherever it is, doesn't change what's left in the end.
proof fn pair_makes_no_difference(rope: [Winding], i: Int) {
  require 1 <= i < rope.size, are_opposite(rope[i - 1], rope[i])
  claim tightened(rope[..i - 1] + rope[i + 1..]) == tightened(rope)

  // A pair at the very end cancels at once. Otherwise it's within a shorter rope.
  if i < rope.size - 1 { pair_makes_no_difference(rope[..rope.size - 1], i) }
}

// No choice of which pair to strike out first can free a rope that `cancel` leaves caught.
proof fn any_order_will_do(rope: [Winding]) {
  claim cancels_to_nothing(rope) == (tightened(rope).size == 0)
  decreases rope.size

  if is_tight(rope) { tight_rope_stays(rope) }
  prove every i in 1..rope.size {
    if are_opposite(rope[i - 1], rope[i]) {
      cancels_to_nothing(rope[..i - 1] + rope[i + 1..]) == (tightened(rope).size == 0)
    }
  } by {
    if are_opposite(rope[i - 1], rope[i]) {
      pair_makes_no_difference(rope, i)
      any_order_will_do(rope[..i - 1] + rope[i + 1..])
    }
  }
}

// Drawing the rope tight before a pull changes nothing about what's left after it.
pub proof fn slack_makes_no_difference(rope: [Winding], pulled: [Post]) {
  claim tightened(standing(tightened(rope), pulled)) == tightened(standing(rope, pulled))

  if rope.last() is some(last) {
    front = rope[..rope.size - 1]
    tight = tightened(front)
    slack_makes_no_difference(front, pulled)
    prove rope == front + [last]
    one_more_standing(front, last, pulled)
    if tight.last() is some(top) and are_opposite(top, last) {
      one_more_standing(tight[..tight.size - 1], top, pulled)
    }
  }
}

proof fn one_more_standing(rope: [Winding], next: Winding, pulled: [Post]) {
  spec before = tightened(standing(rope, pulled))
  claim tightened(standing(rope + [next], pulled))
    == if pulled.has(next.post) { before } else { wound_on(before, next) }
}

// A ship that has come free isn't caught again by pulling more posts.
pub proof fn pulling_more_never_catches(rope: [Winding], few: [Post], more: [Post]) {
  require every post in few { more.has(post) }
  claim if frees(rope, few) { frees(rope, more) }

  pulled_in_turn(rope, few, more)

  slack_makes_no_difference(standing(rope, few), more)
  any_order_will_do(standing(rope, few))
}

proof fn pulled_in_turn(rope: [Winding], few: [Post], more: [Post]) {
  require every post in few { more.has(post) }
  claim standing(standing(rope, few), more) == standing(rope, more)

  if rope.last() is some(last) {
    front = rope[..rope.size - 1]
    pulled_in_turn(front, few, more)
  }
}
