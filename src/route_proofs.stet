// What a move means, step by step, and why no other way to a winding is shorter.
part of route

// The anchor is never off the field, at any point along these steps from the ship.
pub spec fn stays_in_field(steps: [Step], post_count: Int) -> Bool {
  steps.size == 0
    or (0 <= fathoms_east(steps) <= post_count
      and 0 <= fathoms_north(steps) <= 1
      and stays_in_field(steps[..steps.size - 1], post_count))
}

spec fn straight(from: Int, to: Int) -> [Step] {
  claim result.size == (to - from).abs()
  claim fathoms_east(result) == to - from and fathoms_north(result) == 0
  decreases (to - from).abs()

  if from == to { return [] }
  if from < to { straight(from, to - 1) + [:east] } else { straight(from, to + 1) + [:west] }
}

// These steps, and then a walk along the south side to the gap.
pub spec fn walked_to(steps: [Step], gap: Int) -> [Step] {
  claim fathoms_east(result) == gap
  claim if 0 <= fathoms_north(steps) <= 1 { fathoms_north(result) == 0 }

  south: [Step] = if fathoms_north(steps) > 0 { [:south] } else { [] }
  steps + south + straight(fathoms_east(steps), gap)
}

// The gap from which one step along the north side makes this winding.
spec fn start_of(winding: Winding) -> Int {
  if winding.is_clockwise { Int(winding.post) } else { Int(winding.post) + 1 }
}

// These steps, and then the ones that the move stands for.
pub spec fn after_move(steps: [Step], move: Move) -> [Step] {
  match move {
    :step(step) => steps + [step]
    :wind(winding) => {
      pass: Step = if winding.is_clockwise { :east } else { :west }
      if fathoms_north(steps) > 0 and fathoms_east(steps) == start_of(winding) {
        steps + [pass]
      } else {
        walked_to(steps, start_of(winding)) + [:north] + [pass]
      }
    }
  }
}

// These steps, and then each of the moves in turn.
pub spec fn after_moves(steps: [Step], moves: [Move]) -> [Step] {
  last = moves.last() else return steps
  after_move(after_moves(steps, moves[..moves.size - 1]), last)
}

// The rest of a line can't mend first moves that take too much rope or leave the field.
pub proof fn later_moves_mend_nothing(steps: [Step], moves: [Move], count: Int, post_count: Int) {
  require 0 <= count <= moves.size

  spec start = after_moves(steps, moves[..count])
  spec whole = after_moves(steps, moves)
  claim start.size <= whole.size
  claim if stays_in_field(whole, post_count) { stays_in_field(start, post_count) }

  decreases moves.size

  if count < moves.size {
    front = moves[..moves.size - 1]
    later_moves_mend_nothing(steps, front, count, post_count)
    leaving_is_never_undone(after_moves(steps, front), whole, post_count)
  }
}

proof fn leaving_is_never_undone(start: [Step], whole: [Step], post_count: Int) {
  require start.is_prefix_of(whole)
  claim if stays_in_field(whole, post_count) { stays_in_field(start, post_count) }
  decreases whole.size

  if start.size < whole.size {
    leaving_is_never_undone(start, whole[..whole.size - 1], post_count)
  }
}

proof fn winding_reaches_its_post(steps: [Step], winding: Winding, post_count: Int) {
  spec after = after_move(steps, :wind(winding))
  claim if stays_in_field(after, post_count) { Int(winding.post) < post_count }

  before = after[..after.size - 1]
  prove fathoms_east(before) == start_of(winding)
  prove before.size > 0
}

// These steps, and then a move for each of the windings in turn.
pub spec fn after_winding(steps: [Step], windings: [Winding]) -> [Step] {
  last = windings.last() else return steps
  after_move(after_winding(steps, windings[..windings.size - 1]), :wind(last))
}

// A move such as A' goes the shortest way: no other steps that add just its winding are fewer.
pub proof fn no_way_to_wind_is_shorter(route: Route, winding: Winding, other: [Step]) {
  require stays_in_field(route.steps + other, route.post_count)
  require windings_made(route.steps + other) == route.windings + [winding]
  claim after_move(route.steps, :wind(winding)).size <= route.steps.size + other.size

  winding_wastes_no_rope(route.steps, [winding], other, route.post_count)
}

// The fewest steps that lead from the end of one route to the end of another with no winding.
spec fn fathoms_between(from: [Step], to: [Step]) -> Int {
  along = (fathoms_east(to) - fathoms_east(from)).abs()
  if along == 0 {
    (fathoms_north(to) - fathoms_north(from)).abs()
  } else {
    fathoms_north(from) + along + fathoms_north(to)
  }
}

// Winding by moves, and then walking to where the other steps end, takes no more rope than they do.
proof fn winding_wastes_no_rope(steps: [Step], made: [Winding], other: [Step], posts: PostCount) {
  require stays_in_field(steps + other, posts)
  require windings_made(steps + other) == windings_made(steps) + made

  spec wound = after_winding(steps, made)
  claim 0 <= fathoms_north(wound) <= 1
  claim wound.size + fathoms_between(wound, steps + other) <= steps.size + other.size

  decreases other.size

  if other.last() is some(last) {
    front = other[..other.size - 1]
    one_more_step(steps + front, last, posts)
    if last is :east | :west and fathoms_north(steps + front) > 0 {
      windings_only_grow(steps, front)
      (earlier, winding) = (made[..made.size - 1], made[made.size - 1])
      winding_wastes_no_rope(steps, earlier, front, posts)
      move_matches_pass(after_winding(steps, earlier), steps + front, last, winding)
    } else {
      winding_wastes_no_rope(steps, made, front, posts)
    }
  }
}

proof fn one_more_step(steps: [Step], next: Step, posts: PostCount) {
  require stays_in_field(steps + [next], posts)

  spec made = windings_made(steps + [next])
  claim stays_in_field(steps, posts) and 0 <= fathoms_north(steps) <= 1
  claim if next is :east | :west and fathoms_north(steps) > 0 {
    made.last() is some(winding)
      and made == windings_made(steps) + [winding]
      and fathoms_east(steps) == start_of(winding)
      and winding.is_clockwise == (next == :east)
  } else {
    made == windings_made(steps)
  }
}

// A move ends where any pass that makes its winding does, and goes there directly.
proof fn move_matches_pass(wound: [Step], other: [Step], pass: Step, winding: Winding) {
  require 0 <= fathoms_north(wound) <= 1
  require fathoms_north(other) == 1, fathoms_east(other) == start_of(winding)
  require pass == if winding.is_clockwise { Step.east } else { Step.west }

  spec after = after_move(wound, :wind(winding))
  claim fathoms_north(after) == 1 and fathoms_between(after, other + [pass]) == 0
  claim after.size == wound.size + fathoms_between(wound, other) + 1

  heading = if winding.is_clockwise { 1 } else { -1 }
  prove fathoms_east(other + [pass]) == start_of(winding) + heading
  prove fathoms_north(other + [pass]) == 1
  prove fathoms_east(after) == start_of(winding) + heading
  prove fathoms_north(after) == 1
}

proof fn windings_only_grow(steps: [Step], more: [Step]) {
  claim windings_made(steps).size <= windings_made(steps + more).size

  if more.size > 0 { windings_only_grow(steps, more[..more.size - 1]) }
}

// No loop from the ship and back is shorter than the one that moves make of the same windings.
pub proof fn no_loop_is_shorter(other: Route) {
  require other.gap == 0 and not other.is_north
  claim walked_to(after_winding([], other.windings), 0).size <= other.steps.size

  winding_wastes_no_rope([], other.windings, other.steps, other.post_count)
}

pub proof fn winds_only_its_posts(steps: [Step], post_count: PostCount) {
  require stays_in_field(steps, post_count)
  claim every winding in windings_made(steps) { Int(winding.post) < post_count }

  if steps.last() is some(last) {
    front = steps[..steps.size - 1]
    winds_only_its_posts(front, post_count)
  }
}
