// What a move means, step by step, and why no other way to a winding is shorter.
part of route

// The anchor is never off the field, at any point along these steps from the ship.
pub spec fn stays_in_field(steps: [Step], post_count: Int) -> Bool {
  steps.size == 0
    or (0 <= fathoms_east(steps) <= post_count
      and 0 <= fathoms_north(steps) <= 1
      and stays_in_field(steps[..steps.size - 1], post_count))
}

spec fn straight(from: Int, to: Int) -> [Step] {
  claim result.size == (to - from).abs()
  claim fathoms_east(result) == to - from and fathoms_north(result) == 0
  decreases (to - from).abs()

  if from == to { return [] }
  if from < to { straight(from, to - 1) + [:east] } else { straight(from, to + 1) + [:west] }
}

// These steps, and then a walk along the south side to the gap.
pub spec fn walked_to(steps: [Step], gap: Int) -> [Step] {
  south: [Step] = if fathoms_north(steps) > 0 { [:south] } else { [] }
  steps + south + straight(fathoms_east(steps), gap)
}

// The gap from which one step along the north side makes this winding.
spec fn start_of(winding: Winding) -> Int {
  if winding.is_clockwise { Int(winding.post) } else { Int(winding.post) + 1 }
}

// These steps, and then the ones that the move stands for.
pub spec fn after_move(steps: [Step], move: Move) -> [Step] {
  match move {
    :step(step) => steps + [step]
    :wind(winding) => {
      pass: Step = if winding.is_clockwise { :east } else { :west }
      if fathoms_north(steps) > 0 and fathoms_east(steps) == start_of(winding) {
        steps + [pass]
      } else {
        walked_to(steps, start_of(winding)) + [:north] + [pass]
      }
    }
  }
}

proof fn winding_reaches_its_post(steps: [Step], winding: Winding, post_count: Int) {
  spec after = after_move(steps, :wind(winding))
  claim if stays_in_field(after, post_count) { Int(winding.post) < post_count }

  before = after[..after.size - 1]
  prove fathoms_east(before) == start_of(winding)
  prove before.size > 0
}
