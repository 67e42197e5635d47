// The player's route so far in one field.
import ./field { Field }
import ./route { Move, MoveError, Route }

pub type RopeError = runs_out | nothing_to_undo

pub type Attempt { pub readonly field: Field, pub readonly route: Route, earlier: List<Route> = [] }
  claim fits(@route, @field)
  claim every route in @earlier { fits(route, @field) }

spec fn fits(route: Route, field: Field) -> Bool {
  route.post_count == field.post_count() and route.length() <= field.rope
}

pub fn Attempt.new(field: Field) -> Attempt {
  Attempt { field, route: Route.new(field.post_count()) }
}

// Makes all of the moves, or none.
pub fn Attempt.lay(edit self, moves: [Move]) {
  claim if fails { self == old self }

  var longer = @route
  for move in moves {
    longer.make(move)
    if longer.length() > @field.rope { fail RopeError.runs_out }
  }

  @earlier.push(replace(edit @route, longer))
}

pub fn Attempt.reset(edit self) {
  @earlier.push(replace(edit @route, Route.new(@field.post_count())))
}

// Takes back the last `lay` or `reset`.
pub fn Attempt.undo(edit self) {
  claim if fails { self == old self }

  @route = @earlier.pop() else fail RopeError.nothing_to_undo
}
