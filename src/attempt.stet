// The player's route so far in one field.
import ./field { Field, wins }
import ./route {
  Move, MoveError, Route, after_moves, later_moves_mend_nothing, stays_in_field, walked_to,
}

pub type RopeError = runs_out | nothing_to_undo

// Each holds the whole loop, back to the ship.
pub type Verdict = won(Route) | terms_broken(Route) | too_long(Route)

pub type Attempt {
  pub readonly field: Field,
  pub readonly route: Route,
  pub readonly earlier: List<Route> = [],
}
  claim fits(@route, @field)
  claim every route in @earlier { fits(route, @field) }
  claim every method { @field == old @field }

spec fn fits(route: Route, field: Field) -> Bool {
  route.post_count == field.answer.post_count and route.steps.size <= field.rope
}

pub fn Attempt.new(field: Field) -> Attempt {
  claim result.field == field and result.route.steps.is_empty() and result.earlier.is_empty()

  Attempt { field, route: Route.new(field.post_count()) }
}

// Makes all of the moves, or none.
pub fn Attempt.lay(edit self, moves: [Move]) {
  spec laid = after_moves((old @route).steps, moves)
  claim succeeds == (stays_in_field(laid, @route.post_count) and laid.size <= @field.rope)
  claim if succeeds {
    @route.steps == laid and @earlier == old @earlier + [old @route]
  }

  claim if fails { self == old self }
  claim if fails RopeError(_) { laid.size > @field.rope }
  claim if fails MoveError(_) { not stays_in_field(laid, @route.post_count) }
  claim never panics

  // A player is never stopped from laying the known answer.
  claim if laid == @field.answer.steps { succeeds }

  var longer = @route
  for at, move in moves {
    invariant longer.steps == after_moves(@route.steps, moves[..at])

    proof later_moves_mend_nothing(@route.steps, moves, at + 1, @route.post_count)
    longer.make(move)
    if longer.length() > @field.rope { fail RopeError.runs_out }
  }

  @earlier.push(replace(edit @route, longer))
}

pub fn Attempt.reset(edit self) {
  claim @route.steps.is_empty() and @earlier == old @earlier + [old @route]

  @earlier.push(replace(edit @route, Route.new(@field.post_count())))
}

// Takes back the last `lay` or `reset`.
pub fn Attempt.undo(edit self) {
  claim fails == (old @earlier).is_empty()
  claim if succeeds { @earlier + [@route] == old @earlier }
  claim if fails { self == old self }

  @route = @earlier.pop() else fail RopeError.nothing_to_undo
}

// Judges the route as it is once the anchor is carried home. The attempt goes on from where it was.
pub fn Attempt.moor(self) -> Verdict {
  claim match result {
    :won(route) => @is_finished_by(route) and wins(route, @field.terms, @field.rope)
    :terms_broken(route) | :too_long(route) =>
      @is_finished_by(route) and not wins(route, @field.terms, @field.rope)
  }

  claim (result is :too_long(_)) == (walked_to(@route.steps, 0).size > @field.rope)
  claim never panics

  // A player who has laid the known answer is never turned down.
  claim if @route.steps == @field.answer.steps { result is :won(_) }

  var route = @route
  route.go_home()
  if @field.is_won_by(route) { return :won(route) }
  if route.length() > @field.rope { :too_long(route) } else { :terms_broken(route) }
}

// The route is the player's own, followed by the shortest way home that makes no winding.
spec fn Attempt.is_finished_by(self, route: Route) -> Bool {
  route.is_home()
    and route.steps == walked_to(@route.steps, 0)
    and route.windings == @route.windings
    and route.length() == @route.length() + @route.fathoms_from_home()
}
