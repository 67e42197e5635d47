// The player's route so far in one field.
import ./field { Field, wins }
import ./refusal { Refusal }
import ./route { Move, Route, after_moves, later_moves_mend_nothing, stays_in_field, walked_to }

pub const max_rope = 200  // all that the ship carries

pub type RopeLength = Int where 0 <= it <= max_rope

// Each holds the whole loop, back to the ship.
pub type Verdict = won(Route) | terms_broken(Route) | too_long(Route)

pub type Attempt {
  pub readonly field: Field,
  pub readonly rope: Int,  // the field's usual length, until the player chooses another
  pub readonly route: Route,
  pub readonly earlier: List<Route> = [],
}
  claim fits(@route, @field, @rope)
  claim every route in @earlier { fits(route, @field, max_rope) }
  claim every method { @field == old @field }

  // Whatever length is chosen, it's long enough for the known answer.
  claim wins(@field.answer, @field.terms, @rope) and @rope <= max_rope

spec fn fits(route: Route, field: Field, rope: Int) -> Bool {
  route.post_count == field.answer.post_count and route.steps.size <= rope
}

pub fn Attempt.new(field: Field) -> Attempt {
  claim result.field == field and result.route.steps.is_empty() and result.earlier.is_empty()
  claim result.rope == field.usual_rope

  Attempt { field, rope: field.usual_rope, route: Route.new(field.post_count()) }
}

pub fn Attempt.choose_rope(edit self, length: RopeLength) {
  claim succeeds == (length >= @field.answer.steps.size and length >= @route.steps.size)
  claim @rope == if succeeds { length } else { old @rope }
  claim @route == old @route and @earlier == old @earlier
  claim never panics

  if length < @field.answer.length() { fail Refusal.too_short_for_answer(@field.answer.length()) }
  if length < @route.length() { fail Refusal.too_short_for_route(@route.length()) }
  @rope = length
}

// Makes all of the moves, or none.
pub fn Attempt.lay(edit self, moves: [Move]) {
  spec laid = after_moves((old @route).steps, moves)
  claim succeeds == (stays_in_field(laid, @route.post_count) and laid.size <= @rope)
  claim if succeeds {
    @route.steps == laid and @earlier == old @earlier + [old @route]
  }

  claim @rope == old @rope
  claim if fails { self == old self }
  claim if fails :rope_runs_out { laid.size > @rope }
  claim if fails and not fails :rope_runs_out { not stays_in_field(laid, @route.post_count) }
  claim never panics

  // A player is never stopped from laying the known answer.
  claim if laid == @field.answer.steps { succeeds }

  var longer = @route
  for at, move in moves {
    invariant longer.steps == after_moves(@route.steps, moves[..at])

    proof later_moves_mend_nothing(@route.steps, moves, at + 1, @route.post_count)
    longer.make(move)
    if longer.length() > @rope { fail Refusal.rope_runs_out }
  }

  @earlier.push(replace(edit @route, longer))
}

pub fn Attempt.reset(edit self) {
  claim @route.steps.is_empty() and @earlier == old @earlier + [old @route]
  claim @rope == old @rope

  @earlier.push(replace(edit @route, Route.new(@field.post_count())))
}

pub spec fn Attempt.can_undo(self) -> Bool {
  @earlier.last() is some(route) and route.steps.size <= @rope
}

// Takes back the last `lay` or `reset`. The rope may have been shortened since a `reset`.
pub fn Attempt.undo(edit self) {
  claim succeeds == (old self).can_undo()
  claim @rope == old @rope
  claim if succeeds { @earlier + [@route] == old @earlier }
  claim if fails { self == old self }

  if @earlier.last() is some(route) and route.length() > @rope {
    fail Refusal.too_short_to_undo(route.length())
  }

  @route = @earlier.pop() else fail Refusal.nothing_to_undo
}

// Judges the route as it is once the anchor is carried home. The attempt goes on from where it was.
pub fn Attempt.moor(self) -> Verdict {
  claim match result {
    :won(route) => @is_finished_by(route) and wins(route, @field.terms, @rope)
    :terms_broken(route) | :too_long(route) =>
      @is_finished_by(route) and not wins(route, @field.terms, @rope)
  }

  claim (result is :too_long(_)) == (walked_to(@route.steps, 0).size > @rope)
  claim never panics

  // A player who has laid the known answer is never turned down.
  claim if @route.steps == @field.answer.steps { result is :won(_) }

  var route = @route
  route.go_home()
  if @field.is_won_by(route, @rope) { return :won(route) }
  if route.length() > @rope { :too_long(route) } else { :terms_broken(route) }
}

// The route is the player's own, followed by the shortest way home that makes no winding.
spec fn Attempt.is_finished_by(self, route: Route) -> Bool {
  route.is_home()
    and route.steps == walked_to(@route.steps, 0)
    and route.windings == @route.windings
    and route.length() == @route.length() + @route.fathoms_from_home()
}
