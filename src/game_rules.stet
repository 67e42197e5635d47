// What the commands may do to a game. The claims in game.stet are stated in these terms.
part of game

spec fn keeps_wins(before: [Route?], after: [Route?]) -> Bool {
  after.size >= before.size and every at, mooring in before {
    if mooring is some(best) {
      after[at] is some(kept) and kept.steps.size <= best.steps.size
    }
  }
}

// A win leaves the shorter of it and the field's last entry. Nothing else in the logbook changes.
spec fn Game.has_logged(self, before: Game) -> Bool {
  :won(route) = before.attempt.moor() else return @moorings == before.moorings
  kept = @moorings[before.here] else return false
  (kept == route or kept == before.moorings[before.here])
    and kept.steps.size <= route.steps.size
    and @moorings == before.moorings.with_item_at(before.here, kept)
}

// The player's own fields are no part of the voyage.
spec fn Game.has_won_all(self) -> Bool {
  every at in 0..stops.size { @moorings[at] is not none }
}

// How many fields lie between this one and that, going forward and round to the start.
spec fn Game.fields_before(self, there: Int) -> Int {
  if @here >= stops.size { return there }
  if there > @here { there - @here - 1 } else { there + stops.size - @here - 1 }
}

spec fn Game.is_next(self, there: Int) -> Bool {
  0 <= there < stops.size and @moorings[there] is none and every at in 0..stops.size {
    if @moorings[at] is none { @fields_before(there) <= @fields_before(at) }
  }
}

spec fn Game.accepts(self, command: Command) -> Bool {
  post_count = @attempt.route.post_count
  match command {
    :trace(moves) => {
      laid = after_moves(@attempt.route.steps, moves)
      stays_in_field(laid, post_count) and laid.size <= @attempt.rope
    }
    :pull(posts) => every post in posts { Int(post) < post_count }
    :field(number) => 1 <= number <= @chart.size
    :terms(proposal) => proposal.is_acceptable()
    :rope(length) =>
      max(@attempt.field.answer.steps.size, @attempt.route.steps.size) <= length <= 200
    :undo => @attempt.can_undo()
    :moor | :hint | :answer | :next | :fields | :reset | :look | :help | :quit => true
  }
}

// Says all that a command changes, if it's accepted.
spec fn Game.has_obeyed(self, command: Command, before: Game) -> Bool {
  (now, was) = (@attempt, before.attempt)
  is_rope_right = match command {
    :trace(moves) => @has_laid(after_moves(was.route.steps, moves), before)
    :reset => @has_laid([], before)
    :undo => @here == before.here and now.earlier + [now.route] == was.earlier
    :field(number) => @here == number - 1 and @has_sailed(before)
    :next => @has_sailed(before)
      and if before.has_won_all() { @here == before.here } else { before.is_next(@here) }
    :terms(proposal) => @has_set(proposal, before) and @has_sailed(before)
    :rope(_) => @here == before.here and now.route == was.route and now.earlier == was.earlier
    :pull(_) | :moor | :hint | :answer | :fields | :look | :help | :quit =>
      @here == before.here and now == was
  }

  // A length lasts until another is chosen, or the ship sails to another field.
  is_length_right = match command {
    :rope(length) => now.rope == length
    else => now.rope == if @here == before.here { was.rope } else { now.field.usual_rope }
  }

  is_logbook_right = match command {
    :moor => @chart == before.chart and @has_logged(before)
    :terms(_) => @has_added_at_most_this_field(before)
    else => @chart == before.chart and @moorings == before.moorings
  }

  is_rope_right
    and is_length_right
    and is_logbook_right
    and @is_over == (before.is_over or command is :quit)
}

// The ship is in a field of the player's own with these terms. Only one that was already there may
// list them in another order.
spec fn Game.has_set(self, proposal: Proposal, before: Game) -> Bool {
  @here >= stops.size
    and proposal.is_asked_by(@attempt.field)
    and (@here < before.chart.size or proposal.is_set_in(@attempt.field))
}

// Every field and win is as it was. If the ship is in a new field, that comes last and is unwon.
spec fn Game.has_added_at_most_this_field(self, before: Game) -> Bool {
  if @here < before.chart.size {
    return @chart == before.chart and @moorings == before.moorings
  }

  @chart == before.chart + [@chart[@here]] and @moorings == before.moorings + [none]
}

// The route is now these steps, and `undo` would bring back the one before.
spec fn Game.has_laid(self, steps: [Step], before: Game) -> Bool {
  @here == before.here
    and @attempt.route.steps == steps
    and @attempt.earlier == before.attempt.earlier + [before.attempt.route]
}

// Sailing to another field drops the rope, and staying in this one keeps it.
spec fn Game.has_sailed(self, before: Game) -> Bool {
  if @here == before.here { return @attempt == before.attempt }
  @attempt.route.steps.size == 0 and @attempt.earlier.size == 0
}
