// The state of a game, and its answer to each command.
part game_rules

import ./attempt { Attempt, max_rope }
import ./commands { Command, read_command }
import ./field { are_alike, wins }
import ./proposal { Proposal }
import ./refusal { Refusal }
import ./route { Route, Step, after_moves, stays_in_field }
import ./view
import ./voyage { Stop, stops }

pub type Game {
  chart: List<Stop>,  // the voyage's fields, and then the player's own
  here: Int,          // where the ship is in the chart
  attempt: Attempt,
  moorings: List<Route?>,  // the player's shortest win in each field
  pub readonly is_over: Bool = false,
}
  claim stops.is_prefix_of(@chart)
  claim every at, stop in @chart { stop.is_own() == (at >= stops.size) }
  claim 0 <= @here < @chart.size and @attempt.field == @chart[@here].field
  claim @moorings.size == @chart.size
  claim every at, mooring in @moorings {
    if mooring is some(route) { wins(route, @chart[at].field.terms, max_rope) }
  }

  // The same terms make no second field.
  claim every later in stops.size..@chart.size {
    every earlier in stops.size..later { not are_alike(@chart[earlier].field, @chart[later].field) }
  }

  // No field is ever changed or taken away.
  claim every method { (old @chart).is_prefix_of(@chart) }

  // No win is ever lost, or replaced by a longer one.
  claim every method { keeps_wins(old @moorings, @moorings) }

pub fn Game.new() -> Game {
  claim every mooring in result.moorings { mooring is none }

  moorings: List<Route?> = List.filled(stops.size, none)
  Game { chart: stops, here: 0, attempt: Attempt.new(stops[0].field), moorings }
}

fn Game.scene(self) -> Text { view.scene(@here, @chart[@here], @attempt) }

fn Game.logbook(self) -> Text { view.logbook(@chart, @moorings) }

pub fn Game.opening(self) -> Text { "{view.welcome}\n\n{view.help}\n\n{@scene()}" }

fn Game.is_in_own_field(self) -> Bool { @chart[@here].is_own() }

// Returns the voyage's first field after this one that hasn't been won, going round to the start.
fn Game.next_unwon(self) -> Int? {
  claim if result is some(there) { @is_next(there) } else { @has_won_all() }

  start = if @is_in_own_field() { 0 } else { @here + 1 }
  for ahead in 0..stops.size {
    there = (start + ahead) % stops.size
    if @moorings[there] is none { return there }
  }

  none
}

fn Game.sail_to(edit self, there: Int) -> Text {
  require 0 <= there < @chart.size

  if there != @here {
    @here = there
    @attempt = Attempt.new(@chart[there].field)
  }

  @scene()
}

fn Game.set_terms(edit self, proposal: Proposal) -> Text {
  claim succeeds == proposal.is_acceptable()
  claim if fails { self == old self }
  claim if succeeds {
    @has_obeyed(:terms(proposal), old self) and result == @scene()
  }

  stop = proposal.stop()
  if @chart.find_where(other => other.field.is_like(stop.field) and other.is_own()) is some(there) {
    return @sail_to(there)
  }

  @chart.push(stop)
  @moorings.push(none)
  @sail_to(@chart.size - 1)
}

fn Game.moor(edit self) -> Text {
  claim if (old @attempt).moor() is :won(_) { @moorings[@here] is not none }
  claim @has_logged(old self)

  // The reply reports the verdict, and a win on the voyage ends it exactly when all of it is won.
  spec judged = (old @attempt).moor()
  spec told = view.verdict(old @attempt, judged)
  claim if judged is :won(_) and @here < stops.size {
    result == "{told}\n{if @has_won_all() { view.voyage_complete } else { view.sail_on }}"
  } else {
    result == told
  }

  verdict = @attempt.moor()
  report = view.verdict(@attempt, verdict)
  :won(route) = verdict else return report
  is_shortest_yet = @moorings[@here] is not some(best) or route.length() < best.length()
  if is_shortest_yet { @moorings[@here] = route }
  if @is_in_own_field() { return report }
  "{report}\n{if @next_unwon() is none { view.voyage_complete } else { view.sail_on }}"
}

fn Game.obey(edit self, command: Command) -> Text {
  claim succeeds == (old self).accepts(command)
  claim if fails { self == old self }
  claim if succeeds { @has_obeyed(command, old self) }
  claim if succeeds and command is :pull(posts) { result == view.pull(@attempt.route, posts) }
  claim if succeeds and command is :trace(_) | :rope(_) | :undo | :reset {
    result == view.progress(@attempt)
  }

  claim if succeeds and (command is :look | :field(_) | :terms(_) or @here != old @here) {
    result == @scene()
  }

  match command {
    :trace(moves) => @attempt.lay(moves)
    :pull(posts) => {
      if posts.first_where(post => not @attempt.route.has_post(post)) is some(missing) {
        fail Refusal.no_such_post(missing)
      }

      return view.pull(@attempt.route, posts)
    }
    :moor => return @moor()
    :hint => return @chart[@here].hint
    :answer => return view.answer(@attempt.field)
    :next => {
      there = @next_unwon() else return "{@logbook()}\n{view.voyage_complete}"
      return @sail_to(there)
    }
    :fields => return @logbook()
    :field(number) => {
      if not (1 <= number <= @chart.size) { fail Refusal.no_such_field(@chart.size) }
      return @sail_to(number - 1)
    }
    :terms(proposal) => return @set_terms(proposal)
    :rope(length) => @attempt.choose_rope(length)
    :undo => @attempt.undo()
    :reset => @attempt.reset()
    :look => return @scene()
    :help => return view.help
    :quit => {
      @is_over = true
      return view.farewell
    }
  }

  view.progress(@attempt)
}

pub fn Game.respond(edit self, line: Str) -> Text {
  claim if read_command(line) fails _ { self == old self }
  claim if read_command(line) returns command {
    if (old self).accepts(command) { @has_obeyed(command, old self) } else { self == old self }
  }

  @obey(read_command(line)) catch reason { view.refusal(reason) }
}
