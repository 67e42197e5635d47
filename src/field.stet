// A field is one puzzle: some posts, the farmer's terms and a length of rope.
import ./route { Move, PostCount, Route }
import ./windings { Post, comes_free, frees }

// With just these posts pulled, the ship must come free, or else must stay.
pub data Term { pulled: List<Post>, must_come_free: Bool }

pub fn Term.is_met_by(self, route: Route) -> Bool {
  comes_free(route.windings, @pulled) == @must_come_free
}

pub type Field {
  pub readonly terms: List<Term>,
  pub readonly rope: Int,
  pub readonly answer: Route,
}
  // The rope is long enough for a known answer.
  claim wins(@answer, @terms, @rope)

pub spec fn wins(route: Route, terms: [Term], rope: Int) -> Bool {
  route.gap == 0
    and not route.is_north
    and route.steps.size <= rope
    and every term in terms { frees(route.windings, term.pulled) == term.must_come_free }
}

// Returns none unless the moves are an answer. They don't have to end at the ship.
pub fn Field.new(post_count: PostCount, terms: [Term], moves: [Move]) -> Field? {
  var answer = Route.new(post_count)
  for move in moves {
    answer.make(move) catch _ { return none }
  }

  answer.go_home()
  if not terms.all(term => term.is_met_by(answer)) { return none }

  // Half as much again leaves room for other answers. A loop's length is always even.
  rope = answer.length() + (answer.length() / 2).round_up(2)
  Field { terms, rope, answer }
}

pub fn Field.post_count(self) -> PostCount { @answer.post_count }

pub fn Field.is_won_by(self, route: Route) -> Bool {
  claim result == wins(route, @terms, @rope)

  route.is_home() and route.length() <= @rope and @terms.all(term => term.is_met_by(route))
}
