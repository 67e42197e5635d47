// A field is one puzzle: some posts, the farmer's terms and its usual length of rope.
import ./bosun { is_unbeaten, longest_hitch, shortest_route }
import ./route { Move, PostCount, Route, after_moves, walked_to }
import ./windings { Post, comes_free, frees }

// With just these posts pulled, the ship must come free, or else must stay.
pub data Term { pulled: List<Post>, must_come_free: Bool }

pub fn Term.is_met_by(self, route: Route) -> Bool {
  claim result == (frees(route.windings, @pulled) == @must_come_free)

  comes_free(route.windings, @pulled) == @must_come_free
}

pub spec fn meets(route: Route, terms: [Term]) -> Bool {
  every term in terms { frees(route.windings, term.pulled) == term.must_come_free }
}

pub fn meets_every_term(route: Route, terms: [Term]) -> Bool {
  claim result == meets(route, terms)

  terms.all(term => term.is_met_by(route))
}

// The first term in every field is that the rope holds while all of the posts stand.
pub spec fn lists(terms: [Term], free_groups: [List<Post>], stay_groups: [List<Post>]) -> Bool {
  terms.size == 1 + free_groups.size + stay_groups.size and every at, term in terms {
    if at == 0 {
      term.pulled.size == 0 and not term.must_come_free
    } else if at <= free_groups.size {
      term.pulled == free_groups[at - 1] and term.must_come_free
    } else {
      term.pulled == stay_groups[at - 1 - free_groups.size] and not term.must_come_free
    }
  }
}

pub fn list_terms(free_groups: [List<Post>], stay_groups: [List<Post>]) -> List<Term> {
  claim lists(result, free_groups, stay_groups)

  var terms: List<Term> = [Term { pulled: [], must_come_free: false }]
  for pulled in free_groups { terms.push(Term { pulled, must_come_free: true }) }
  for pulled in stay_groups { terms.push(Term { pulled, must_come_free: false }) }
  terms
}

pub type Field {
  pub readonly terms: List<Term>,
  pub readonly usual_rope: Int,
  pub readonly answer: Route,
}
  // The usual rope is long enough for a known answer.
  claim wins(@answer, @terms, @usual_rope)

  // It's the least even number of fathoms that's at least half as long again as that answer.
  claim @usual_rope % 2 == 0 and 2 * (@usual_rope - 2) < 3 * @answer.steps.size <= 2 * @usual_rope

  // The bosun can do no better than that answer.
  claim is_unbeaten(@answer, @terms)

  // This keeps the usual rope within what the ship carries.
  claim @answer.steps.size <= longest_hitch

pub spec fn wins(route: Route, terms: [Term], rope: Int) -> Bool {
  route.gap == 0 and not route.is_north and route.steps.size <= rope and meets(route, terms)
}

// Returns none unless the moves are a shortest answer. They don't have to end at the ship.
pub fn Field.new(post_count: PostCount, terms: [Term], moves: [Move]) -> Field? {
  claim if result is some(field) {
    field.terms == terms
      and field.answer.post_count == post_count
      and field.answer.steps == walked_to(after_moves([], moves), 0)
  }

  var answer = Route.new(post_count)
  for at, move in moves {
    invariant answer.steps == after_moves([], moves[..at])

    answer.make(move) catch _ { return none }
  }

  answer.go_home()
  best = try shortest_route(post_count, terms)
  if best.length() < answer.length() { return none }
  Field.answered_by(terms, answer)
}

// Returns none unless the route is an answer.
pub fn Field.answered_by(terms: [Term], answer: Route) -> Field? {
  proved require is_unbeaten(answer, terms) and answer.steps.size <= longest_hitch
  claim (result is not none) == (answer.is_home() and meets(answer, terms))
  claim if result is some(field) { field.terms == terms and field.answer == answer }

  if not (answer.is_home() and meets_every_term(answer, terms)) { return none }

  // Half as much again leaves room for other answers. A loop's length is always even.
  usual_rope = answer.length() + (answer.length() / 2).round_up(2)
  Field { terms, usual_rope, answer }
}

pub fn Field.post_count(self) -> PostCount { @answer.post_count }

// The fields have the same posts and the same terms, in any order.
pub spec fn are_alike(a: Field, b: Field) -> Bool {
  a.answer.post_count == b.answer.post_count
    and (every term in a.terms { b.terms.has(term) })
    and every term in b.terms { a.terms.has(term) }
}

pub fn Field.is_like(self, other: Field) -> Bool {
  claim result == are_alike(self, other)

  @post_count() == other.post_count()
    and @terms.all(term => other.terms.has(term))
    and other.terms.all(term => @terms.has(term))
}

pub fn Field.is_won_by(self, route: Route, rope: Int) -> Bool {
  claim result == wins(route, @terms, rope)

  route.is_home() and route.length() <= rope and meets_every_term(route, @terms)
}
