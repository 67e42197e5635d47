import ./game { Game }
import ./helpers { moored_length }
import ./route { Step }
import ./windings { Post, comes_free, labels }

// Returns a term for every pull, which says what the route does.
fn terms_met_by(route: Route) -> List<Term> {
  List.filled_by(1 << route.post_count, bits => {
    pulled = Post.all.filter(post => (bits & (1 << Int(post))) != 0)
    Term { pulled, must_come_free: comes_free(route.windings, pulled) }
  })
}

// These are the Dedekind numbers, less the rope that never holds and the one that never lets go.
test "there's a hitch for every way that a rope can behave" {
  (post_count, ways) = each((1, 1), (2, 4), (3, 18), (4, 166))
  routes = books[post_count - 1].routes
  expect routes.size == ways
  for route in routes {
    expect not comes_free(route.windings, [])
    expect shortest_route(route.post_count, terms_met_by(route)) == route
  }
}

// slow/shortest.stet shows that none can be shorter, so the same total means that none has grown.
test "the hitches are in order of length, and as short as the search found" {
  lengths = books[3].routes.map(route => route.length())
  expect lengths.is_sorted() and lengths.last() == 58 and lengths.sum() == 4822
}

test "of the hitches that meet the terms, the shortest is chosen" {
  terms = [Term { pulled: [:a, :c], must_come_free: true }]
  expect shortest_route(3, terms).map(route => labels(route.windings)) == "A"

  stricter = terms[..] + [Term { pulled: [:a], must_come_free: false }]
  expect shortest_route(3, stricter).map(route => labels(route.windings)) == "C"
}

// Tries every way of going on from this route that doesn't turn straight back.
fn expect_never_beaten(route: Route, fathoms: Int) {
  if route.is_home() and not comes_free(route.windings, []) {
    bosuns = shortest_route(route.post_count, terms_met_by(route))
    expect bosuns is some(found) and found.length() <= route.length()
  }

  for (step, back) in [(Step.north, Step.south), (:south, :north), (:east, :west), (:west, :east)] {
    if route.steps.last() == back { continue }
    var longer = route
    longer.make(:step(step)) catch _ { continue }
    if longer.length() + longer.fathoms_from_home() <= fathoms {
      expect_never_beaten(longer, fathoms)
    }
  }
}

test "no route of up to 18 fathoms beats the bosun's for the terms that it meets" {
  expect_never_beaten(Route.new(each(1, 2, 3, 4)), 18)
}

// Whatever route wins a field, one of the hitches behaves as it does and is no longer.
test "in each field, only the shortest win can't be bettered, and its length can be chosen" {
  var game = Game.new(), wins = List<(Int, Text)>()
  _ = game.respond(
    each(List.filled_by(12, at => "field {at + 1}") + ["terms 4 free AC or BD stay AB or CD"])
  )
  _ = game.respond("rope 200")
  for hitch in hitches.lines() {
    for line in ["reset", hitch] { _ = game.respond(line) }
    verdict = game.respond("moor")
    if moored_length(verdict) is some(length) { wins.push((length, verdict)) }
  }

  shortest = wins.map(win => win.0).min() else panic("some hitch wins")
  _ = game.respond("reset")
  for (length, verdict) in wins {
    expect verdict.contains("The bosun can do no better.") == (length == shortest)
    expect game.respond("rope {length}").contains("\nRope used:    0 of {length} fathoms\n")
  }
}
