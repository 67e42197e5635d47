// Finds a shortest route for any terms.
//
// A rope on four posts can behave in only 166 ways, going by which pulls free it. hitches.txt has
// the shortest route for each of them, from the shortest of all to the longest, so the first one
// that meets some terms is a shortest route for those. slow/shortest.stet finds and checks them.
part bosun_proofs

import ./commands { read_moves }
import ./field { Term, meets, meets_every_term }
import ./route { PostCount, Route }
import ./windings { Post, comes_free, frees, is_subset, is_within, pulling_more_never_catches }

const hitches: Str = embed "hitches.txt"

// The last hitch takes this many fathoms, so no field's answer takes more.
pub const longest_hitch = 58

// Returns none if the hitch winds a post that the field doesn't have.
fn tie(hitch: Str, post_count: PostCount) -> Route? {
  claim if result is some(route) { route.post_count == post_count and route.is_home() }

  var route = Route.new(post_count)
  for move in read_moves(hitch) else panic("a hitch is written as moves") {
    route.make(move) catch _ { return none }
  }

  route.go_home()
  route
}

// The hitches that can be tied in a field of some size.
type Book { post_count: PostCount, routes: List<Route>, behaviors: List<Behavior> }
  claim every route in @routes { route.post_count == @post_count and route.is_home() }
  claim every route in @routes { route.steps.size <= longest_hitch }
  claim @routes.map(route => route.steps.size).is_sorted()
  claim @behaviors.size == @routes.size
  claim every at, route in @routes { behaves(route, @behaviors[at]) }
  claim is_complete(@behaviors, @post_count)

// This is worked out as the program is built, so a missing or misplaced hitch stops the build.
fn Book.new(post_count: PostCount) -> Book {
  routes = hitches.lines().filter_map(hitch => tie(hitch, post_count))
  if not routes.map(route => route.length()).is_sorted() { panic("the shortest come first") }
  if routes.any(route => route.length() > longest_hitch) { panic("none is past longest_hitch") }
  behaviors = routes.map(route => behavior_of(route))
  if not check_complete(behaviors, post_count) { panic("there's a hitch for every behavior") }
  Book { post_count, routes, behaviors }
}

const books: [Book; 4] = [Book.new(1), Book.new(2), Book.new(3), Book.new(4)]

// None of the hitches that meet these terms is shorter than the route.
pub spec fn is_unbeaten(route: Route, terms: [Term]) -> Bool {
  every hitch in books[route.post_count - 1].routes {
    if meets(hitch, terms) { route.steps.size <= hitch.steps.size }
  }
}

pub fn shortest_route(post_count: PostCount, terms: [Term]) -> Route? {
  claim (result is not none) == has_hitch_for(post_count, terms)
  claim if result is some(route) {
    route.post_count == post_count and route.is_home() and meets(route, terms)
  }

  claim if result is some(route) {
    is_unbeaten(route, terms) and route.steps.size <= longest_hitch
  }

  books[post_count - 1].routes.first_where(route => meets_every_term(route, terms))
}
