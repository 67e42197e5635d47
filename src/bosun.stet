// Finds the bosun's route for terms that a player sets.
//
// A rope on four posts can behave in only 166 ways, going by which pulls free it. hitches.txt has
// the shortest route for each of them, from the shortest of all to the longest, so the first one
// that meets some terms is a shortest route for those. slow/shortest.stet finds and checks them.
import ./commands { read_moves }
import ./field { Term }
import ./route { PostCount, Route }

const hitches: Str = embed "hitches.txt"

// Returns none if the hitch winds a post that the field doesn't have.
fn tie(hitch: Str, post_count: PostCount) -> Route? {
  var route = Route.new(post_count)
  for move in read_moves(hitch) else panic("a hitch is written as moves") {
    route.make(move) catch _ { return none }
  }

  route.go_home()
  route
}

// The hitches that can be tied in a field of some size.
type Book { routes: List<Route> }

fn Book.new(post_count: PostCount) -> Book {
  Book { routes: hitches.lines().filter_map(hitch => tie(hitch, post_count)) }
}

const books: [Book; 4] = [Book.new(1), Book.new(2), Book.new(3), Book.new(4)]

pub fn shortest_route(post_count: PostCount, terms: [Term]) -> Route? {
  books[post_count - 1].routes.first_where(route => terms.all(term => term.is_met_by(route)))
}
