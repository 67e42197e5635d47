// Why the bosun has a hitch for any terms that don't clash.
//
// The build checks that, from any hitch, there's another that's freed by one more group and by
// nothing else new. So adding a player's free groups one at a time leads to a hitch that's freed by
// just the pulls that include one of them.
part of bosun

const pulls: [List<Post>; 16] = [
  [],
  [:a],
  [:b],
  [:a, :b],
  [:c],
  [:a, :c],
  [:b, :c],
  [:a, :b, :c],
  [:d],
  [:a, :d],
  [:b, :d],
  [:a, :b, :d],
  [:c, :d],
  [:a, :c, :d],
  [:b, :c, :d],
  [:a, :b, :c, :d],
]

// Where these posts are among the pulls, whatever their order.
spec fn place_of(posts: [Post]) -> Int {
  claim 0 <= result < 16
  claim every post: Post { pulls[result].has(post) == posts.has(post) }

  (if posts.has(:a) { 1 } else { 0 })
    + (if posts.has(:b) { 2 } else { 0 })
    + (if posts.has(:c) { 4 } else { 0 })
    + (if posts.has(:d) { 8 } else { 0 })
}

pub spec fn is_group(posts: [Post], post_count: Int) -> Bool {
  posts.size > 0 and every post in posts { Int(post) < post_count }
}

// A behavior says whether each of the pulls frees the ship.
type Behavior = List<Bool> where it.size == 16

const never_free: Behavior = List.filled(16, false)

spec fn behaves(route: Route, behavior: Behavior) -> Bool {
  every at in 0..16 { frees(route.windings, pulls[at]) == behavior[at] }
}

fn behavior_of(route: Route) -> Behavior {
  claim behaves(route, result)

  pulls.map(pulled => comes_free(route.windings, pulled))
}

fn widened(behavior: Behavior, group: [Post]) -> Behavior {
  claim every at in 0..16 { result[at] == (behavior[at] or is_within(group, pulls[at])) }

  List.filled_by(16, at => behavior[at] or is_subset(group, pulls[at]))
}

spec fn is_complete(known: [Behavior], post_count: Int) -> Bool {
  every group in pulls {
    if is_group(group, post_count) {
      known.has(widened(never_free, group))
        and every behavior in known { known.has(widened(behavior, group)) }
    }
  }
}

fn check_complete(known: [Behavior], post_count: Int) -> Bool {
  claim if result { is_complete(known, post_count) }

  pulls.all(group => {
    if group.is_empty() or group.any(post => Int(post) >= post_count) { return true }
    known.has(widened(never_free, group))
      and known.all(behavior => known.has(widened(behavior, group)))
  })
}

pub spec fn any_is_within(groups: [List<Post>], pulled: [Post]) -> Bool {
  any group in groups { is_within(group, pulled) }
}

// The behavior of a rope that's freed by just the pulls that include one of the groups.
spec fn freed_by(groups: [List<Post>]) -> Behavior {
  claim every at in 0..16 { result[at] == any_is_within(groups, pulls[at]) }

  last = groups.last() else return never_free
  widened(freed_by(groups[..groups.size - 1]), pulls[place_of(last)])
}

proof fn behavior_is_known(book: Book, groups: [List<Post>]) {
  require groups.size > 0, every group in groups { is_group(group, book.post_count) }
  claim book.behaviors.has(freed_by(groups))

  if groups.size > 1 { behavior_is_known(book, groups[..groups.size - 1]) }
  prove is_group(pulls[place_of(groups[groups.size - 1])], book.post_count)
}

pub spec fn has_hitch_for(post_count: PostCount, terms: [Term]) -> Bool {
  any route in books[post_count - 1].routes { meets(route, terms) }
}

pub proof fn some_hitch_meets(post_count: PostCount, groups: [List<Post>], terms: [Term]) {
  require groups.size > 0, every group in groups { is_group(group, post_count) }
  require every term in terms { term.must_come_free == any_is_within(groups, term.pulled) }
  claim has_hitch_for(post_count, terms)

  book = books[post_count - 1]
  prove book.post_count == post_count
  behavior_is_known(book, groups)
  if book.behaviors.find(freed_by(groups)) is some(at) {
    route = book.routes[at]

    // This is the hitch that just these groups free.
    prove behaves(route, freed_by(groups))
    prove every term in terms { frees(route.windings, term.pulled) == term.must_come_free } by {
      // Each of these pulls includes the other, so both free the ship or neither does.
      twin = pulls[place_of(term.pulled)]
      pulling_more_never_catches(route.windings, twin, term.pulled)
      pulling_more_never_catches(route.windings, term.pulled, twin)
      prove any_is_within(groups, twin) == any_is_within(groups, term.pulled)
    }
  }
}
