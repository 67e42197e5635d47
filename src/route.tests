import math { tau }
import ./windings { labels }

fn walked(post_count: PostCount, steps: [Step]) -> Route {
  var route = Route.new(post_count)
  for step in steps { route.make(:step(step)) }
  route
}

expect labels(walked(1, [:north, :east, :south, :west]).windings) == "A"
expect labels(walked(1, [:east, :north, :west, :south]).windings) == "A'"
expect labels(walked(2, [:east, :east, :west, :west]).windings) == "nothing"
expect labels(walked(2, [:north, :east, :east, :west]).windings) == "A B B'"

test "the anchor can't leave the field" {
  expect walked(1, [:west]) fails :off_the_field(:west)
  expect walked(1, [:south]) fails :off_the_field(:south)
  expect walked(1, [:north, :north]) fails :off_the_field(:north)
  expect walked(1, [:east, :east]) fails :off_the_field(:east)
}

test "a post that isn't in the field can't be wound" {
  var route = Route.new(2)
  expect route.make(:wind(Winding { post: :c, is_clockwise: true })) fails :no_such_post(:c)
}

test "winding takes the shortest way" {
  wound = [Winding { post: :a, is_clockwise: true }, Winding { post: :b, is_clockwise: true }]
  expect loop_through(2, wound).steps == [:north, :east, :east, :south, :west, :west]
  expect loop_through(2, wound.reversed()).length() == 10
}

// Counts clockwise turns by adding up the angles that a watcher on the post turns through.
fn turns_seen_from(post: Post, steps: [Step]) -> F64 {
  var x = -0.5 - F64(Int(post)), y = -0.5, angle = 0.0
  for step in steps {
    (to_x, to_y) = match step {
      :north => (x, y + 1.0)
      :south => (x, y - 1.0)
      :east => (x + 1.0, y)
      :west => (x - 1.0, y)
    }

    angle += (y * to_x - x * to_y).atan2(x * to_x + y * to_y)
    x = to_x
    y = to_y
  }

  (angle / tau).round()
}

test "the windings add up to the turns that each post sees" (moves: List<Move>) {
  var route = Route.new(4)
  for move in moves {
    route.make(move) catch :off_the_field(_) {}
  }

  route.go_home()
  for post in Post.all {
    on_post = route.windings.filter(winding => winding.post == post)
    turns = on_post.sum(winding => if winding.is_clockwise { 1 } else { -1 })
    expect F64(turns) == turns_seen_from(post, route.steps)
  }
}
