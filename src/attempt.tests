import ./voyage { stops }

test "the rope can be laid to its last fathom, and no further" {
  var attempt = Attempt.new(stops[0].field)
  attempt.lay(List.filled_by(6, at => Move.step(if at % 2 == 0 { :east } else { :west })))
  expect attempt.lay([:step(:north)]) fails :runs_out
  expect attempt.route.length() == 6
}

test "a line that leaves the field is refused, even if it comes back" {
  var attempt = Attempt.new(stops[0].field)
  expect attempt.lay([:step(:west), :step(:east)]) fails :off_the_field(:west)
  expect attempt.route.length() == 0
}

test "undo takes back each line in turn, and a reset too" (lines: List<List<Move>?>) {
  var attempt = Attempt.new(stops[stops.size - 1].field), routes = List<Route>()
  for line in lines {
    before = attempt.route
    if line is some(moves) {
      attempt.lay(moves) catch _ { continue }
    } else {
      attempt.reset()
    }

    routes.push(before)
  }

  for route in routes.reversed() {
    attempt.undo()
    expect attempt.route == route
  }

  expect attempt.undo() fails :nothing_to_undo
}
