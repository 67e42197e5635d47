import ./voyage { stops }

fn to_and_fro(fathoms: Int) -> List<Move> {
  List.filled_by(fathoms, at => Move.step(if at % 2 == 0 { :east } else { :west }))
}

test "the rope can be laid to its last fathom, and no further" {
  var attempt = Attempt.new(stops[0].field)
  attempt.lay(to_and_fro(6))
  expect attempt.lay([:step(:north)]) fails :rope_runs_out
  expect attempt.route.length() == 6
}

test "a line that leaves the field is refused, even if it comes back" {
  var attempt = Attempt.new(stops[0].field)
  expect attempt.lay([:step(:west), :step(:east)]) fails :off_the_field(:west)
  expect attempt.route.length() == 0
}

test "undo takes back each line in turn, and a reset too" (lines: List<List<Move>?>) {
  var attempt = Attempt.new(stops[stops.size - 1].field), routes = List<Route>()
  for line in lines {
    before = attempt.route
    if line is some(moves) {
      attempt.lay(moves) catch _ { continue }
    } else {
      attempt.reset()
    }

    routes.push(before)
  }

  for route in routes.reversed() {
    attempt.undo()
    expect attempt.route == route
  }

  expect attempt.undo() fails :nothing_to_undo
}

test "a chosen rope can be laid to its last fathom, and no further" {
  length: RopeLength = each(4, 5, 7, 200)
  var attempt = Attempt.new(stops[0].field)
  attempt.choose_rope(length)
  attempt.lay(to_and_fro(length))
  expect attempt.lay([:step(:north)]) fails :rope_runs_out
}

test "mooring goes by the chosen rope" {
  var attempt = Attempt.new(stops[0].field)
  attempt.choose_rope(7)
  attempt.lay(to_and_fro(4) + [:step(:north), :step(:east)])
  expect attempt.moor() is :too_long(_)
  attempt.choose_rope(8)
  expect attempt.moor() is :won(_)
}

test "a rope can't be shorter than the known answer, or than what's laid" {
  var attempt = Attempt.new(stops[0].field)
  expect attempt.choose_rope(3) fails :too_short_for_answer(4)
  attempt.lay(to_and_fro(5))
  expect attempt.choose_rope(4) fails :too_short_for_route(5)
  expect attempt.rope == 6
  attempt.choose_rope(5)
}

test "undo brings back a route only if it fits the rope" {
  var attempt = Attempt.new(stops[0].field)
  attempt.lay(to_and_fro(5))
  attempt.reset()
  attempt.choose_rope(4)
  expect attempt.undo() fails :too_short_to_undo(5)
  attempt.choose_rope(5)
  attempt.undo()
  expect attempt.route.length() == 5 and attempt.rope == 5
}
