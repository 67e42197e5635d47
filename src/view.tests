import ./helpers { traced }

test "a pull shows each pair as it cancels" {
  lines = pull(traced("A C B C' A'"), [:b]).lines().map(line => "{line}")
  expect lines[..5] == [
    "Suppose that you tie off, and the farmer pulls B.",
    "Windings:     A C B C' A'",
    "That leaves:  A (C C') A'",
    "         to:  (A A')",
    "         to:  nothing",
  ]
  expect lines[lines.size - 1].ends_with("The ship comes free.")
}

test "a pull that leaves windings shows the rope that still holds" {
  reply = pull(traced("A B A' B' C"), [:a])
  expect reply.contains(picture.draw(traced("C s w w w"), [:a]))
  expect reply.ends_with("The ship stays.")
}

test "the pairs that are shown end in what the judge finds" (windings: List<Winding>) {
  lines = cancellations(windings)
  expect lines.last() == labels(cancel(windings))
  expect 2 * (lines.size - 1) == windings.size - cancel(windings).size
}

test "the help lists terms after fields" {
  at = help.lines().find_where(line => line.starts_with("fields ")) else panic("fields is listed")
  expect help.lines()[at + 1]
    == "terms      set a field of your own, as in terms 3 free A or B C stay B"
}

test "the help lists rope after undo" {
  at = help.lines().find_where(line => line.starts_with("undo ")) else panic("undo is listed")
  expect help.lines()[at + 1]
    == "rope       choose how many fathoms you have in this field, as in rope 20"
}
