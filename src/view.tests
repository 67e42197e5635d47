import ./commands { read_command }
import ./helpers { traced }

test "a pull shows each pair as it cancels" {
  lines = pull(traced("A C B C' A'"), [:b]).lines().map(line => "{line}")
  expect lines[..5] == [
    "Suppose that you tie off, and the farmer pulls B.",
    "Windings:     A C B C' A'",
    "That leaves:  A (C C') A'",
    "         to:  (A A')",
    "         to:  nothing",
  ]
  expect lines[lines.size - 1].ends_with("The ship comes free.")
}

test "a pull that leaves windings shows the rope that still holds" {
  reply = pull(traced("A B A' B' C"), [:a])
  expect reply.contains(picture.draw(traced("C s w w w"), [:a]))
  expect reply.ends_with("The ship stays.")
}

test "the pairs that are shown end in what the judge finds" (windings: List<Winding>) {
  lines = cancellations(windings)
  expect lines.last() == labels(cancel(windings))
  expect 2 * (lines.size - 1) == windings.size - cancel(windings).size
}

// sessions/short_commands.txt has the whole help, word for word.
test "the help lists the commands in order, and each of its examples can be read" {
  rows = help.split_text("\n\n")[0].lines()
  expect rows.map(row => row.first_bytes(11).trim()).join(", ")
    == "n s e w, A  A', pull A C, moor, undo, rope, look, hint, fields, terms, help"

  examples = rows.filter_map(row => row.cut_text(" as in ").1)
  expect examples == ["rope 20", "field 3", "terms 3 free A or B C stay B"]
  for example in examples { expect read_command(example) succeeds }
}
