const clockwise_a = Move.wind(Winding { post: :a, is_clockwise: true })
const counterclockwise_b = Move.wind(Winding { post: :b, is_clockwise: false })

expect read_moves("North e  sw") == [:step(:north), :step(:east), :step(:south), :step(:west)]
expect read_moves("A B'") == [clockwise_a, counterclockwise_b]
expect read_moves("b’a, s") == [counterclockwise_b, clockwise_a, :step(:south)]

test "a line with anything else in it isn't a route" {
  expect read_moves(each("A x", "A''", "'", "A '", "n'", "é", "Aé", "norther")) is none
}

test "moves read back as they're written" (moves: List<Move>, has_spaces: Bool) {
  words = moves.map(move => match move {
    :step(step) => "{step.name.first_bytes(1)}"
    :wind(winding) => winding.label()
  })

  expect read_moves(words.join(if has_spaces { " " } else { "" })) == moves
}

expect read_command("  UNDO ") == :undo
expect read_command("") == :look
expect read_command("a") == :trace([clockwise_a])
expect read_command("undo it") is none
expect read_command("pull C, A and ca") == :pull([:a, :c])
expect read_command("field 12") == :field(12)
expect read_command("pull nothing") == :pull([])
expect read_command("pull A'") is none

test "no text makes the reader panic" (text: Text) { _ = read_command(text) }
