// Playing the twelve fields. Setting terms is in own_fields.tests, and choosing a rope is in
// rope_lengths.tests.
import ./helpers { play, type_answer_in_steps, type_shown_answer }
import ./picture

// Looking around

expect Game.new().opening() == "{view.welcome}\n\n{view.help}\n\n{play(["look"])}"
expect play(["help"]) == view.help
expect play(["xyzzy"]).starts_with("That isn't a move")

test "a field shows the farmer's terms" {
  expect play(["look"]).lines()[2..4]
    == ["  Pull nothing: the ship must stay.", "  Pull A: the ship must come free."]
}

// Laying rope, and taking it back

test "each winding is recorded, and those that undo each other cancel" {
  expect play(["n e", "w e"]).lines().last_items(3) == [
    "Rope used:    4 of 6 fathoms, with 2 more to get home",
    "Windings:     A A' A",
    "Drawn tight:  A",
  ]
}

expect play(["e e"]) == "That goes off the east edge of the field. No rope was laid."
expect play(["s"]) == "That goes off the south edge of the field. No rope was laid."
expect play(["w"]) == "That goes off the west edge of the field. No rope was laid."
expect play(["n n"]) == "That goes off the north edge of the field. No rope was laid."
expect play(["field 4", "A D'"]) == "This field has no post D."
expect play(["B"]) == "This field has no post B."
expect play(["A A A"]).starts_with("The rope is too short")
expect play(["undo"]) == "There's nothing to undo."

test "a refused line leaves the rope as it was" {
  expect play(["n", each("e e", "A B", "A A A", "e x"), "look"]) == play(["n", "look"])
}

expect play(["A", "reset", "look"]) == play(["look"])
expect play(["A", "s w", "undo"]) == play(["A"])

// Pulling posts

expect play(["pull A B"]) == "This field has no post B."
expect play(["field 2", "pull A C D"]) == "This field has no post C."
expect play(["A", "pull A", "look"]) == play(["A", "look"])

// Mooring

expect play(["A", "moor"]).ends_with("\nType next to sail on.")
expect play(["n e s w", "moor"]).contains("MOORED, with 4 fathoms. The bosun can do no better.")
expect play(["ew A", "moor"]).contains("MOORED, with 6 fathoms. The bosun can do it in 4.")
expect play(["A A", "moor"]).starts_with("The rope is 2 fathoms too short to reach the ship.")

test "a route that's turned down shows the broken terms, and can be carried on" {
  expect play(["A A'", "moor"]).lines().last_items(3) == [
    "  BROKEN Pull nothing: the ship must stay.  Leaves nothing",
    "  met    Pull A: the ship must come free.   Leaves nothing",
    "The farmer says no. The rope is as you left it: go on, undo or reset.",
  ]
  expect play(["A A'", "moor", "look"]) == play(["A A'", "look"])
}

// Sailing

expect play(["field 12", "next"]).starts_with("Field 1 of 12")
expect play(["A", "moor", "field 12", "next"]).starts_with("Field 2 of 12")
expect play(["A", "field 1"]) == play(["A", "look"])
expect play(["A", "next", "undo"]) == "There's nothing to undo."

test "a field's number is checked" {
  expect play(["field {each(0, 13, Int.min_value())}"]) == "The fields are numbered from 1 to 12."
}

// The logbook, and the end of the voyage

test "the logbook keeps the shortest win, and no loss" {
  lines = ["ew A", "moor", "reset", "A", "moor", "reset", "ew A", "moor", "next", "moor", "fields"]
  expect play(lines).lines()[..2]
    == ["  1  The Lone Post           moored with 4 fathoms (the bosun: 4)", "  2  Belt and Braces"]
}

test "a shorter win is praised, and replaces a longer one in the logbook" {
  longer = ["field 9", "A B D' A' C D B' C'", "moor", "reset"]
  shorter = ["field 9", "D' B' A B C D B C' B' A'", "moor", "reset"]
  expect play(longer[..3]).contains("\nMOORED, with 32 fathoms. The bosun can do it in 30.\n")
  expect play(shorter[..3]).contains("\nMOORED, with 30 fathoms. The bosun can do no better.\n")

  both = each(longer[..] + shorter, shorter[..] + longer)
  expect play(both + ["fields"]).lines()[8]
    == "  9  Crossed Teams           moored with 30 fathoms (the bosun: 30)"
}

test "the answers that the game shows win the whole voyage" {
  var game = Game.new()
  for at in 0..stops.size {
    shown = game.respond("answer")
    _ = type_shown_answer(edit game)
    reply = game.respond("moor")
    length = stops[at].field.answer.length()
    expect shown.contains("The bosun's route takes {length} fathoms.")
    expect reply.contains("MOORED, with {length} fathoms. The bosun can do no better.")
    expect reply.ends_with(view.voyage_complete) == (at == stops.size - 1)
    _ = game.respond("next")
  }

  expect game.respond("next") == "{game.respond("fields")}\n{view.voyage_complete}"
}

test "the voyage ends with the last field to be won, whichever that is" {
  var game = Game.new()
  first = each(0..stops.size)
  for won in 1..=stops.size {
    at = (first + won - 1) % stops.size
    _ = game.sail_to(at)
    type_answer_in_steps(edit game, stops[at])
    expect game.respond("moor").ends_with("Well sailed!") == (won == stops.size)
  }
}

// Hints and answers

expect play(["next", "hint"]).starts_with("Each post needs a winding")

test "each field has its own hint, and draws its own answer" {
  at = each(0..stops.size)
  expect play(["field {at + 1}", "hint"]) == stops[at].hint
  expect play(["field {at + 1}", "answer"]).starts_with(picture.draw(stops[at].field.answer))
}

test "typing what the first hint says wins the field" {
  (_, some(advice)) = stops[0].hint.cut_text("type ") else panic("the hint says what to type")
  expect play([advice.cut(',').0, "moor"]).contains("MOORED")
}

test "a hint that counts the windings agrees with the answer" {
  (at, word, count) = each((10, "ten", 10), (11, "sixteen", 16))
  expect stops[at].hint.ends_with("It takes {word} windings.")
  expect stops[at].field.answer.windings.size == count
}

test "the plain route that a hint leads to fits the rope too" {
  (number, moves) = each(
    (8, "A B A' B' C D C' D'"),
    (9, "A C B D C' A' D' B'"),
    (11, "A B A' B' C B A B' A' C'"),
    (12, "A B A' B' C D C' D' B A B' A' D C D' C'"),
  )

  expect play(["field {number}", moves, "moor"]).contains("MOORED")
}

// Any commands at all

type FieldIndex = Int where 0 <= it < stops.size

test "no commands make the game panic" (at: FieldIndex, commands: List<Command>) {
  var game = Game.new()
  _ = game.sail_to(at)
  for command in commands {
    _ = game.obey(command) catch _ { continue }
  }
}
