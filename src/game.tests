import ./helpers { game_after, play, type_answer_in_steps, type_shown_answer }
import ./picture

test "each winding is recorded, and those that undo each other cancel" {
  expect play(["n e", "w e"]).lines().last_items(3) == [
    "Rope used:    4 of 6 fathoms, with 2 more to get home",
    "Windings:     A A' A",
    "Drawn tight:  A",
  ]
}

test "a field shows the farmer's terms" {
  expect play(["look"]).lines()[2..4]
    == ["  Pull nothing: the ship must stay.", "  Pull A: the ship must come free."]
}

expect play(["e e"]) == "That goes off the east edge of the field. No rope was laid."
expect play(["s"]) == "That goes off the south edge of the field. No rope was laid."
expect play(["w"]) == "That goes off the west edge of the field. No rope was laid."
expect play(["n n"]) == "That goes off the north edge of the field. No rope was laid."
expect play(["field 4", "A D'"]) == "This field has no post D."
expect play(["B"]) == "This field has no post B."
expect play(["A A A"]).starts_with("The rope is too short")
expect play(["undo"]) == "There's nothing to undo."
expect play(["xyzzy"]).starts_with("That isn't a move")

test "a refused line leaves the rope as it was" {
  expect play(["n", each("e e", "A B", "A A A", "e x"), "look"]) == play(["n", "look"])
}

expect play(["A", "reset", "look"]) == play(["look"])
expect play(["A", "s w", "undo"]) == play(["A"])

expect play(["pull A B"]) == "This field has no post B."
expect play(["field 2", "pull A C D"]) == "This field has no post C."
expect play(["A", "pull A", "look"]) == play(["A", "look"])

expect play(["n e s w", "moor"]).contains("MOORED, with 4 fathoms. The bosun can do no better.")
expect play(["ew A", "moor"]).contains("MOORED, with 6 fathoms. The bosun can do it in 4.")
expect play(["A A", "moor"]).starts_with("The rope is 2 fathoms too short to reach the ship.")

test "a route that's turned down shows the broken terms, and can be carried on" {
  expect play(["A A'", "moor"]).lines().last_items(3) == [
    "  BROKEN Pull nothing: the ship must stay.  Leaves nothing",
    "  met    Pull A: the ship must come free.   Leaves nothing",
    "The farmer says no. The rope is as you left it: go on, undo or reset.",
  ]
  expect play(["A A'", "moor", "look"]) == play(["A A'", "look"])
}

expect play(["A", "moor"]).ends_with("\nType next to sail on.")
expect play(["help"]) == view.help
expect play(["next", "hint"]).starts_with("Each post needs a winding")
expect play(["field 12", "next"]).starts_with("Field 1 of 12")
expect play(["A", "moor", "field 12", "next"]).starts_with("Field 2 of 12")
expect play(["A", "field 1"]) == play(["A", "look"])
expect play(["A", "next", "undo"]) == "There's nothing to undo."

expect Game.new().opening() == "{view.welcome}\n\n{view.help}\n\n{play(["look"])}"

test "each field has its own hint, and draws its own answer" {
  at = each(0..stops.size)
  expect play(["field {at + 1}", "hint"]) == stops[at].hint
  expect play(["field {at + 1}", "answer"]).starts_with(picture.draw(stops[at].field.answer))
}

test "a field's number is checked" {
  expect play(["field {each(0, 13, Int.min_value())}"]) == "The fields are numbered from 1 to 12."
}

test "the logbook keeps the shortest win, and no loss" {
  lines = ["ew A", "moor", "reset", "A", "moor", "reset", "ew A", "moor", "next", "moor", "fields"]
  expect play(lines).lines()[..2]
    == ["  1  The Lone Post           moored with 4 fathoms (the bosun: 4)", "  2  Belt and Braces"]
}

test "a shorter win is praised, and replaces a longer one in the logbook" {
  longer = ["field 9", "A B D' A' C D B' C'", "moor", "reset"]
  shorter = ["field 9", "D' B' A B C D B C' B' A'", "moor", "reset"]
  expect play(longer[..3]).contains("\nMOORED, with 32 fathoms. The bosun can do it in 30.\n")
  expect play(shorter[..3]).contains("\nMOORED, with 30 fathoms. The bosun can do no better.\n")

  both = each(longer[..] + shorter, shorter[..] + longer)
  expect play(both + ["fields"]).lines()[8]
    == "  9  Crossed Teams           moored with 30 fathoms (the bosun: 30)"
}

test "the answers that the game shows win the whole voyage" {
  var game = Game.new()
  for at in 0..stops.size {
    shown = game.respond("answer")
    _ = type_shown_answer(edit game)
    reply = game.respond("moor")
    length = stops[at].field.answer.length()
    expect shown.contains("The bosun's route takes {length} fathoms.")
    expect reply.contains("MOORED, with {length} fathoms. The bosun can do no better.")
    expect reply.ends_with(view.voyage_complete) == (at == stops.size - 1)
    _ = game.respond("next")
  }

  expect game.respond("next") == "{game.respond("fields")}\n{view.voyage_complete}"
}

test "the voyage ends with the last field to be won, whichever that is" {
  var game = Game.new()
  first = each(0..stops.size)
  for won in 1..=stops.size {
    at = (first + won - 1) % stops.size
    _ = game.sail_to(at)
    type_answer_in_steps(edit game, stops[at])
    expect game.respond("moor").ends_with("Well sailed!") == (won == stops.size)
  }
}

type FieldIndex = Int where 0 <= it < stops.size

test "no commands make the game panic" (at: FieldIndex, commands: List<Command>) {
  var game = Game.new()
  _ = game.sail_to(at)
  for command in commands {
    _ = game.obey(command) catch _ { continue }
  }
}

test "typing what the first hint says wins the field" {
  (_, some(advice)) = stops[0].hint.cut_text("type ") else panic("the hint says what to type")
  expect play([advice.cut(',').0, "moor"]).contains("MOORED")
}

test "a hint that counts the windings agrees with the answer" {
  (at, word, count) = each((10, "ten", 10), (11, "sixteen", 16))
  expect stops[at].hint.ends_with("It takes {word} windings.")
  expect stops[at].field.answer.windings.size == count
}

test "the plain route that a hint leads to fits the rope too" {
  (number, moves) = each(
    (8, "A B A' B' C D C' D'"),
    (9, "A C B D C' A' D' B'"),
    (11, "A B A' B' C B A B' A' C'"),
    (12, "A B A' B' C D C' D' B A B' A' D C D' C'"),
  )

  expect play(["field {number}", moves, "moor"]).contains("MOORED")
}

test "terms make field 13, and sail there" {
  expect play(["terms 3 free C B or A or BC stay B"]).lines()[..6] == [
    "Field 13: Your Own Terms",
    `"Your field, your terms. Now meet them."`,
    "  Pull nothing: the ship must stay.",
    "  Pull B and C: the ship must come free.",
    "  Pull A: the ship must come free.",
    "  Pull B: the ship must stay.",
  ]
}

test "refused terms say why, and change nothing" {
  (line, reply) = each(
    ("terms", "Set terms like this: terms 3 free A or B C stay B"),
    ("terms 5 free A", "A field has from 1 to 4 posts."),
    ("terms 0 free D", "A field has from 1 to 4 posts."),
    ("terms 2 free D or C", "That field would have no post C."),
    ("terms 2 free A stay A or B A", "No rope holds once every post is pulled."),
    (
      "terms 4 free C D or B or A stay A C or B D or B",
      "No rope can meet both of these terms:\n"
        + "  Pull B: the ship must come free.\n"
        + "  Pull B and D: the ship must stay.",
    ),
  )

  var game = game_after(["terms 2 free A", "A", "moor"])
  before = game
  expect game.respond(line) == reply and game == before
}

test "the same terms in any order are the same field, and any others are a new one" {
  first = ["terms 4 free A or BC stay B or D", "A B"]
  same = "terms 4 free c and b or a or a stay d or b"
  expect play(first[..] + [same]) == play(first[..] + ["look"])
  expect play(first[..] + ["terms 1 free A", same]) == play(first[..1])

  other = each(
    "terms 4 free A or BC stay B",
    "terms 4 free A or BC stay B or C or D",
    "terms 4 free A or BC or D stay B",
    "terms 4 free A or BC or AB stay B or D",
  )

  expect play(first[..] + [other]).starts_with("Field 14: ")
  expect play(["terms 2 free A", "terms 3 free A"]).starts_with("Field 14: ")
  expect play(["terms 1 free A"]).starts_with("Field 13: ")
}

expect play(["terms 3 free A or B C stay B", "hint"])
  == "The bosun's route has 6 windings, and starts with A."

expect play(["terms 3 free C", "hint"]) == "The bosun's route has 1 winding, and starts with C."
expect play(["terms 1 free A", "field 14"]) == "The fields are numbered from 1 to 13."
expect play(["terms 1 free A", "field 2", "field 13"]) == play(["terms 1 free A"])
expect play(["terms 1 free A", "A", "moor"]).ends_with("fathoms. The bosun can do no better.")

test "the logbook names a player's fields by their terms, and keeps every win" {
  lines = ["A", "moor", "terms 1 free A", "ew A", "moor", "terms 3 free C or BA stay B or A"]
  book = play(
    lines[..] + ["A B C A' B' C'", "undo", "A B C B' A' C'", "moor", "terms 2 free B", "fields"]
  )
  expect book.lines()[0] == "  1  The Lone Post           moored with 4 fathoms (the bosun: 4)"
  expect book.lines()[12..] == [
    " 13  1 free A                moored with 6 fathoms (the bosun: 4)",
    " 14  3 free C or AB stay B or A  moored with 18 fathoms (the bosun: 18)",
    " 15  2 free B",
  ]
}

test "next never goes to a player's field, and goes from one to the lowest that's unwon" {
  own = ["terms 1 free A", "terms 2 free A", "terms 3 free A"]
  from = "field {each(12, 13, 14, 15)}"
  expect play(own[..] + [from, "next"]).starts_with("Field 1 of 12: ")
  expect play(["A", "moor"] + own[..] + [from, "next"]).starts_with("Field 2 of 12: ")
}

test "the twelve alone complete the voyage" {
  var game = game_after(["terms 2 free A", "terms 1 free A", "A", "moor"])
  for at, stop in stops {
    _ = game.respond("next")
    type_answer_in_steps(edit game, stop)
    expect game.respond("moor").ends_with(view.voyage_complete) == (at == stops.size - 1)
  }

  _ = game.respond("field 13")
  expect game.respond("next") == "{game.respond("fields")}\n{view.voyage_complete}"
  expect game.respond("look").starts_with("Field 13: ")
  _ = game.respond("A")
  expect game.respond("moor").ends_with("The bosun can do no better.")
}

expect play(["field 2", "A B", "rope 21"]) == play(["field 2", "A B"]).replace("of 10 ", "of 21 ")
expect play(["rope 9", "A A", "moor"]).contains("MOORED, with 8 fathoms.")
expect play(["rope 5", "ew A", "moor"]).starts_with("The rope is 1 fathom too short")
expect play(["rope 9", "undo"]) == "There's nothing to undo."
expect play(["A", "reset", "rope 9", "undo"]) == play(["rope 9", "A"])
expect play(["rope 9", "next", "field 1"]) == play(["look"])

test "a rope that's refused, or is too short for an undo, says why and changes nothing" {
  (line, reply) = each(
    ("rope", "Choose a rope like this: rope 20"),
    ("rope 201", "The ship carries only 200 fathoms of rope."),
    ("rope 0", "The bosun's route takes 4 fathoms, so the rope can't be shorter than that."),
    ("rope 3", "The bosun's route takes 4 fathoms, so the rope can't be shorter than that."),
    ("rope 5", "You've already laid 6 fathoms. Try undo or reset first."),
  )

  var game = game_after(["rope 9", "A", "moor", "A"])
  before = game
  expect game.respond(line) == reply and game == before

  for later in ["reset", "rope 5"] { _ = game.respond(later) }
  shortened = game
  expect game.respond("undo")
    == "The rope is too short to bring back those 6 fathoms. Try rope 6 first."
  expect game == shortened
}

test "the shortest rope that each field allows is just enough for the answer that's shown" {
  sail = if each(true, false) { "field {each(1..=12)}" } else { "terms 3 free A or B C stay B" }
  var game = game_after([sail])
  (answer, hint) = (game.respond("answer"), game.respond("hint"))
  least = game.attempt.field.answer.length()
  expect game.respond("rope {least - 1}").starts_with("The bosun's route takes {least} fathoms, so")
  expect game.respond("rope {least}").contains("\nRope used:    0 of {least} fathoms\n")
  expect game.respond("answer") == answer and game.respond("hint") == hint

  _ = type_shown_answer(edit game)
  expect game.respond("moor").contains("MOORED, with {least} fathoms.")
}

test "wins with more than the usual rope complete the voyage" {
  var game = Game.new()
  for at, stop in stops {
    _ = game.respond("rope 200")
    _ = game.respond("ew".repeat((200 - stop.field.answer.length()) / 2))
    type_answer_in_steps(edit game, stop)
    expect game.respond("moor").ends_with(view.voyage_complete) == (at == stops.size - 1)
    _ = game.respond("next")
  }

  expect game.respond("fields").count("moored with 200 fathoms") == 12
}
