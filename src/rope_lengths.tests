// Choosing a rope: first examples, and then generated play against a model.
import ./game { Game }
import ./helpers { game_after, play, type_answer_in_steps, type_shown_answer }
import ./view
import ./voyage { stops }

expect play(["field 2", "A B", "rope 21"]) == play(["field 2", "A B"]).replace("of 10 ", "of 21 ")
expect play(["rope 9", "A A", "moor"]).contains("MOORED, with 8 fathoms.")
expect play(["rope 5", "ew A", "moor"]).starts_with("The rope is 1 fathom too short")
expect play(["rope 9", "undo"]) == "There's nothing to undo."
expect play(["A", "reset", "rope 9", "undo"]) == play(["rope 9", "A"])
expect play(["rope 9", "next", "field 1"]) == play(["look"])

test "a rope that's refused, or is too short for an undo, says why and changes nothing" {
  (line, reply) = each(
    ("rope", "Choose a rope like this: rope 20"),
    ("rope 201", "The ship carries only 200 fathoms of rope."),
    ("rope 0", "The bosun's route takes 4 fathoms, so the rope can't be shorter than that."),
    ("rope 3", "The bosun's route takes 4 fathoms, so the rope can't be shorter than that."),
    ("rope 5", "You've already laid 6 fathoms. Try undo or reset first."),
  )

  var game = game_after(["rope 9", "A", "moor", "A"])
  before = game
  expect game.respond(line) == reply and game == before

  for later in ["reset", "rope 5"] { _ = game.respond(later) }
  shortened = game
  expect game.respond("undo")
    == "The rope is too short to bring back those 6 fathoms. Try rope 6 first."
  expect game == shortened
}

test "the shortest rope that each field allows is just enough for the answer that's shown" {
  voyage = List.filled_by(12, at => ("field {at + 1}", stops[at].field.answer.length()))
  (sail, least) = each(voyage + [("terms 3 free A or B C stay B", 18)])
  var game = game_after([sail])
  (answer, hint) = (game.respond("answer"), game.respond("hint"))
  expect game.respond("rope {least - 1}").starts_with("The bosun's route takes {least} fathoms, so")
  expect game.respond("rope {least}").contains("\nRope used:    0 of {least} fathoms\n")
  expect game.respond("answer") == answer and game.respond("hint") == hint

  _ = type_shown_answer(edit game)
  expect game.respond("moor").contains("MOORED, with {least} fathoms.")
}

test "wins with more than the usual rope complete the voyage" {
  var game = Game.new()
  for at, stop in stops {
    _ = game.respond("rope 200")
    _ = game.respond("ew".repeat((200 - stop.field.answer.length()) / 2))
    type_answer_in_steps(edit game, stop)
    expect game.respond("moor").ends_with(view.voyage_complete) == (at == stops.size - 1)
    _ = game.respond("next")
  }

  expect game.respond("fields").count("moored with 200 fathoms") == 12
}

// The rest of this file types generated play into the game, and checks each reply against a plain
// model that was written from the rules in README.md and NOTES.md. The model only counts fathoms.
type Fathoms = Int where 0 <= it <= 15
type Place = Int where 0 <= it <= 2
type Action = rope(Fathoms) | far_rope(u8) | lay(Fathoms) | undo | reset | moor | sail(Place)

// Fields 1 and 2, and one of the player's own.
const sailings: List<Text> = ["field 1", "field 2", "terms 2 free B"]
const usual_ropes = [6, 10, 10]
const answers = [4, 6, 6]

// Moves go to and fro beside the ship, so an odd count leaves one fathom to get home.
type Model { place: Int = 0, rope: Int = 6, laid: Int = 0, earlier: List<Int> = [] }

fn Model.line(self, action: Action) -> Text {
  match action {
    :rope(length) => "rope {length}"
    :far_rope(length) => "rope {length}"
    :lay(extra) => List.filled_by(extra + 1, at => ["e", "w"][(@laid + at) % 2]).join(" ")
    :undo => "undo"
    :reset => "reset"
    :moor => "moor"
    :sail(place) => sailings[place]
  }
}

fn Model.shown(self) -> Text {
  way_home = if @laid % 2 == 1 { ", with 1 more to get home" } else { "" }
  "\nRope used:    {@laid} of {@rope} fathoms{way_home}\n"
}

fn Model.choose(edit self, length: Int) -> Text {
  if length > 200 { return "The ship carries only 200 fathoms of rope." }
  if length < answers[@place] {
    return "The bosun's route takes {answers[@place]} fathoms, so"
  }

  if length < @laid { return "You've already laid {@laid} fathoms." }
  @rope = length
  @shown()
}

// Returns some words that the reply has to have.
fn Model.act(edit self, action: Action) -> Text {
  match action {
    :rope(length) => return @choose(length)
    :far_rope(length) => return @choose(length)
    :lay(extra) => {
      if @laid + extra + 1 > @rope { return "The rope is too short for that" }
      @earlier.push(@laid)
      @laid += extra + 1
    }
    :undo => {
      last = @earlier.last() else return "There's nothing to undo."
      if last > @rope { return "too short to bring back those {last} fathoms." }
      @laid = last
      _ = @earlier.pop()
    }
    :reset => {
      @earlier.push(@laid)
      @laid = 0
    }
    :moor => return if @laid + @laid % 2 > @rope {
      "is 1 fathom too short"
    } else {
      "The farmer says no."
    }
    :sail(place) => if place != @place { self = Model { place, rope: usual_ropes[place] } }
  }

  @shown()
}

// Returns a game with a win in each place, two of which took more than the usual rope.
fn game_with_wins() -> Game {
  var game = Game.new()
  for (sail, moves) in [(2, "B B B"), (1, "A B A B"), (0, "A")] {
    for line in [sailings[sail][..], "rope 30", moves] { _ = game.respond(line) }
    expect game.respond("moor").contains("MOORED")
  }

  for line in ["field 2", "field 1"] { _ = game.respond(line) }
  game
}

test "the length that's shown is the one that's gone by, and no win is lost" (
  actions: List<Action>,
) {
  var game = game_with_wins(), model = Model {}
  book = game.respond("fields")
  for action in actions {
    reply = game.respond(model.line(action))
    expect reply.contains(model.act(action))
    expect game.respond("look").contains(model.shown())
    expect game.respond("fields") == book
  }
}
