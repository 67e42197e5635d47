// Ways to drive the game that several test files share. What they expect of it is in paper.tests.
import ./commands { read_moves }
import ./game { Game }
import ./route { Move, Route }
import ./voyage { Stop }

pub fn moves_of(text: Str) -> List<Move> { read_moves(text) else panic("these are moves") }

// Returns the route that these moves make in a field of three posts.
pub fn traced(text: Str) -> Route {
  var route = Route.new(3)
  for move in moves_of(text) { route.make(move) }
  route
}

pub fn game_after(lines: [Str]) -> Game {
  var game = Game.new()
  for line in lines { _ = game.respond(line) }
  game
}

// Returns the reply to the last of the lines, in a new game.
pub fn play(lines: [Str]) -> Text {
  var game = game_after(lines[..lines.size - 1])
  game.respond(lines[lines.size - 1])
}

// Asks for the answer, and types the windings that are shown. Returns those.
pub fn type_shown_answer(edit game: Game) -> Text {
  shown = game.respond("answer")
  windings = shown.lines().last() else panic("the answer is on the last line")
  _ = game.respond(windings)
  windings
}

// Types the answer a fathom at a time, all the way back to the ship.
pub fn type_answer_in_steps(edit game: Game, stop: Stop) {
  _ = game.respond(stop.field.answer.steps.map(step => step.name).join(" "))
}

// Returns none unless the reply is to a win.
pub fn moored_length(reply: Str) -> Int? {
  ending = try reply.cut_text("\nMOORED, with ").1
  ending.cut(' ').0.to_int() else panic("a win gives its length")
}
