// These tests type generated routes into every field, and check the replies against a player's own
// working on paper.
import ./game { Game }
import ./paper { cancel_on_paper, demand, names, written, written_move }
import ./picture
import ./route { Move, Route, loop_through }
import ./voyage { stops }
import ./windings { Post, Winding, cancel, without }

// Random moves seldom win, so a trial may begin with the known answer, started from any winding.
data Trial { answer_from: u8?, moves: List<Move> }

// Returns the game after the trial's moves, and the route made of those that it should accept.
fn try_in_field(at: Int, trial: Trial) -> (Game, Route) {
  field = stops[at].field
  var game = Game.new(), route = Route.new(field.post_count()), opening = List<Winding>()
  if trial.answer_from is some(from) {
    first = Int(from) % field.answer.windings.size
    opening = field.answer.windings[first..] + field.answer.windings[..first]
  }

  _ = game.respond("field {at + 1}")
  for move in opening.map(winding => Move.wind(winding)) + trial.moves {
    _ = game.respond(written_move(move, is_in_full: true))
    var longer = route
    longer.make(move) catch _ { continue }
    if longer.length() <= field.usual_rope { route = longer }
  }

  (game, route)
}

fn brought_home(take route: Route) -> Route {
  var whole = route
  whole.go_home()
  whole
}

test "look shows the terms, the rope, its windings and what's left when it's tight" (trial: Trial) {
  for at, stop in stops {
    var (game, route) = try_in_field(at, trial)
    to_home = brought_home(route).length() - route.length()
    way_home = if to_home == 0 { "" } else { ", with {to_home} more to get home" }
    terms = stop.field.terms.map(term => "  {demand(term.pulled, term.must_come_free)}")
    expect game.respond("look") == """
      Field {at + 1} of 12: {stop.title}
      "{stop.farmer_says}"
      {terms.join("\n")}

      {picture.draw(route)}
      Rope used:    {route.length()} of {stop.field.usual_rope} fathoms{way_home}
      Windings:     {written(route.windings)}
      Drawn tight:  {cancel_on_paper(route.windings)}
      """
  }
}

// Checks that each line strikes out one pair of opposites, and returns the last of the lines.
fn follow_working(start: Str, lines: [Str]) -> Text {
  var words = start.words().map(word => "{word}")
  for line in lines[..lines.size - 1] {
    expect line.replace("(", "").replace(")", "") == words.join(" ")
    at = line.words().list().find_where(word => word.starts_with("("))
      else panic("a pair is marked")
    (first, second) = (words[at], words[at + 1])
    expect line.contains("({first} {second})") and ("{first}'" == second or first == "{second}'")
    words.remove_range(at, at + 2)
  }

  left = if words.is_empty() { "nothing" } else { words.join(" ") }
  expect lines.last() == left
  left
}

test "a pull shows its working, and whether the ship comes free" (
  trial: Trial,
  wanted: List<Post>,
) {
  for at in 0..stops.size {
    var (game, route) = try_in_field(at, trial)
    pulled = Post.all[..route.post_count].filter(post => wanted.count(it => it == post) % 2 == 1)
    reply = game.respond("pull {names(pulled)}")
    lines = reply.lines()
    expect lines[0] == "Suppose that you tie off, and the farmer pulls {names(pulled)}."
    expect lines[1] == "Windings:     {written(route.windings)}"

    working = lines.filter_map(
      line => line.strip_prefix("That leaves:  ") else line.strip_prefix("         to:  ")
    )

    left = follow_working(written(route.windings, pulled), working)
    expect left == cancel_on_paper(route.windings, pulled)

    outcome = lines[2 + working.size..].join("\n")
    if left == "nothing" {
      adrift = picture.draw_adrift(route.post_count, pulled)
      expect outcome == "{adrift}\nThe rope whispers away through the wheat. The ship comes free."
    } else {
      taut = loop_through(route.post_count, cancel(without(route.windings, pulled)))
      expect outcome == "{picture.draw(taut, pulled)}\nThe rope snaps taut. The ship stays."
    }
  }
}

test "mooring marks each term, and wins and is logged only if all are met" (trial: Trial) {
  for at, stop in stops {
    var (game, route) = try_in_field(at, trial)
    whole = brought_home(route)
    (length, known_length) = (whole.length(), stop.field.answer.length())
    reply = game.respond("moor")
    entry = game.respond("fields").lines()[at].words().list().join(" ")
    if length > stop.field.usual_rope {
      lacking = length - stop.field.usual_rope
      expect reply
        == "The rope is {lacking} fathoms too short to reach the ship. Try undo or reset."
      expect entry == "{at + 1} {stop.title}"
      continue
    }

    marked = stop.field.terms.map(term => {
      left = cancel_on_paper(route.windings, term.pulled)
      mark = if (left == "nothing") == term.must_come_free { "met" } else { "BROKEN" }
      "{mark} {demand(term.pulled, term.must_come_free)} Leaves {left}"
    })

    heading = "{picture.draw(whole)}\nThe farmer tries each term.\n"
    report = reply.strip_prefix(heading) else panic("the whole loop is drawn first")
    lines = report.lines().map(line => line.words().list().join(" "))
    expect lines[..marked.size] == marked

    ending = lines[marked.size..].join("\n")
    if marked.any(line => line.starts_with("BROKEN")) {
      expect ending == "The farmer says no. The rope is as you left it: go on, undo or reset."
      expect entry == "{at + 1} {stop.title}"
    } else {
      expect ending.starts_with("MOORED, with {length} fathoms.")
      expect entry
        == "{at + 1} {stop.title} moored with {length} fathoms (the bosun: {known_length})"
    }
  }
}
