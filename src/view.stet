// The text that the player sees. Only a field's own words are elsewhere, in its `Stop`.
import ./attempt { Attempt, Verdict, max_rope }
import ./field { Field, Term }
import ./picture
import ./refusal { Refusal }
import ./route { Route, loop_through }
import ./voyage { Stop, stops }
import ./windings { Post, Winding, cancel, comes_free, find_pair, frees, labels, without }

pub const welcome = """
  ANCHOR IN THE WHEAT

  Your sky ship has dragged her anchor through a farmer's wheat. You may moor
  here, on the farmer's terms: carry the anchor round the fence posts and back,
  so that the rope holds fast, yet slips when the right posts are pulled.
  """

pub const help = """
  n s e w    carry the anchor (@) a fathom, along either side of the posts
  A  A'      go the shortest way to wind post A clockwise, or counterclockwise
  pull A C   see what would happen if those posts were pulled
  moor       carry the anchor home, tie off, and let the farmer judge
  undo       take back a line, or use reset to take back the whole rope
  rope       choose how many fathoms you have in this field, as in rope 20
  look       show the terms and the field again
  hint       ask the bosun for advice, or use answer to see a winning route
  fields     list the fields. To sail, use next, or a number as in field 3
  terms      set a field of your own, as in terms 3 free A or B C stay B
  help       show this list, or use quit to leave

  A line can hold many moves, such as "n e s" or "A B'". Passing north of a post
  records a winding: A going east, A' going west. A and A' cancel, but only when
  they're next to each other. If nothing is left, the ship comes free.
  """

pub const farewell = "Fair winds."

fn post_names(posts: [Post]) -> Text {
  last = posts.last() else return "nothing"
  others = posts[..posts.size - 1].map(post => post.letter)
  if others.is_empty() { last.letter } else { "{others.join(", ")} and {last.letter}" }
}

fn term_text(term: Term) -> Text {
  outcome = if term.must_come_free { "come free" } else { "stay" }
  "Pull {post_names(term.pulled)}: the ship must {outcome}."
}

pub fn progress(attempt: Attempt) -> Text {
  claim result.contains("\nRope used:    {attempt.route.length()} of {attempt.rope} fathoms")
  claim result.ends_with("\nDrawn tight:  {labels(cancel(attempt.route.windings))}")

  route = attempt.route
  way_home = if route.is_home() {
    ""
  } else {
    ", with {route.fathoms_from_home()} more to get home"
  }

  """
    {picture.draw(route)}
    Rope used:    {route.length()} of {attempt.rope} fathoms{way_home}
    Windings:     {labels(route.windings)}
    Drawn tight:  {labels(cancel(route.windings))}
    """
}

pub fn scene(at: Int, stop: Stop, attempt: Attempt) -> Text {
  claim result.ends_with(progress(attempt))

  out_of = if stop.is_own() { "" } else { " of {stops.size}" }
  """
    Field {at + 1}{out_of}: {stop.title}
    "{stop.farmer_says}"
    {attempt.field.terms.map(term => "  {term_text(term)}").join("\n")}

    {progress(attempt)}
    """
}

// Returns a line for each pair that cancels, with that pair in brackets, and one for what's left.
fn cancellations(windings: [Winding]) -> List<Text> {
  var left = copy windings, lines = List<Text>()
  while find_pair(left) is some(at) {
    var words = left.map(winding => winding.label())
    words[at] = "({words[at]}"
    words[at + 1] += ")"
    lines.push(words.join(" "))
    left.remove_range(at, at + 2)
  }

  lines + [labels(left)]
}

// The posts are pulled as if the anchor had been brought home, which makes no more windings.
pub fn pull(route: Route, pulled: [Post]) -> Text {
  spec is_free = frees(route.windings, pulled)
  claim result.ends_with(if is_free { "The ship comes free." } else { "The ship stays." })

  remaining = without(route.windings, pulled)
  outcome = if comes_free(route.windings, pulled) {
    "{picture.draw_adrift(route.post_count, pulled)}\n"
      + "The rope whispers away through the wheat. The ship comes free."
  } else {
    "{picture.draw(loop_through(route.post_count, cancel(remaining)), pulled)}\n"
      + "The rope snaps taut. The ship stays."
  }

  """
    Suppose that you tie off, and the farmer pulls {post_names(pulled)}.
    Windings:     {labels(route.windings)}
    That leaves:  {cancellations(remaining).join("\n         to:  ")}
    {outcome}
    """
}

fn term_line(term: Term, route: Route, width: Int) -> Text {
  spec is_met = frees(route.windings, term.pulled) == term.must_come_free
  claim result.starts_with(if is_met { "  met    " } else { "  BROKEN " })

  mark = if term.is_met_by(route) { "met   " } else { "BROKEN" }
  left = cancel(without(route.windings, term.pulled))
  "  {mark} {term_text(term).pad_end(width)}  Leaves {labels(left)}"
}

fn inspection(field: Field, route: Route) -> Text {
  width = field.terms.map(term => term_text(term).size).max() else 0
  lines = field.terms.map(term => term_line(term, route, width))
  "{picture.draw(route)}\nThe farmer tries each term.\n{lines.join("\n")}"
}

fn praise(length: Int, known_length: Int) -> Text {
  if length == known_length {
    "The bosun can do no better."
  } else {
    "The bosun can do it in {known_length}."
  }
}

pub fn verdict(attempt: Attempt, judged: Verdict) -> Text {
  field = attempt.field
  match judged {
    :won(route) => """
      {inspection(field, route)}
      MOORED, with {route.length()} fathoms. {praise(route.length(), field.answer.length())}
      """
    :terms_broken(route) => """
      {inspection(field, route)}
      The farmer says no. The rope is as you left it: go on, undo or reset.
      """
    :too_long(route) => {
      lacking = (route.length() - attempt.rope).with_noun("fathom", "fathoms")
      "The rope is {lacking} too short to reach the ship. Try undo or reset."
    }
  }
}

pub fn logbook(chart: [Stop], moorings: [Route?]) -> Text {
  var lines = List<Text>()
  for at, stop in chart {
    note = if moorings[at] is some(route) {
      "moored with {route.length()} fathoms (the bosun: {stop.field.answer.length()})"
    } else {
      ""
    }

    // A player's fields all have one title, so they're told apart by their terms.
    name = stop.own_terms else stop.title
    lines.push("{"{at + 1}".pad_start(3)}  {name.pad_end(22)}  {note}".trim_end())
  }

  lines.join("\n")
}

pub const sail_on = "Type next to sail on."

pub const voyage_complete =
  "You've moored in every field, and not one farmer is cross. Well sailed!"

pub fn answer(field: Field) -> Text {
  """
    {picture.draw(field.answer)}
    The bosun's route takes {field.answer.length()} fathoms. From the ship, wind:
    {labels(field.answer.windings)}
    """
}

pub fn refusal(reason: Refusal) -> Text {
  match reason {
    :not_understood => "That isn't a move or a command. Type help for a list."
    :malformed_rope => "Choose a rope like this: rope 20"
    :more_rope_than_carried => "The ship carries only {max_rope} fathoms of rope."
    :malformed_terms => "Set terms like this: terms 3 free A or B C stay B"
    :unclear_comma => `A comma there could mean "and" or "or". Type the word that you mean.`
    :wrong_post_count => "A field has from 1 to 4 posts."
    :off_the_field(step) => "That goes off the {step} edge of the field. No rope was laid."
    :no_such_post(post) => "This field has no post {post.letter}."
    :no_such_field(highest) => "The fields are numbered from 1 to {highest}."
    :rope_runs_out => "The rope is too short for that, so none was laid. Try undo or reset."
    :nothing_to_undo => "There's nothing to undo."
    :too_short_to_undo(needed) =>
      "The rope is too short to bring back those {needed} fathoms. Try rope {needed} first."
    :too_short_for_answer(needed) =>
      "The bosun's route takes {needed} fathoms, so the rope can't be shorter than that."
    :too_short_for_route(needed) => "You've already laid {needed} fathoms. Try undo or reset first."
    :post_beyond_count(post) => "That field would have no post {post.letter}."
    :every_post_pulled => "No rope holds once every post is pulled."
    :clash(free_group, stay_group) => """
      No rope can meet both of these terms:
        {term_text(Term { pulled: free_group, must_come_free: true })}
        {term_text(Term { pulled: stay_group, must_come_free: false })}
      """
  }
}
