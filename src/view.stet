// The text that the player sees.
import ./attempt { Attempt }
import ./field { Term }
import ./picture
import ./voyage { stops }
import ./windings { Post, cancel, labels }

pub const welcome = """
  ANCHOR IN THE WHEAT

  Your sky ship has dragged her anchor through a farmer's wheat. You may moor
  here, on the farmer's terms: carry the anchor round the fence posts and back,
  so that the rope holds fast, yet slips when the right posts are pulled.
  """

pub const help = """
  n s e w    carry the anchor (@) along either side of the posts, a fathom a step
  A  A'      go the shortest way to wind post A clockwise, or counterclockwise
  undo       take back a line, or use reset to take back the whole rope
  look       show the terms and the field again
  help       show this list, or use quit to leave

  A line can hold many moves, such as "n e s" or "A B'". Passing north of a post
  records a winding: A going east, A' going west. A and A' cancel, but only when
  they're next to each other. If nothing is left, the ship comes free.
  """

fn post_names(posts: [Post]) -> Text {
  last = posts.last() else return "nothing"
  others = posts[..posts.size - 1].map(post => post.letter)
  if others.is_empty() { last.letter } else { "{others.join(", ")} and {last.letter}" }
}

fn term_text(term: Term) -> Text {
  "Pull {post_names(term.pulled)}: the ship must {if term.must_come_free { "come free" } else { "stay" }}."
}

pub fn progress(attempt: Attempt) -> Text {
  """
    {picture.draw(attempt.route)}
    Rope used:    {attempt.route.length()} of {attempt.field.rope} fathoms
    Windings:     {labels(attempt.route.windings)}
    Drawn tight:  {labels(cancel(attempt.route.windings))}
    """
}

pub fn scene(stop: Int, attempt: Attempt) -> Text {
  """
    Field {stop + 1} of {stops.size}: {stops[stop].name}
    "{stops[stop].farmer_says}"
    {attempt.field.terms.map(term => "  {term_text(term)}").join("\n")}

    {progress(attempt)}
    """
}
