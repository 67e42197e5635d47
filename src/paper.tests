// How a player would write out moves and terms, and work out a rope on paper. Tests compare the
// game with this, so it calls none of the game's code.
import ./route { Move }
import ./windings { Post, Winding }

pub fn written(windings: [Winding], pulled: [Post] = []) -> Text {
  words = windings
    .filter(winding => not pulled.has(winding.post))
    .map(
      winding => "{winding.post.name.upper_ascii()}{if winding.is_clockwise { "" } else { "'" }}"
    )

  if words.is_empty() { "nothing" } else { words.join(" ") }
}

// A step is written as its first letter, unless it's in full.
pub fn written_move(move: Move, is_in_full: Bool = false) -> Text {
  match move {
    :step(step) => if is_in_full { step.name } else { step.name.first_bytes(1) }
    :wind(winding) => written([winding])
  }
}

pub fn names(posts: [Post]) -> Text {
  match posts.map(post => post.name.upper_ascii()) {
    [] => "nothing"
    [a] => a
    [a, b] => "{a} and {b}"
    [a, b, c] => "{a}, {b} and {c}"
    else => "A, B, C and D"
  }
}

pub fn demand(pulled: [Post], must_come_free: Bool) -> Text {
  "Pull {names(pulled)}: the ship must {if must_come_free { "come free" } else { "stay" }}."
}

// Strikes out pairs in the written form until there are none.
pub fn cancel_on_paper(windings: [Winding], pulled: [Post] = []) -> Text {
  var text = "{written(windings, pulled)} "
  loop {
    size = text.size
    for letter in ["A", "B", "C", "D"] {
      text = text.replace("{letter} {letter}' ", "").replace("{letter}' {letter} ", "")
    }

    if text.size == size {
      return if size == 0 { "nothing" } else { text.trim() }
    }
  }
}
