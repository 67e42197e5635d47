// How a player would work out a rope on paper. Tests compare the game with this.
import ./windings { Post, Winding }

pub fn written(windings: [Winding], pulled: [Post] = []) -> Text {
  words = windings
    .filter(winding => not pulled.has(winding.post))
    .map(
      winding => "{winding.post.name.upper_ascii()}{if winding.is_clockwise { "" } else { "'" }}"
    )

  if words.is_empty() { "nothing" } else { words.join(" ") }
}

// Strikes out pairs in the written form until there are none.
pub fn cancel_on_paper(windings: [Winding], pulled: [Post] = []) -> Text {
  var text = "{written(windings, pulled)} "
  loop {
    size = text.size
    for letter in ["A", "B", "C", "D"] {
      text = text.replace("{letter} {letter}' ", "").replace("{letter}' {letter} ", "")
    }

    if text.size == size {
      return if size == 0 { "nothing" } else { text.trim() }
    }
  }
}
