// Windings, and how they cancel. A list of windings is a word in the free group on the posts.
part winding_proofs

// The posts stand in this order, from west to east.
pub table Post | letter: Str {
  a            | "A"
  b            | "B"
  c            | "C"
  d            | "D"
}

pub data Winding { post: Post, is_clockwise: Bool }

pub fn Winding.undoes(self, other: Winding) -> Bool {
  @post == other.post and @is_clockwise != other.is_clockwise
}

// Returns the windings that are left when the rope is drawn tight.
pub fn cancel(windings: [Winding]) -> List<Winding> {
  claim result == tightened(windings)

  var left = List<Winding>()
  for winding in windings {
    if left.last() is some(last) and winding.undoes(last) {
      _ = left.pop()
    } else {
      left.push(winding)
    }
  }

  left
}

// Returns where the first two neighbors that cancel begin.
pub fn find_pair(windings: [Winding]) -> Int? {
  for at in 1..windings.size {
    if windings[at].undoes(windings[at - 1]) { return at - 1 }
  }

  none
}

pub fn without(windings: [Winding], pulled: [Post]) -> List<Winding> {
  claim result == standing(windings, pulled)

  windings.filter(winding => not pulled.has(winding.post))
}

pub fn is_subset(few: [Post], more: [Post]) -> Bool {
  claim result == is_within(few, more)

  few.all(post => more.has(post))
}

pub fn comes_free(windings: [Winding], pulled: [Post]) -> Bool {
  claim result == frees(windings, pulled)

  proof any_order_will_do(standing(windings, pulled))
  cancel(without(windings, pulled)).is_empty()
}

// Writes a clockwise winding as A, and a counterclockwise one as A'.
pub fn Winding.label(self) -> Text { "{@post.letter}{if @is_clockwise { "" } else { "'" }}" }

pub fn labels(windings: [Winding]) -> Text {
  if windings.is_empty() { "nothing" } else { windings.map(winding => winding.label()).join(" ") }
}
