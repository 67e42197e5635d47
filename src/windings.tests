import ./paper { cancel_on_paper }

fn read(text: Str) -> List<Winding> {
  text.words().map(word => Winding { post: Post.all[word[0] - 'A'], is_clockwise: word.size == 1 })
}

expect labels(cancel(read("A A'"))) == "nothing"
expect labels(cancel(read("A A"))) == "A A"
expect labels(cancel(read("C A' B B' A D"))) == "C D"

test "the order of the windings matters" {
  expect comes_free(read("A A' B B'"), [])
  expect not comes_free(read("A B A' B'"), [])
}

test "either of two posts frees the ship, and a third doesn't" {
  rope = read("A B A' B'")
  expect comes_free(rope, [:a]) and comes_free(rope, [:b])
  expect not comes_free(rope, [:c])
}

test "canceling matches striking out pairs on paper" (windings: List<Winding>) {
  expect labels(cancel(windings)) == cancel_on_paper(windings)
}

test "a rope that retraces its route is free" (windings: List<Winding>) {
  back = windings.reversed().map(it => Winding { ..it, is_clockwise: not it.is_clockwise })
  expect comes_free(windings + back, [])
}
