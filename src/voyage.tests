import ./field { Term }
import ./route { Route, loop_through }
import ./windings { comes_free }

// What each farmer says, worked out from the words and not from the list of terms.
fn farmer_wants_ship_gone(title: Str, pulled: [Post]) -> Bool {
  (a, b, c, d) = (pulled.has(:a), pulled.has(:b), pulled.has(:c), pulled.has(:d))
  match title {
    "The Lone Post" => a
    "Belt and Braces" => a and b
    "Either Will Do" => a or b
    "The Goat's Post" => a or c
    "The Gatepost" => a and (b or c)
    "The Twins" => c or (a and b)
    "A Show of Hands" => pulled.size >= 2
    "Two Households" => (a or b) and (c or d)
    "Crossed Teams" => (a and c) or (b and d)
    "The Last Post Standing" => pulled.size >= 3
    "Hair Trigger" | "Harvest Home" => pulled.size >= 1
    else => panic("{title} needs a line here")
  }
}

// Pulling more never catches a ship, so a term also settles the larger or the smaller pulls.
fn settles(term: Term, pulled: [Post]) -> Bool {
  if term.must_come_free {
    term.pulled.all(post => pulled.has(post))
  } else {
    pulled.all(post => term.pulled.has(post))
  }
}

test "the terms and the answer match the farmer's words, whichever posts are pulled" {
  stop = stops[each(0..stops.size)]
  for bits in 0..(1 << stop.field.post_count()) {
    pulled = Post.all.filter(post => (bits & (1 << Int(post))) != 0)
    is_wanted_gone = farmer_wants_ship_gone(stop.title, pulled)
    settling = stop.field.terms.filter(term => settles(term, pulled))
    expect not settling.is_empty()
    expect settling.all(term => term.must_come_free == is_wanted_gone)
    expect comes_free(stop.field.answer.windings, pulled) == is_wanted_gone
  }
}

test "the terms name only posts that are in their field" {
  field = stops[each(0..stops.size)].field
  expect field.terms.all(term => term.pulled.all(post => Int(post) < field.post_count()))
}

test "no field is won by staying at the ship" {
  stop = stops[each(0..stops.size)]
  expect not stop.field.is_won_by(Route.new(stop.field.post_count()), stop.field.usual_rope)
}

// A change to how moves are laid, or to an answer, would change what every player is given.
test "each field's known answer and rope" {
  expect stops.map(stop => stop.field.answer.length())
    == [4, 6, 14, 20, 16, 18, 22, 26, 30, 30, 34, 54]
  expect stops.map(stop => stop.field.usual_rope) == [6, 10, 22, 30, 24, 28, 34, 40, 46, 46, 52, 82]
}

test "each known answer is the shortest loop with its windings" {
  answer = stops[each(0..stops.size)].field.answer
  expect answer == loop_through(answer.post_count, answer.windings)
}
