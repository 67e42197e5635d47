import ./helpers { moves_of, traced }

const either_but_not_the_third: List<Term> = [
  Term { pulled: [], must_come_free: false },
  Term { pulled: [:a], must_come_free: true },
  Term { pulled: [:b], must_come_free: true },
  Term { pulled: [:c], must_come_free: false },
]

fn field_answered_by(text: Str) -> Field? { Field.new(3, either_but_not_the_third, moves_of(text)) }

fn is_win(text: Str) -> Bool {
  field = field_answered_by("A B A' B'") else panic("this is an answer")
  field.is_won_by(traced(text), field.usual_rope)
}

expect field_answered_by("A B A' B'")?.usual_rope == 22

test "there's no field without an answer" {
  expect field_answered_by(each("", "A B", "A B A' B' D", "w")) is none
}

test "there's no field whose answer can be beaten" {
  expect field_answered_by(each("e w A B A' B'", "A A B A' A' B'")) is none
}

test "any answer wins, and not just the known one" {
  expect is_win("A B A' B' s w")
  expect is_win("B' A B A' s")
}

test "a route loses if it breaks even one term" {
  expect not is_win("A A' B B' s w")
  expect not is_win("A s w")
  expect not is_win("B s w w")
}

test "a route has to be back at the ship" { expect not is_win("A B A' B' s") }

test "a route may use all of the rope, but no more" {
  expect is_win("A B A' B' s w {"ew".repeat(4)}")
  expect not is_win("A B A' B' s w {"ew".repeat(5)}")
}
