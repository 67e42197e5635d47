import ./paper { written_move }

const clockwise_a = Move.wind(Winding { post: :a, is_clockwise: true })
const counterclockwise_b = Move.wind(Winding { post: :b, is_clockwise: false })

// Commands

expect read_command("  UNDO ") == :undo
expect read_command("") == :look
expect read_command("a") == :trace([clockwise_a])
expect read_command("undo it") fails :not_understood
expect read_command("pull C, A and ca") == :pull([:a, :c])
expect read_command("field 12") == :field(12)
expect read_command("field 1 2") fails :not_understood
expect read_command("field x") fails :not_understood
expect read_command("pull nothing") == :pull([])
expect read_command("pull A'") fails :not_understood

test read_command {
  "look"   => :look
  "moor"   => :moor
  "next"   => :next
  "fields" => :fields
  "field"  => :fields
  "hint"   => :hint
  "answer" => :answer
  "reset"  => :reset
  "help"   => :help
  "?"      => :help
  "quit"   => :quit
  "q"      => :quit
  "exit"   => :quit
}

test "no text makes the reader panic" (text: Text) {
  _ = read_command(text) catch _ { return }
}

// Moves

expect read_moves("North e  sw") == [:step(:north), :step(:east), :step(:south), :step(:west)]
expect read_moves("A B'") == [clockwise_a, counterclockwise_b]
expect read_moves("b’a, s") == [counterclockwise_b, clockwise_a, :step(:south)]

test "a line with anything else in it isn't a route" {
  expect read_moves(each("A x", "A''", "'", "A '", "n'", "é", "Aé", "norther")) is none
}

test "moves read back as they're written" (moves: List<Move>, has_spaces: Bool) {
  words = moves.map(move => written_move(move))
  text = words.join(if has_spaces { " " } else { "" })
  expect read_moves(text) == if text == "AnD" { [] } else { moves }
}

// This would fail if a short word such as "a", "n" or "new" were taken for a command.
test "every line of up to three letters that spells moves is read as those moves, but and" {
  letters = ["", "n", "s", "e", "w", "a", "b", "c", "d"]
  for first in letters[1..] {
    for second in letters {
      for third in letters {
        line = "{first}{second}{third}"
        if line == "and" {
          expect read_command(line) fails :not_understood
        } else {
          expect read_command(line) is :trace(moves) and moves.size == line.size
        }
      }
    }
  }
}

test "a line of moves is read whole and in order" (first: Move, others: List<Move>) {
  moves = [first] + others
  line = moves.map(move => written_move(move)).join(each(" ", "", ", "))
  read: Command? = read_command(
    each(line, line.upper_ascii(), line.lower_ascii())
  ) catch :not_understood {
    none
  }

  expect read == if line == "AnD" { none } else { Command.trace(moves) }
}

test "and is moves when it's part of a longer word" {
  (word, moves) = each(("BandC", "B A n D C"), ("and'", "A n D'"), ("A'and", "A' A n D"))
  expect read_command(word) is :trace(read) and read_moves(moves) == read
}

// What may stand before, between or after moves.
const ands: List<Text> = [" ", " and ", " AND ", ", And ", ",and,", "\taNd and\t"]

type And = Int where 0 <= it < ands.size

test "and makes no difference to a line of moves, wherever it stands" (
  start: And,
  moves: List<(Move, And)>,
) {
  is_in_full = each(false, true)
  var line = ands[start]
  for (move, after) in moves {
    line.add(written_move(move, is_in_full))
    line.add(ands[after])
  }

  if not moves.is_empty() {
    expect read_command(line) == :trace(moves.map(((move, _)) => move))
  } else if not line.is_blank() {
    expect read_command(line) fails :not_understood
  }
}

// Terms

expect read_command("Terms 3, free C and B or a or BC stay b or b")
  == :terms(Proposal { post_count: 3, free_groups: [[:b, :c], [:a]], stay_groups: [[:b]] })

expect read_command("terms 1 free nothing D")
  == :terms(Proposal { post_count: 1, free_groups: [[:d]], stay_groups: [] })

expect read_command("terms3 free A") fails :not_understood

test "terms of any other form are a mistake, whatever their number" {
  number = each("3", "5", "99999999999999999999")
  rest = each(
    "",
    "A",
    "free",
    "stay A",
    "stay B free A",
    "free stay A",
    "free or A",
    "free A or",
    "free A or or B",
    "free A or and",
    "free nothing",
    "free A'",
    "free E",
    "free A stay",
    "free A stay nothing",
    "free A stay B or",
    "free A stay B stay C",
    "free A free B",
  )

  expect read_command("terms {number} {rest}") fails :malformed_terms
}

test "terms start with one whole number" {
  number = each("", "three", "2.5", "-", "3 3", "stay", "free", "99999999999999999999x")
  expect read_command("terms {number} free A") fails :malformed_terms
}

test "a number outside 1 to 4 is its own mistake, however long it is" {
  number = each("0", "5", "-1", "99999999999999999999", "-99999999999999999999")
  expect read_command("terms {number} free A") fails :wrong_post_count
}

test "an unclear comma comes after a wrong form, and before a number that's out of range" {
  expect read_command("terms {each("2.5", "3,3", "three")} free A, B or C") fails :malformed_terms
  expect read_command("terms 3 free A, B or C stay E") fails :malformed_terms
  expect read_command(
    "terms {each("-1", "99999999999999999999")} free A, B or C"
  ) fails :unclear_comma
}

table TermsWord | text: Str {
  terms         | "terms"
  free          | "free"
  stay          | "stay"
  separator     | "or"
  number        | "3"
  post          | "A"
  comma         | ","
}

test "no order of the words of terms makes the reader panic" (words: List<TermsWord>) {
  line = words.map(word => word.text).join(" ")
  command = read_command("{each("terms", "terms 3 free A")} {line}") catch reason {
    expect reason is :malformed_terms | :unclear_comma | :wrong_post_count
    return
  }

  expect command is :terms(_)
}

// Lengths of rope

expect read_command(" Rope, 21 ") == :rope(21)
expect read_command("rope 200") == :rope(200)
expect read_command("rope {"0".repeat(30)}20") == :rope(20)
expect read_command("rope20") fails :not_understood

test "a rope is just one whole number in digits" {
  rest = each("", "long", "20 30", "201 x", "12.5", "-5", "+5", "1,000", "1_0", "2e1", "２０")
  expect read_command("rope {rest}") fails :malformed_rope
  expect read_command("rope {"9".repeat(30)}x") fails :malformed_rope
}

test "a rope over 200 is its own mistake, however long it is" {
  number = each("201", "9223372036854775808", "18446744073709551636", "99999999999999999999999999")
  expect read_command("rope {number}") fails :more_rope_than_carried
}
