// Reads the lines that a player types. Capitals make no difference.
import ./attempt { RopeLength }
import ./proposal { Proposal }
import ./refusal { Refusal }
import ./route { Move, PostCount, Step }
import ./windings { Post, Winding }

pub type Command =
  | trace(List<Move>)
  | pull(List<Post>)
  | moor
  | hint
  | answer
  | next
  | fields
  | field(Int)
  | terms(Proposal)
  | rope(RopeLength)
  | undo
  | reset
  | look
  | help
  | quit

// A comma parts words as a space does. Only terms care where one stood.
data Word { text: Str, is_after_comma: Bool }

const separators = ascii_set_where(byte => byte.is_space() or byte == ',')

fn words_of(lower_line: Str) -> List<Word> {
  var words = List<Word>(), end = 0
  loop {
    start = lower_line.bytes.skip(end, separators)
    if start == lower_line.size { return words }
    is_after_comma = lower_line.bytes[end..start].any(byte => byte == ',')
    end = start
    while end < lower_line.size and not separators.has(lower_line[end]) { end += 1 }
    words.push(Word { text: lower_line[start..end], is_after_comma })
  }
}

// No command's name may be spelled with just the letters of moves, as "new" is.
pub fn read_command(line: Str) -> Command {
  lower_line = line.lower_ascii()
  words = words_of(lower_line)
  name = words.first() else return :look
  rest = words[1..]
  match (name.text, rest) {
    ("look", []) => :look
    ("pull", _) => :pull(read_posts(rest) else fail Refusal.not_understood)
    ("moor", []) => :moor
    ("next", []) => :next
    ("fields" | "field", []) => :fields
    ("field", [number]) => :field(number.text.to_int() else fail Refusal.not_understood)
    ("terms", _) => :terms(read_terms(rest))
    ("rope", _) => :rope(read_length(rest))
    ("hint", []) => :hint
    ("answer", []) => :answer
    ("undo", []) => :undo
    ("reset", []) => :reset
    ("help" | "?", []) => :help
    ("quit" | "q" | "exit", []) => :quit
    else => {
      moves = moves_in(words) else fail Refusal.not_understood
      if moves.is_empty() { fail Refusal.not_understood }
      :trace(moves)
    }
  }
}

fn read_length(words: [Word]) -> RopeLength {
  [number] = words else fail Refusal.malformed_rope
  fathoms = number.text.parse_size_clamped() else fail Refusal.malformed_rope
  RopeLength.of(fathoms) else fail Refusal.more_rope_than_carried
}

// Among posts, these words are passed over.
fn Word.is_filler(self) -> Bool { @text == "and" or @text == "nothing" }

// Reads posts such as "c a", "ac" or "a and c". Returns each once, from west to east.
fn read_posts(words: [Word]) -> List<Post>? {
  var named = List<Post>()
  for word in words {
    if word.is_filler() { continue }
    for letter in word.text.chars { named.push_unique(try Post.from_name("{letter}")) }
  }

  Post.all.filter(post => named.has(post))
}

// Reads terms such as "3 free a or b c stay b".
fn read_terms(words: [Word]) -> Proposal {
  [number, Word { text: "free", .. }, ..] = words else fail Refusal.malformed_terms
  (free_groups, stay_groups) = match words[2..].split_where(word => word.text == "stay") {
    [free_part] => (read_groups(free_part), Groups {})
    [free_part, stay_part] => (read_groups(free_part), read_groups(stay_part))
    else => fail Refusal.malformed_terms
  }

  // A number that's too long for an Int is well formed, and only out of range.
  count = PostCount.of(number.text.parse_int()) catch e {
    if e is :malformed { fail Refusal.malformed_terms }
    none
  }

  if free_groups.has_unclear_comma or stay_groups.has_unclear_comma { fail Refusal.unclear_comma }
  post_count = count else fail Refusal.wrong_post_count
  Proposal { post_count, free_groups: free_groups.distinct, stay_groups: stay_groups.distinct }
}

// An unclear comma is only noted here, since a wrong form later in the line is refused first.
data Groups { distinct: List<List<Post>> = [], has_unclear_comma: Bool = false }

// Reads groups of posts such as "a or b c". Keeps each once, in the order that they first come.
fn read_groups(words: [Word]) -> Groups {
  var groups = Groups {}
  parts = words.split_where(word => word.text == "or")
  for at, part in parts {
    group = read_posts(part) else fail Refusal.malformed_terms
    if group.is_empty() { fail Refusal.malformed_terms }
    groups.distinct.push_unique(group)

    // In "a, b or c", the comma could mean either "and" or "or".
    is_before_or = at < parts.size - 1
    if is_before_or and has_comma_between_posts(part) { groups.has_unclear_comma = true }
  }

  groups
}

fn has_comma_between_posts(group: [Word]) -> Bool {
  first = group.find_where(word => not word.is_filler()) else return false
  last = group.find_last_where(word => not word.is_filler()) else return false
  group[first + 1..last + 1].any(word => word.is_after_comma)
}

// Reads moves such as "north e e s", "nees", "A B A' B'" or "B and C".
pub fn read_moves(line: Str) -> List<Move>? { moves_in(words_of(line.lower_ascii())) }

fn moves_in(words: [Word]) -> List<Move>? {
  var moves = List<Move>()
  for word in words {
    if word.text == "and" { continue }
    if Step.from_name(word.text) is some(step) {
      moves.push(:step(step))
      continue
    }

    var rest = word.text
    while not rest.is_empty() {
      (move, size) = try first_move(rest)
      moves.push(move)
      rest = rest[size..]
    }
  }

  moves
}

// Some keyboards curl an apostrophe.
const apostrophes: List<Text> = ["'", "’"]

// Returns the move that the text starts with, and how many bytes it takes.
fn first_move(text: Str) -> (Move, Int)? {
  letter = text.first_bytes(1)
  if Step.all.first_where(step => step.name.first_bytes(1) == letter) is some(step) {
    return (:step(step), 1)
  }

  post = try Post.from_name(letter)
  mark = apostrophes.first_where(mark => text[1..].starts_with(mark))
  (:wind(Winding { post, is_clockwise: mark is none }), 1 + (mark?.size else 0))
}
