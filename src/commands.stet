// Reads the lines that a player types. Capitals make no difference.
import ./attempt { RopeLength }
import ./proposal { Proposal }
import ./refusal { Refusal }
import ./route { Move, PostCount, Step }
import ./windings { Post, Winding }

pub type Command =
  | trace(List<Move>)
  | pull(List<Post>)
  | moor
  | hint
  | answer
  | next
  | fields
  | field(Int)
  | terms(Proposal)
  | rope(RopeLength)
  | undo
  | reset
  | look
  | help
  | quit

// No command's name may be spelled with just the letters of moves, as "new" is.
pub fn read_command(line: Str) -> Command {
  text = plain(line)
  match text.words().list() {
    [] | ["look"] => :look
    ["pull", ..] => :pull(read_posts(text.words().list()[1..]) else fail Refusal.not_understood)
    ["moor"] => :moor
    ["next"] => :next
    ["fields"] | ["field"] => :fields
    ["field", number] => :field(number.to_int() else fail Refusal.not_understood)
    ["terms", ..] => :terms(read_terms(text.words().list()[1..], line))
    ["rope", ..] => :rope(read_length(text.words().list()[1..]))
    ["hint"] => :hint
    ["answer"] => :answer
    ["undo"] => :undo
    ["reset"] => :reset
    ["help"] | ["?"] => :help
    ["quit"] | ["q"] | ["exit"] => :quit
    else => {
      moves = read_moves(text) else fail Refusal.not_understood
      if moves.is_empty() { fail Refusal.not_understood }
      :trace(moves)
    }
  }
}

fn read_length(words: [Str]) -> RopeLength {
  [number] = words else fail Refusal.malformed_rope
  fathoms = number.parse_size_clamped() else fail Refusal.malformed_rope
  RopeLength.of(fathoms) else fail Refusal.more_rope_than_carried
}

// Reads posts such as "c a", "ac" or "a and c". Returns each once, from west to east.
fn read_posts(words: [Str]) -> List<Post>? {
  var named = List<Post>()
  for word in words.filter(word => word != "and" and word != "nothing") {
    for letter in word.chars { named.push_unique(try Post.from_name("{letter}")) }
  }

  Post.all.filter(post => named.has(post))
}

// Reads terms such as "3 free a or b c stay b".
fn read_terms(words: [Str], line: Str) -> Proposal {
  [number, "free", ..] = words else fail Refusal.malformed_terms
  (freeing, holding) = match words[2..].split_where(word => word == "stay") {
    [free] => (read_groups(free), List<List<Post>>())
    [free, stay] => (read_groups(free), read_groups(stay))
    else => fail Refusal.malformed_terms
  }

  count = PostCount.of(number.parse_int()) catch e {
    if e is :malformed { fail Refusal.malformed_terms }
    none
  }

  if has_unclear_comma(line) { fail Refusal.unclear_comma }
  post_count = count else fail Refusal.wrong_post_count
  Proposal { post_count, freeing, holding }
}

// Reads groups of posts such as "a or b c". Returns each once, in the order that they first come.
fn read_groups(words: [Str]) -> List<List<Post>> {
  var groups = List<List<Post>>()
  for part in words.split_where(word => word == "or") {
    group = read_posts(part) else fail Refusal.malformed_terms
    if group.is_empty() { fail Refusal.malformed_terms }
    groups.push_unique(group)
  }

  groups
}

// In terms such as "a, b or c", the comma could mean either "and" or "or".
fn has_unclear_comma(terms: Str) -> Bool {
  if not terms.has(',') { return false }

  text = terms.lower_ascii().replace(",", " , ")
  parts = text.words().list().split_where(word => word == "or")
  parts[..parts.size - 1].any(part => {
    opener = part.find_last_where(word => word == "free" or word == "stay")
    group = if opener is some(at) { part[at + 1..] } else { part }
    pieces = group.split_where(word => word == ",")
    pieces.count(piece => read_posts(piece) is some(posts) and not posts.is_empty()) > 1
  })
}

// Reads moves such as "north e e s", "nees", "A B A' B'" or "B and C".
pub fn read_moves(text: Str) -> List<Move>? {
  var moves = List<Move>()
  for word in plain(text).words() {
    if word == "and" { continue }
    if Step.from_name(word) is some(step) {
      moves.push(:step(step))
      continue
    }

    var rest = word
    while not rest.is_empty() {
      (move, size) = try first_move(rest)
      moves.push(move)
      rest = rest[size..]
    }
  }

  moves
}

// Returns the move that the text starts with, and how many bytes it takes.
fn first_move(text: Str) -> (Move, Int)? {
  letter = text.first_bytes(1)
  if Step.all.first_where(step => step.name.first_bytes(1) == letter) is some(step) {
    return (:step(step), 1)
  }

  post = try Post.from_name(letter)
  is_clockwise = text.get(1) != '\''
  (:wind(Winding { post, is_clockwise }), if is_clockwise { 1 } else { 2 })
}

// Some keyboards curl an apostrophe, and some people put commas in a list.
fn plain(text: Str) -> Text { text.lower_ascii().replace("’", "'").replace(",", " ") }
