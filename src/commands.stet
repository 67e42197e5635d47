// Reads the lines that a player types. Capitals make no difference.
import ./attempt { RopeLength }
import ./proposal { Proposal }
import ./route { Move, PostCount, Step }
import ./windings { Post, Winding }

pub type Command =
  | trace(List<Move>)
  | pull(List<Post>)
  | moor
  | hint
  | answer
  | next
  | fields
  | field(Int)
  | terms(Proposal)
  | bad_terms(TermsMistake)
  | rope(RopeLength)
  | bad_rope(RopeMistake)
  | undo
  | reset
  | look
  | help
  | quit

pub type TermsMistake = wrong_form | unclear_comma | wrong_post_count
pub type RopeMistake = wrong_form | more_than_carried

// No command's name may be spelled with just the letters of moves, as "new" is.
pub fn read_command(line: Str) -> Command? {
  text = plain(line)
  match text.words().list() {
    [] | ["look"] => :look
    ["pull", ..] => :pull(try read_posts(text.words().list()[1..]))
    ["moor"] => :moor
    ["next"] => :next
    ["fields"] | ["field"] => :fields
    ["field", number] => :field(try number.to_int())
    ["terms", ..] => {
      terms = read_terms(text.words().list()[1..]) else return :bad_terms(:wrong_form)
      if has_unclear_comma(line) { :bad_terms(:unclear_comma) } else { terms }
    }
    ["rope", number] => read_rope(number)
    ["rope", ..] => :bad_rope(:wrong_form)
    ["hint"] => :hint
    ["answer"] => :answer
    ["undo"] => :undo
    ["reset"] => :reset
    ["help"] | ["?"] => :help
    ["quit"] | ["q"] | ["exit"] => :quit
    else => {
      moves = try read_moves(text)
      if moves.is_empty() { none } else { :trace(moves) }
    }
  }
}

fn read_rope(number: Str) -> Command {
  fathoms = number.parse_size_clamped() else return :bad_rope(:wrong_form)
  length = RopeLength.of(fathoms) else return :bad_rope(:more_than_carried)
  :rope(length)
}

// Reads posts such as "c a", "ac" or "a and c". Returns each once, from west to east.
fn read_posts(words: [Str]) -> List<Post>? {
  var named = List<Post>()
  for word in words.filter(word => word != "and" and word != "nothing") {
    for letter in word.chars { named.push_unique(try Post.from_name("{letter}")) }
  }

  Post.all.filter(post => named.has(post))
}

// Reads terms such as "3 free a or b c stay b". Returns none if they have any other form.
fn read_terms(words: [Str]) -> Command? {
  [number, "free", ..] = words else return none
  (freeing, holding) = match words[2..].split_where(word => word == "stay") {
    [free] => (try read_groups(free), List<List<Post>>())
    [free, stay] => (try read_groups(free), try read_groups(stay))
    else => return none
  }

  count = number.parse_int() catch e {
    return if e is :malformed { none } else { :bad_terms(:wrong_post_count) }
  }

  post_count = PostCount.of(count) else return :bad_terms(:wrong_post_count)
  :terms(Proposal { post_count, freeing, holding })
}

// Reads groups of posts such as "a or b c". Returns each once, in the order that they first come.
fn read_groups(words: [Str]) -> List<List<Post>>? {
  var groups = List<List<Post>>()
  for part in words.split_where(word => word == "or") {
    group = try read_posts(part)
    if group.is_empty() { return none }
    groups.push_unique(group)
  }

  groups
}

// In terms such as "a, b or c", the comma could mean either "and" or "or".
fn has_unclear_comma(terms: Str) -> Bool {
  if not terms.has(',') { return false }

  text = terms.lower_ascii().replace(",", " , ")
  parts = text.words().list().split_where(word => word == "or")
  parts[..parts.size - 1].any(part => {
    opener = part.find_last_where(word => word == "free" or word == "stay")
    group = if opener is some(at) { part[at + 1..] } else { part }
    pieces = group.split_where(word => word == ",")
    pieces.count(piece => read_posts(piece) is some(posts) and not posts.is_empty()) > 1
  })
}

// Reads moves such as "north e e s", "nees", "A B A' B'" or "B and C".
pub fn read_moves(text: Str) -> List<Move>? {
  var moves = List<Move>()
  for word in plain(text).words() {
    if word == "and" { continue }
    if Step.from_name(word) is some(step) {
      moves.push(:step(step))
      continue
    }

    var rest = word
    while not rest.is_empty() {
      (move, size) = try first_move(rest)
      moves.push(move)
      rest = rest[size..]
    }
  }

  moves
}

// Returns the move that the text starts with, and how many bytes it takes.
fn first_move(text: Str) -> (Move, Int)? {
  letter = text.first_bytes(1)
  if Step.all.first_where(step => step.name.first_bytes(1) == letter) is some(step) {
    return (:step(step), 1)
  }

  post = try Post.from_name(letter)
  is_clockwise = text.get(1) != '\''
  (:wind(Winding { post, is_clockwise }), if is_clockwise { 1 } else { 2 })
}

// Some keyboards curl an apostrophe, and some people put commas in a list.
fn plain(text: Str) -> Text { text.lower_ascii().replace("’", "'").replace(",", " ") }
