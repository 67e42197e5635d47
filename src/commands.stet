// Reads the lines that a player types. Capitals make no difference.
import ./route { Move, Step }
import ./windings { Post, Winding }

pub type Command =
  | trace(List<Move>)
  | pull(List<Post>)
  | moor
  | hint
  | answer
  | next
  | fields
  | field(Int)
  | undo
  | reset
  | look
  | help
  | quit

// No command's name may be spelled with just the letters of moves, as "new" is.
pub fn read_command(line: Str) -> Command? {
  text = plain(line)
  match text.words().list() {
    [] | ["look"] => :look
    ["pull", ..] => :pull(try read_posts(text.words().list()[1..]))
    ["moor"] => :moor
    ["next"] => :next
    ["fields"] | ["field"] => :fields
    ["field", number] => :field(try number.to_int())
    ["hint"] => :hint
    ["answer"] => :answer
    ["undo"] => :undo
    ["reset"] => :reset
    ["help"] | ["?"] => :help
    ["quit"] | ["q"] | ["exit"] => :quit
    else => :trace(try read_moves(text))
  }
}

// Reads posts such as "c a", "ac" or "a and c". Returns each once, from west to east.
fn read_posts(words: [Str]) -> List<Post>? {
  var named = List<Post>()
  for word in words.filter(word => word != "and" and word != "nothing") {
    for letter in word.chars { named.push_unique(try Post.from_name("{letter}")) }
  }

  Post.all.filter(post => named.has(post))
}

// Reads moves such as "north e e s", "nees" or "A B A' B'".
pub fn read_moves(text: Str) -> List<Move>? {
  var moves = List<Move>()
  for word in plain(text).words() {
    if Step.from_name(word) is some(step) {
      moves.push(:step(step))
      continue
    }

    var rest = word
    while not rest.is_empty() {
      (move, size) = try first_move(rest)
      moves.push(move)
      rest = rest[size..]
    }
  }

  moves
}

// Returns the move that the text starts with, and how many bytes it takes.
fn first_move(text: Str) -> (Move, Int)? {
  letter = text.first_bytes(1)
  if Step.all.first_where(step => step.name.first_bytes(1) == letter) is some(step) {
    return (:step(step), 1)
  }

  post = try Post.from_name(letter)
  is_clockwise = text.get(1) != '\''
  (:wind(Winding { post, is_clockwise }), if is_clockwise { 1 } else { 2 })
}

// Some keyboards curl an apostrophe, and some people put commas in a list.
fn plain(text: Str) -> Text { text.lower_ascii().replace("’", "'").replace(",", " ") }
