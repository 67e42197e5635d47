import ./route { Move, Step }
import ./windings { Winding }

test "a loop around one post" {
  var route = Route.new(1)
  route.wind(Winding { post: :a, is_clockwise: true })
  expect draw(route).lines()[1..] == ["    ╭──>──@", "    │ [A]", "  ╘═╧════╛ ship"]

  route.go_home()
  expect draw(route, pulled: [:a]).lines()[1..]
    == ["    ╭────>──╮", "    │    .  │", "    │ ╭──<──╯", "  ╘═╧═╧══╛ ship"]
}

test "a ship that's adrift leaves just the posts behind" {
  expect draw_adrift(2, [:a]).lines().last() == "       .    [B]"
}

test "just the pulled posts are drawn as holes" (post_count: PostCount, pulled: List<Post>) {
  marks = Post.all[..post_count].map(post => if pulled.has(post) { "." } else { "[{post.letter}]" })
  expect draw(Route.new(post_count), pulled).lines()[1].words().list().join(" ") == marks.join(" ")
  expect draw_adrift(post_count, pulled).lines()[3].words().list().join(" ") == marks.join(" ")
}

test "a tangled rope is packed into 80 columns" {
  var route = Route.new(4)
  for _ in 0..20 { route.wind(Winding { post: :a, is_clockwise: true }) }
  route.go_home()
  expect draw(route).lines().all(line => line.char_count() <= 80)
}

test "the hull stretches to hold both ends of the rope" {
  var route = Route.new(1)
  for step in [Step.north, :south, :north, :south] { route.make(:step(step)) }
  expect draw(route).lines().last() == "  ╘═╧═════╧═╛ ship"
}

// Follows the rope from the ship as a player's eye would. Returns the windings that it's seen to
// make, how many posts it passes on either side, and the mark that it ends at.
fn follow(picture: Str) -> (List<Winding>, Int, Char) {
  grid = picture.lines().map(line => line.char_list())
  post_row = grid.find_where(row => row.has('[')) else panic("there's a row of posts")
  var y = grid.size - 1, seen = List<Winding>(), passes = 0
  var x = grid[y].find('╧') else return ([], 0, '@')
  var east = 0, south = -1
  loop {
    x += east
    y += south
    mark = grid[y][x]
    if mark is '@' | '╧' { return (seen, passes, mark) }
    if east != 0 and grid[post_row].get(x) is some(letter) and letter is 'A'..='D' {
      expect mark == if east > 0 { '>' } else { '<' }
      passes += 1
      post = Post.all[Int(letter) - 'A']
      if y < post_row { seen.push(Winding { post, is_clockwise: east > 0 }) }
    }

    (to_east, to_south) = match (mark, east, south) {
      ('│', _, _) | ('─' | '>' | '<', _, 0) => (east, south)
      ('╭', 0, -1) | ('╰', 0, 1) => (1, 0)
      ('╮', 0, -1) | ('╯', 0, 1) => (-1, 0)
      ('╭', -1, 0) | ('╮', 1, 0) => (0, 1)
      ('╰', -1, 0) | ('╯', 1, 0) => (0, -1)
      else => panic("the rope is broken")
    }

    east = to_east
    south = to_south
  }
}

test "the rope in the picture can be followed, and makes the recorded windings" (
  post_count: PostCount,
  moves: List<Move>,
  goes_home: Bool,
) {
  var route = Route.new(post_count)
  for move in moves {
    route.make(move) catch _ {}
  }

  if goes_home { route.go_home() }

  passes = route.steps.count(step => step is :east | :west)
  end: Char = if route.is_home() and route.length() > 0 { '╧' } else { '@' }
  expect follow(draw(route)) == (route.windings, passes, end)
}

test "the longest rope that can be chosen can be followed too" (
  post_count: PostCount,
  first: Step,
  others: List<Move>,
) {
  var route = Route.new(post_count)
  for _ in 0..200 {
    for move in [Move.step(first)] + others {
      if route.length() < 200 {
        route.make(move) catch _ {}
      }
    }
  }

  route.go_home()
  passes = route.steps.count(step => step is :east | :west)
  end: Char = if route.length() > 0 { '╧' } else { '@' }
  expect follow(draw(route)) == (route.windings, passes, end)
}
