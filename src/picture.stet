// Draws a route from above, with every stretch of rope on a track of its own.
//
// The route is cut into runs, which go east or west along one side of the posts. A bend joins each
// run to the next, and there's one more at each end of the rope. No two bends share a column, and
// runs share a row only where they don't touch, so the rope can always be followed by eye.
import ./route { PostCount, Route }
import ./windings { Post }

// A run has no length where the rope goes straight back through the gap that it came by.
data Run { is_north: Bool, from: Int, to: Int }

fn Run.heading(self) -> Int { (@to - @from).sign() }

fn runs_of(route: Route) -> List<Run> {
  var runs = List<Run>(), run = Run { is_north: false, from: 0, to: 0 }
  for step in route.steps {
    heading = if step == :east { 1 } else if step == :west { -1 } else { 0 }
    if heading == 0 or heading == -run.heading() {
      runs.push(run)
      run = Run { is_north: run.is_north != (heading == 0), from: run.to, to: run.to }
    }

    run.to += heading
  }

  runs.push(run)

  // The rope can go straight north from the ship, and come straight south to it.
  if route.is_home() and run.heading() == 0 { _ = runs.pop() }
  if runs.size > 1 and runs[0].heading() == 0 { _ = runs.remove(0) }
  runs
}

// Run i goes from the column bends[i] to the column bends[i + 1].
data Columns { bends: List<Int>, posts: List<Int>, width: Int }

// A bend goes on the side of its gap that its runs leave by, so that they cross less rope.
fn place_in_gap(runs: [Run], bend: Int) -> (Int, Int) {
  if bend == 0 { return (-3, 0) }

  back = runs[bend - 1].from - runs[bend - 1].to
  onward = if runs.get(bend) is some(run) { run.to - run.from } else { 0 }
  (back.sign() + onward.sign(), -(back + onward))
}

fn choose_columns(runs: [Run], post_count: Int) -> Columns {
  gaps = List.filled_by(runs.size + 1, bend => if bend == 0 { 0 } else { runs[bend - 1].to })
  order = List.filled_by(gaps.size, bend => bend).sorted_by(bend => place_in_gap(runs, bend))

  // A tangled rope is packed closer, since a picture wider than the terminal is unreadable.
  spacing = if gaps.size <= 27 { 2 } else { 1 }
  var bends = List.filled(gaps.size, 0), posts = List<Int>(), column = 4
  for gap in 0..=post_count {
    gap_start = column
    for bend in order.filter(bend => gaps[bend] == gap) {
      bends[bend] = column
      column += spacing
    }

    column = max(column + 2 - spacing, gap_start + 2)
    if gap < post_count {
      posts.push(column + 1)
      column += 4
    }
  }

  Columns { bends, posts, width: column + 3 }
}

fn Columns.span(self, run: Int) -> (Int, Int) {
  (min(@bends[run], @bends[run + 1]), max(@bends[run], @bends[run + 1]))
}

// Returns each run's row, counted southward from the posts. Shorter runs lie nearer to them.
fn choose_rows(runs: [Run], columns: Columns) -> List<Int> {
  spans = List.filled_by(runs.size, run => columns.span(run))
  order = List.filled_by(runs.size, run => run).sorted_by(run => spans[run].1 - spans[run].0)
  var rows = List.filled(runs.size, 0)
  for at, run in order {
    outward = if runs[run].is_north { -1 } else { 1 }
    touching = order[..at]
      .filter(other => spans[other].0 <= spans[run].1 and spans[run].0 <= spans[other].1)
      .map(other => rows[other])

    var row = outward
    while touching.has(row) { row += outward }
    rows[run] = row
  }

  rows
}

// Rows are counted from the posts, so `top` is negative.
type Canvas { top: Int, cells: List<List<Char>> }

fn Canvas.put(edit self, row: Int, column: Int, mark: Char) { @cells[row - @top][column] = mark }

fn Canvas.write(edit self, row: Int, column: Int, text: Str) {
  for at, mark in text.char_list() { @put(row, column + at, mark) }
}

table corner(opens_east: Bool, opens_south: Bool) -> Char {
  true  | true  => '╭'
  false | true  => '╮'
  true  | false => '╰'
  false | false => '╯'
}

// `rows` has the row that the rope starts on, then each run's, and then the one that it ends on.
fn Canvas.draw_rope(edit self, columns: Columns, rows: [Int]) {
  for run in 0..rows.size - 2 {
    (left, right) = columns.span(run)
    (row, is_eastward) = (rows[run + 1], columns.bends[run] == left)
    for column in left..right { @put(row, column, '─') }
    for column in columns.posts.filter(column => left < column < right) {
      @put(row, column, if is_eastward { '>' } else { '<' })
    }

    @put(row, columns.bends[run], corner(is_eastward, rows[run] > row))
    @put(row, columns.bends[run + 1], corner(not is_eastward, rows[run + 2] > row))
  }

  for bend, column in columns.bends {
    for row in min(rows[bend], rows[bend + 1]) + 1..max(rows[bend], rows[bend + 1]) {
      @put(row, column, '│')
    }
  }
}

fn wheat(width: Int) -> Text { `\|/ `.repeat(width.ceil_div(4)) }

// A pulled post is drawn as a hole.
pub fn draw(route: Route, pulled: [Post] = []) -> Text {
  runs = runs_of(route)
  columns = choose_columns(runs, route.post_count)
  run_rows = choose_rows(runs, columns)
  top = min(run_rows.min() else 0, 0)
  deck = max(run_rows.max() else 0, 0) + 1

  // The hull is as wide as it has to be for both ends of the rope.
  (start, end) = (columns.bends[0], columns.bends[runs.size])
  hull_width = if route.is_home() { max(end - start + 3, 6) } else { 6 }
  blank_row = List.filled(columns.width + hull_width, Char(' '))
  var canvas = Canvas { top, cells: List.filled(deck - top + 1, blank_row) }

  end_row = if route.is_home() { deck } else { run_rows[runs.size - 1] }
  canvas.draw_rope(columns, [deck] + run_rows + [end_row])
  canvas.write(deck, start - 2, "╘{"═".repeat(hull_width)}╛ ship")
  if not runs.is_empty() { canvas.put(deck, start, '╧') }
  canvas.put(end_row, end, if route.is_home() and not runs.is_empty() { '╧' } else { '@' })

  for at, column in columns.posts {
    post = Post.all[at]
    canvas.write(0, column - 1, if pulled.has(post) { " . " } else { "[{post.letter}]" })
  }

  lines = [" {wheat(columns.width)}"] + canvas.cells.map(row => row.map(mark => "{mark}").join(""))
  lines.map(line => line.trim_end()).join("\n")
}

// Draws the ship on her way, with the rope trailing over the field.
pub fn draw_adrift(post_count: PostCount, pulled: [Post]) -> Text {
  ground = draw(Route.new(post_count), pulled)
  sky = ["          ~ ~ ╘═╤════╛ ship", "        @───────╯"]
  "{sky.join("\n")}\n{ground.lines()[..2].join("\n")}"
}
