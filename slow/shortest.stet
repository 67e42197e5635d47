// Searches every route, to check that src/hitches.txt has the shortest for each way that a rope can
// behave on four posts. If it doesn't, this prints what the file should hold. It takes about a
// minute, by `stet run slow/shortest.stet`.
//
// A loop of 2n fathoms is two paths of n from the ship that end at the same place, with the second
// walked backward. A pull frees the loop exactly when it leaves the same windings on both paths.
// This shares no code with the game, so that one slip can't be in both.
import io

const book: Str = embed "../src/hitches.txt"

// A pull has a bit for each post, and a behavior has a bit for each pull that frees the ship.
const pull_count = 16

fn frees(behavior: Int, pull: Int) -> Bool { (behavior & (1 << pull)) != 0 }

fn is_within(few: Int, more: Int) -> Bool { (few & more) == few }

const pulls = List.filled_by(pull_count, pull => pull)

// The ship stays until something is pulled, and pulling more never catches her.
fn is_possible(behavior: Int) -> Bool {
  behavior != 0 and not frees(behavior, 0) and pulls.all(few => {
    not frees(behavior, few) or pulls.all(more => frees(behavior, more) or not is_within(few, more))
  })
}

// Windings are numbered in the order A, A', B, B' and so on, so w ^ 1 undoes w.
fn left_after(windings: [u8], pull: Int) -> List<u8> {
  var left = List<u8>()
  for winding in windings {
    if (pull & (1 << (winding / 2))) != 0 { continue }
    if left.last() == (winding ^ 1) { _ = left.pop() } else { left.push(winding) }
  }

  left
}

data Place { gap: Int, is_north: Bool }
data Walk { before: Place?, end: Place, windings: List<u8> }

// No walk turns straight back, since a loop that did would behave the same without those two steps.
fn one_fathom_longer(walks: [Walk]) -> List<Walk> {
  var longer = List<Walk>()
  for walk in walks {
    Place { gap, is_north } = walk.end
    across = Place { gap, is_north: not is_north }
    for end in [across, Place { gap: gap + 1, is_north }, Place { gap: gap - 1, is_north }] {
      if end == walk.before or not (0 <= end.gap <= 4) { continue }
      var windings = copy walk.windings
      if is_north and end.gap > gap { windings.push(u8(2 * gap)) }
      if is_north and end.gap < gap { windings.push(u8(2 * end.gap + 1)) }
      longer.push(Walk { before: walk.end, end, windings })
    }
  }

  longer
}

// Returns the windings of each loop that's made of two of the walks, and has just this behavior.
fn loops_with(behavior: Int, walks: [Walk]) -> List<List<u8>> {
  var alike = List.filled_by(walks.size, at => at).group_by(at => walks[at].end).values()
  for pull in pulls.filter(pull => frees(behavior, pull)) {
    alike = alike.flat_map(group => {
      parts = group.group_by(at => left_after(walks[at].windings, pull)).values()
      parts.filter(part => part.size > 1)
    })
  }

  var loops = List<List<u8>>()
  for group in alike {
    for out in group {
      for back in group {
        windings = walks[out].windings + walks[back].windings.reversed().map(it => it ^ 1)
        if pulls.all(pull => left_after(windings, pull).is_empty() == frees(behavior, pull)) {
          loops.push(windings)
        }
      }
    }
  }

  loops
}

fn written(windings: [u8]) -> Text {
  windings.map(winding => ["A", "A'", "B", "B'", "C", "C'", "D", "D'"][winding]).join(" ")
}

fn main() -> u8 {
  var wanted = List.filled_by(1 << pull_count, behavior => behavior).filter(it => is_possible(it))
  ship = Place { gap: 0, is_north: false }
  var walks: List<Walk> = [Walk { before: none, end: ship, windings: [] }]
  var lines = List<Text>()
  while not wanted.is_empty() {
    walks = one_fathom_longer(walks)
    var found = List<List<u8>>()
    wanted.retain(behavior => {
      best = loops_with(behavior, walks).sorted_by(it => (it.size, it[..])).first() else return true
      found.push(best)
      false
    })

    for windings in found.sorted_by(it => (it.size, it[..])) { lines.push(written(windings)) }
  }

  if lines.join("\n") == book.trim() { return 0 }
  Console.print(lines.join("\n"))
  io.report(1, "src/hitches.txt should hold the lines above")
}
