// These tests punctuate generated terms, and check which of their commas the game won't guess at.
import ./helpers { game_after }
import ./windings { Post }

const refusal = `A comma there could mean "and" or "or". Type the word that you mean.`

// What may stand between two posts of a group.
const joints: List<Text> = ["", " ", " and ", ",", ", ", " , ", ",,", ", and ", " AND,"]

// What may stand between a group and the word before or after it.
const edges: List<Text> = [" ", ",", ", ", " , ", " and, ", ", nothing "]

type Joint = Int where 0 <= it < joints.size
type Edge = Int where 0 <= it < edges.size
type Number = Int where 0 <= it <= 5
data Group { before: Edge, first: Post, others: List<(Joint, Post)>, after: Edge }

fn Group.punctuated(self) -> Text {
  others = @others.map(((joint, post)) => "{joints[joint]}{post.letter}")
  "{edges[@before]}{@first.letter}{others.join("")}{edges[@after]}"
}

fn Group.is_a_list(self) -> Bool { @others.any(((joint, _)) => joints[joint].has(',')) }

fn punctuated(groups: [Group]) -> Text { groups.map(group => group.punctuated()).join("or") }

test "a list before or is refused, and every other comma is read as a space" (
  number: Number,
  first: Group,
  others: List<Group>,
) {
  start = game_after(["terms 2 free A", "A", "moor"])

  // The groups are split between free and stay at each place in turn.
  groups = [first] + others
  for split in 1..=groups.size {
    (free_groups, stay_groups) = (groups[..split], groups[split..])
    stay_part = if stay_groups.is_empty() { "" } else { "stay{punctuated(stay_groups)}" }
    line = "terms {number} free{punctuated(free_groups)}{stay_part}"
    before_or = free_groups[..split - 1] + stay_groups.first_items(max(stay_groups.size - 1, 0))
    var game = copy start, plain = copy start
    reply = game.respond(if split % 2 == 0 { line.upper_ascii() } else { line })
    if before_or.any(group => group.is_a_list()) {
      expect reply == refusal and game == start
    } else {
      expect reply != refusal
      expect reply == plain.respond(line.replace(",", " ")) and game == plain
    }

    // A wrong form comes first.
    expect game.respond("{line}or").starts_with("Set terms like this")
  }
}
