// A player's own fields: first examples, and then generated terms against a model.
import ./game { Game }
import ./helpers { game_after, moored_length, play, type_answer_in_steps, type_shown_answer }
import ./paper { demand, names }
import ./view
import ./voyage { stops }
import ./windings { Post }

test "terms make field 13, and sail there" {
  expect play(["terms 3 free C B or A or BC stay B"]).lines()[..6] == [
    "Field 13: Your Own Terms",
    `"Your field, your terms. Now meet them."`,
    "  Pull nothing: the ship must stay.",
    "  Pull B and C: the ship must come free.",
    "  Pull A: the ship must come free.",
    "  Pull B: the ship must stay.",
  ]
}

test "refused terms say why, and change nothing" {
  (line, reply) = each(
    ("terms", "Set terms like this: terms 3 free A or B C stay B"),
    ("terms 5 free A", "A field has from 1 to 4 posts."),
    ("terms 0 free D", "A field has from 1 to 4 posts."),
    ("terms 2 free D or C", "That field would have no post C."),
    ("terms 2 free A stay A or B A", "No rope holds once every post is pulled."),
    (
      "terms 4 free C D or B or A stay A C or B D or B",
      "No rope can meet both of these terms:\n"
        + "  Pull B: the ship must come free.\n"
        + "  Pull B and D: the ship must stay.",
    ),
  )

  var game = game_after(["terms 2 free A", "A", "moor"])
  before = game
  expect game.respond(line) == reply and game == before
}

test "the same terms in any order are the same field, and any others are a new one" {
  first = ["terms 4 free A or BC stay B or D", "A B"]
  same = "terms 4 free c and b or a or a stay d or b"
  expect play(first[..] + [same]) == play(first[..] + ["look"])
  expect play(first[..] + ["terms 1 free A", same]) == play(first[..1])

  other = each(
    "terms 4 free A or BC stay B",
    "terms 4 free A or BC stay B or C or D",
    "terms 4 free A or BC or D stay B",
    "terms 4 free A or BC or AB stay B or D",
  )

  expect play(first[..] + [other]).starts_with("Field 14: ")
  expect play(["terms 2 free A", "terms 3 free A"]).starts_with("Field 14: ")
  expect play(["terms 1 free A"]).starts_with("Field 13: ")
}

expect play(["terms 3 free A or B C stay B", "hint"])
  == "The bosun's route has 6 windings, and starts with A."

expect play(["terms 3 free C", "hint"]) == "The bosun's route has 1 winding, and starts with C."
expect play(["terms 1 free A", "field 14"]) == "The fields are numbered from 1 to 13."
expect play(["terms 1 free A", "field 2", "field 13"]) == play(["terms 1 free A"])
expect play(["terms 1 free A", "A", "moor"]).ends_with("fathoms. The bosun can do no better.")

test "the logbook names a player's fields by their terms, and keeps every win" {
  lines = ["A", "moor", "terms 1 free A", "ew A", "moor", "terms 3 free C or BA stay B or A"]
  book = play(
    lines[..] + ["A B C A' B' C'", "undo", "A B C B' A' C'", "moor", "terms 2 free B", "fields"]
  )
  expect book.lines()[0] == "  1  The Lone Post           moored with 4 fathoms (the bosun: 4)"
  expect book.lines()[12..] == [
    " 13  1 free A                moored with 6 fathoms (the bosun: 4)",
    " 14  3 free C or AB stay B or A  moored with 18 fathoms (the bosun: 18)",
    " 15  2 free B",
  ]
}

test "next never goes to a player's field, and goes from one to the lowest that's unwon" {
  own = ["terms 1 free A", "terms 2 free A", "terms 3 free A"]
  from = "field {each(12, 13, 14, 15)}"
  expect play(own[..] + [from, "next"]).starts_with("Field 1 of 12: ")
  expect play(["A", "moor"] + own[..] + [from, "next"]).starts_with("Field 2 of 12: ")
}

test "the twelve alone complete the voyage" {
  var game = game_after(["terms 2 free A", "terms 1 free A", "A", "moor"])
  for at, stop in stops {
    _ = game.respond("next")
    type_answer_in_steps(edit game, stop)
    expect game.respond("moor").ends_with(view.voyage_complete) == (at == stops.size - 1)
  }

  _ = game.respond("field 13")
  expect game.respond("next") == "{game.respond("fields")}\n{view.voyage_complete}"
  expect game.respond("look").starts_with("Field 13: ")
  _ = game.respond("A")
  expect game.respond("moor").ends_with("The bosun can do no better.")
}

// The rest of this file types generated terms into the game, and checks the replies against a plain
// model that was written from the rules in README.md and NOTES.md. A group has a bit for each post.
type Group = Int where 1 <= it <= 15
type Number = Int where 0 <= it <= 5
data Draft { number: Number, first: Group, free_groups: List<Group>, stay_groups: List<Group> }

fn posts_in(group: Int) -> List<Post> { Post.all.filter(post => (group & (1 << Int(post))) != 0) }

fn written_groups(groups: [Int]) -> Text {
  groups.map(group => posts_in(group).map(post => post.name.upper_ascii()).join("")).join(" or ")
}

fn term_line(group: Int, must_come_free: Bool) -> Text {
  "  {demand(posts_in(group), must_come_free)}"
}

data Own { number: Int, free_groups: List<Int>, stay_groups: List<Int> }

fn Own.name(self) -> Text {
  stay_part = if @stay_groups.is_empty() { "" } else { " stay {written_groups(@stay_groups)}" }
  "{@number} free {written_groups(@free_groups)}{stay_part}"
}

fn Own.refusal(self) -> Text? {
  if not (1 <= @number <= 4) { return "A field has from 1 to 4 posts." }
  for post in @number..4 {
    if (@free_groups + @stay_groups).any(group => (group & (1 << post)) != 0) {
      return "That field would have no post {names(posts_in(1 << post))}."
    }
  }

  if @stay_groups.has((1 << @number) - 1) { return "No rope holds once every post is pulled." }
  for free_group in @free_groups {
    for stay_group in @stay_groups {
      if (stay_group & free_group) == free_group {
        return "No rope can meet both of these terms:\n"
          + "{term_line(free_group, must_come_free: true)}\n"
          + term_line(stay_group, must_come_free: false)
      }
    }
  }

  none
}

fn Own.key(self) -> (Int, Set<Int>, Set<Int>) {
  (@number, Set.of(@free_groups), Set.of(@stay_groups))
}

fn each_once(groups: [Int]) -> List<Int> { Set.of(groups).keys() }

fn Own.heading(self, number: Int) -> Text {
  terms = [term_line(0, must_come_free: false)]
    + each_once(@free_groups).map(group => term_line(group, must_come_free: true))
    + each_once(@stay_groups).map(group => term_line(group, must_come_free: false))

  "Field {number}: Your Own Terms\n\"Your field, your terms. Now meet them.\"\n"
    + "{terms.join("\n")}\n\n"
}

// Types the answer that the game shows, and returns its length once it has won.
fn win_by_answer(edit game: Game) -> Int {
  _ = game.respond("reset")
  route = type_shown_answer(edit game)
  windings = route.words().list()
  count = if windings.size == 1 { "1 winding" } else { "{windings.size} windings" }
  expect game.respond("hint") == "The bosun's route has {count}, and starts with {windings[0]}."

  verdict = game.respond("moor")
  length = moored_length(verdict) else panic("the answer wins")
  expect verdict.ends_with("\nMOORED, with {length} fathoms. The bosun can do no better.")
  expect length <= 58
  length
}

test "terms are refused, numbered and listed as the model says, and answers win" (
  drafts: List<Draft>,
) {
  var game = Game.new(), fields = List<Own>(), book = game.respond("fields")
  for draft in drafts {
    free_groups = ([draft.first] + draft.free_groups).map(group => Int(group))
    stay_groups = draft.stay_groups.map(group => Int(group))

    // Stay groups often clash, so each line is tried without them too, and then backward.
    for own in [
      Own { number: draft.number, free_groups, stay_groups },
      Own { number: draft.number, free_groups, stay_groups: [] },
      Own {
        number: draft.number,
        free_groups: free_groups.reversed(),
        stay_groups: stay_groups.reversed(),
      },
    ] {
      before = game
      reply = game.respond("terms {own.name()}")
      if own.refusal() is some(reason) {
        expect reply == reason and game == before
      } else if fields.find_where(earlier => earlier.key() == own.key()) is some(at) {
        var sailed = copy before
        expect reply == sailed.respond("field {13 + at}") and game == sailed
        expect reply.starts_with(fields[at].heading(13 + at))
      } else {
        fields.push(own)
        number = 12 + fields.size
        expect reply.starts_with(own.heading(number))

        length = win_by_answer(edit game)
        name = Own {
          ..own,
          free_groups: each_once(own.free_groups),
          stay_groups: each_once(own.stay_groups),
        }.name()

        book.add("\n{"{number}".pad_start(3)}  {name.pad_end(22)}  ")
        book.add("moored with {length} fathoms (the bosun: {length})")
      }

      expect game.respond("fields") == book
    }
  }
}

// Returns each way to choose groups so that none includes another, and the way that chooses none.
fn choices_of_groups(number: Int) -> List<List<Int>> {
  var choices: List<List<Int>> = [[]]
  for group in 1..(1 << number) {
    apart = choices.filter(choice => choice.all(chosen => (group & chosen) != chosen))
    choices.append(apart.map(choice => choice + [group]))
  }

  choices
}

test "whichever groups are to free the ship, every other pull can be made to hold her" {
  var game = Game.new(), count = 0
  for number in 1..=4 {
    for free_groups in choices_of_groups(number)[1..] {
      all = List.filled_by((1 << number) - 1, at => at + 1)
      stay_groups = all.filter(group => free_groups.all(chosen => (group & chosen) != chosen))
      own = Own { number, free_groups, stay_groups }
      count += 1
      expect game.respond("terms {own.name()}").starts_with(own.heading(12 + count))
      _ = win_by_answer(edit game)
    }
  }

  expect count == 1 + 4 + 18 + 166
}
