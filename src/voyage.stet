// The fields that the ship visits, from the easiest to the hardest.
import ./commands { read_moves }
import ./field { Field, list_terms }
import ./route { PostCount }
import ./windings { Post }

// A field and the words that go with it.
pub data Stop {
  title: Text,
  farmer_says: Text,
  hint: Text,
  field: Field,
  own_terms: Text? = none,  // written out, if the player set them
}

// A player's own field is no part of the voyage.
pub fn Stop.is_own(self) -> Bool { @own_terms is not none }

// This is worked out as the program is built, so a wrong or long answer stops the build.
fn field(
  posts: PostCount,
  free_groups: [List<Post>],
  stay_groups: [List<Post>],
  answer: Str,
) -> Field {
  moves = read_moves(answer) else panic("an answer is written as moves")
  Field.new(posts, list_terms(free_groups, stay_groups), moves)
    else panic("a field's answer is a shortest route that meets its terms")
}

pub const stops: List<Stop> = [
  Stop {
    title: "The Lone Post",
    farmer_says: "Tie up if you must. When I pull that post, I want you gone.",
    hint: "Go round the post: type n e s w, and then moor.",
    field: field(1, free_groups: [[:a]], stay_groups: [], answer: "A"),
  },
  Stop {
    title: "Belt and Braces",
    farmer_says: "My posts are rotten. Don't you drift off unless both come out.",
    hint: "Each post needs a winding of its own. One big loop can make both.",
    field: field(2, free_groups: [[:a, :b]], stay_groups: [[:a], [:b]], answer: "A B"),
  },
  Stop {
    title: "Either Will Do",
    farmer_says: "I'll pull whichever post is nearer, and I'm only pulling one.",
    hint: "Wind A and later unwind it, with B in between so that they can't cancel.\n"
      + "Then B needs unwinding too.",
    field: field(2, free_groups: [[:a], [:b]], stay_groups: [], answer: "A B A' B'"),
  },
  Stop {
    title: "The Goat's Post",
    farmer_says: "Either end post lets you go. The goat pulls up B daily, so that mustn't.",
    hint: "Pulling a post does nothing if the rope never went behind it.",
    field: field(3, free_groups: [[:a], [:c]], stay_groups: [[:b]], answer: "A C A' C'"),
  },
  Stop {
    title: "The Gatepost",
    farmer_says: "You go when I pull the gatepost, A, and either of the others with it.",
    hint: "Two hitches, one after the other, hold until both have let go.",
    field: field(
      3,
      free_groups: [[:a, :b], [:a, :c]],
      stay_groups: [[:a], [:b, :c]],
      answer: "A B C B' C'",
    ),
  },
  Stop {
    title: "The Twins",
    farmer_says: "I can send you off by pulling C. The twins must pull A and B together.",
    hint: "Treat A B as one fat post. To unwind it, go backward: B' A'.",
    field: field(
      3,
      free_groups: [[:c], [:a, :b]],
      stay_groups: [[:a], [:b]],
      answer: "A B C B' A' C'",
    ),
  },
  Stop {
    title: "A Show of Hands",
    farmer_says: "Three of us farm here, with a post each. Any two can vote you off.",
    hint: "Wind each post once and unwind it once, so that every two are interlocked.",
    field: field(
      3,
      free_groups: [[:a, :b], [:a, :c], [:b, :c]],
      stay_groups: [[:a], [:b], [:c]],
      answer: "A B C A' B' C'",
    ),
  },
  Stop {
    title: "Two Households",
    farmer_says: "A and B are ours, C and D the miller's. It takes a post from each house.",
    hint: "Tie one hitch that either of A and B slips, and another for C and D.",
    field: field(
      4,
      free_groups: [[:a, :c], [:a, :d], [:b, :c], [:b, :d]],
      stay_groups: [[:a, :b], [:c, :d]],
      answer: "A B A' D C D' C' B'",
    ),
  },
  Stop {
    title: "Crossed Teams",
    farmer_says: "The oxen pull A and C, the horses B and D. Either whole team frees you.",
    hint: "There are two fat posts here, A C and B D, and either will do.",
    field: field(
      4,
      free_groups: [[:a, :c], [:b, :d]],
      stay_groups: [[:a, :b], [:a, :d], [:b, :c], [:c, :d]],
      answer: "A B C B' D' C' B' A' B D",
    ),
  },
  Stop {
    title: "The Last Post Standing",
    farmer_says: "Hold while any two posts stand. One alone mustn't keep you.",
    hint: "What won the show of hands will stretch to four posts.",
    field: field(
      4,
      free_groups: [[:a, :b, :c], [:a, :b, :d], [:a, :c, :d], [:b, :c, :d]],
      stay_groups: [[:a, :b], [:a, :c], [:a, :d], [:b, :c], [:b, :d], [:c, :d]],
      answer: "A B C D A' B' C' D'",
    ),
  },
  Stop {
    title: "Hair Trigger",
    farmer_says: "Storm's coming. Any one of the three, and you're away.",
    hint: "A B A' B' vanishes when A or B is pulled. Treat all of it as one fat post,\n"
      + "and pair that with C. It takes ten windings.",
    field: field(
      3,
      free_groups: [[:a], [:b], [:c]],
      stay_groups: [],
      answer: "A B A' C A B' A' B C' B'",
    ),
  },
  Stop {
    title: "Harvest Home",
    farmer_says: "The reapers start at dawn. Whichever post they pull first, you go.",
    hint: "Make one fat post that A or B slips, and another that C or D slips.\n"
      + "Either will do. It takes sixteen windings.",
    field: field(
      4,
      free_groups: [[:a], [:b], [:c], [:d]],
      stay_groups: [],
      answer: "A B A' C D C' D' A B' A' B D C D' C' B'",
    ),
  },
]
