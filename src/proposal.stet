// Terms that a player sets, and the field that they make.
import ./bosun
import ./field { Field, list_terms }
import ./route { PostCount }
import ./voyage { Stop }
import ./windings { Post }

// Each group is some posts that are pulled together.
pub data Proposal { post_count: PostCount, freeing: List<List<Post>>, holding: List<List<Post>> }
  where not freeing.is_empty() and freeing.all(group => not group.is_empty())

pub type TermsError =
  | no_such_post(Post)
  | every_post_pulled
  | clash(freeing: List<Post>, holding: List<Post>)

pub spec fn Proposal.has_its_posts(self) -> Bool {
  every group in @freeing + @holding {
    every post in group { Int(post) < @post_count }
  }
}

// The ship is to stay after a pull that takes every post, or takes all of a group that frees her.
pub spec fn Proposal.is_impossible(self) -> Bool {
  any stay in @holding {
    (every post in Post.all[..@post_count] { stay.has(post) }) or any free in @freeing {
      every post in free { stay.has(post) }
    }
  }
}

fn includes(more: [Post], few: [Post]) -> Bool { few.all(post => more.has(post)) }

fn Proposal.names(self, post: Post) -> Bool {
  @freeing.any(group => group.has(post)) or @holding.any(group => group.has(post))
}

// Returns the first reason that there's no field with these terms.
fn Proposal.refusal(self) -> TermsError? {
  if Post.all[@post_count..].first_where(post => @names(post)) is some(post) {
    return :no_such_post(post)
  }

  if @holding.any(group => includes(group, Post.all[..@post_count])) { return :every_post_pulled }
  for freeing in @freeing {
    if @holding.first_where(group => includes(group, freeing)) is some(holding) {
      return :clash(freeing, holding)
    }
  }

  none
}

fn Proposal.field(self) -> Field {
  if @refusal() is some(reason) { fail reason }

  terms = list_terms(@freeing, @holding)
  answer = bosun.shortest_route(@post_count, terms) else panic("there's a hitch for any terms")
  Field.answered_by(terms, answer) else panic("the bosun's route meets the terms")
}

fn written(groups: [List<Post>]) -> Text {
  groups.map(group => group.map(post => post.letter).join("")).join(" or ")
}

pub fn Proposal.stop(self) -> Stop {
  field = @field()
  stay = if @holding.is_empty() { "" } else { " stay {written(@holding)}" }
  windings = field.answer.windings
  count = windings.size.with_noun("winding", "windings")
  Stop {
    name: "{@post_count} free {written(@freeing)}{stay}",
    farmer_says: "Your field, your terms. Now meet them.",
    hint: "The bosun's route has {count}, and starts with {windings[0].label()}.",
    field,
  }
}
