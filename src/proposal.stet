// Terms that a player sets, and the field that they make.
part proposal_proofs

import ./bosun
import ./field { Field, Term, list_terms, lists, meets }
import ./refusal { Refusal }
import ./route { PostCount, Route, winds_only_its_posts }
import ./voyage { Stop }
import ./windings { Post, frees, includes, is_within, pulling_more_never_catches, standing }

// Each group is some posts that are pulled together.
pub data Proposal { post_count: PostCount, freeing: List<List<Post>>, holding: List<List<Post>> }
  where not freeing.is_empty() and freeing.all(group => not group.is_empty())

fn Proposal.names(self, post: Post) -> Bool {
  @freeing.any(group => group.has(post)) or @holding.any(group => group.has(post))
}

// Returns the first reason that there's no field with these terms.
fn Proposal.refusal(self) -> Refusal? {
  claim (result is none) == @is_acceptable()

  if Post.all[@post_count..].first_where(post => @names(post)) is some(post) {
    return :post_beyond_count(post)
  }

  if @holding.any(group => includes(group, Post.all[..@post_count])) { return :every_post_pulled }
  for freeing in @freeing {
    if @holding.first_where(group => includes(group, freeing)) is some(holding) {
      return :clash(freeing, holding)
    }
  }

  none
}

fn Proposal.field(self) -> Field {
  claim succeeds == @is_acceptable()
  claim if succeeds { @is_set_in(result) and @is_met_by(result.answer) }
  claim never panics

  if @refusal() is some(reason) { fail reason }

  terms = list_terms(@freeing, @holding)
  proof bosun.some_hitch_meets(@post_count, @freeing, terms)
  answer = bosun.shortest_route(@post_count, terms) else panic("there's a hitch for any terms")
  proof listed_terms_are_all(self, terms, answer)
  Field.answered_by(terms, answer) else panic("the bosun's route meets the terms")
}

fn written(groups: [List<Post>]) -> Text {
  groups.map(group => group.map(post => post.letter).join("")).join(" or ")
}

pub fn Proposal.stop(self) -> Stop {
  claim succeeds == @is_acceptable()
  claim if succeeds {
    @is_set_in(result.field) and @is_asked_by(result.field) and result.is_own()
  }

  field = @field()
  proof listed_terms_are_asked(self, field)
  stay = if @holding.is_empty() { "" } else { " stay {written(@holding)}" }
  windings = field.answer.windings
  count = windings.size.with_noun("winding", "windings")
  Stop {
    title: "Your Own Terms",
    farmer_says: "Your field, your terms. Now meet them.",
    hint: "The bosun's route has {count}, and starts with {windings[0].label()}.",
    field,
    own_terms: "{@post_count} free {written(@freeing)}{stay}",
  }
}
