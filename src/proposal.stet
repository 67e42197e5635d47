// Terms that a player sets, and the field that they make.
part proposal_proofs

import ./bosun
import ./field { Field, Term, list_terms, lists, meets }
import ./refusal { Refusal }
import ./route { PostCount, Route, winds_only_its_posts }
import ./voyage { Stop }
import ./windings { Post, frees, is_subset, is_within, pulling_more_never_catches, standing }

// Each group is some posts that are pulled together. The ship must come free when a free group is
// pulled, and must stay when a stay group is.
pub data Proposal {
  post_count: PostCount,
  free_groups: List<List<Post>>,
  stay_groups: List<List<Post>>,
} where not free_groups.is_empty() and free_groups.all(group => not group.is_empty())

fn Proposal.names(self, post: Post) -> Bool {
  @free_groups.any(group => group.has(post)) or @stay_groups.any(group => group.has(post))
}

// Returns the first reason that there's no field with these terms.
fn Proposal.refusal(self) -> Refusal? {
  claim (result is none) == @is_acceptable()

  if Post.all[@post_count..].first_where(post => @names(post)) is some(post) {
    return :post_beyond_count(post)
  }

  every_post = Post.all[..@post_count]
  if @stay_groups.any(group => is_subset(every_post, group)) { return :every_post_pulled }
  for free_group in @free_groups {
    if @stay_groups.first_where(group => is_subset(free_group, group)) is some(stay_group) {
      return :clash(free_group, stay_group)
    }
  }

  none
}

fn Proposal.field(self) -> Field {
  claim succeeds == @is_acceptable()
  claim if succeeds { @is_set_in(result) and @is_met_by(result.answer) }
  claim never panics

  if @refusal() is some(reason) { fail reason }

  terms = list_terms(@free_groups, @stay_groups)
  proof bosun.some_hitch_meets(@post_count, @free_groups, terms)
  answer = bosun.shortest_route(@post_count, terms) else panic("there's a hitch for any terms")
  proof listed_terms_are_all(self, terms, answer)
  Field.answered_by(terms, answer) else panic("the bosun's route meets the terms")
}

fn written(groups: [List<Post>]) -> Text {
  groups.map(group => group.map(post => post.letter).join("")).join(" or ")
}

pub fn Proposal.stop(self) -> Stop {
  claim succeeds == @is_acceptable()
  claim if succeeds {
    @is_set_in(result.field) and @is_asked_by(result.field) and result.is_own()
  }

  field = @field()
  proof listed_terms_are_asked(self, field)
  stay_part = if @stay_groups.is_empty() { "" } else { " stay {written(@stay_groups)}" }
  windings = field.answer.windings
  count = windings.size.with_noun("winding", "windings")
  Stop {
    title: "Your Own Terms",
    farmer_says: "Your field, your terms. Now meet them.",
    hint: "The bosun's route has {count}, and starts with {windings[0].label()}.",
    field,
    own_terms: "{@post_count} free {written(@free_groups)}{stay_part}",
  }
}
