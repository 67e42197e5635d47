// Terms that a player sets, and the field that they make.
import ./bosun
import ./field { Field, list_terms }
import ./route { PostCount }
import ./windings { Post }

// Each group is some posts that are pulled together.
pub data Proposal { post_count: PostCount, freeing: List<List<Post>>, holding: List<List<Post>> }
  where not freeing.is_empty() and freeing.all(group => not group.is_empty())

pub type TermsError =
  | no_such_post(Post)
  | every_post_pulled
  | clash(freeing: List<Post>, holding: List<Post>)

fn includes(more: [Post], few: [Post]) -> Bool { few.all(post => more.has(post)) }

fn Proposal.names(self, post: Post) -> Bool {
  @freeing.any(group => group.has(post)) or @holding.any(group => group.has(post))
}

// Returns the first reason that there's no field with these terms.
fn Proposal.refusal(self) -> TermsError? {
  if Post.all[@post_count..].first_where(post => @names(post)) is some(post) {
    return :no_such_post(post)
  }

  if @holding.any(group => includes(group, Post.all[..@post_count])) { return :every_post_pulled }
  for freeing in @freeing {
    if @holding.first_where(group => includes(group, freeing)) is some(holding) {
      return :clash(freeing, holding)
    }
  }

  none
}

pub fn Proposal.field(self) -> Field {
  if @refusal() is some(reason) { fail reason }

  terms = list_terms(@freeing, @holding)
  answer = bosun.shortest_route(@post_count, terms) else panic("there's a hitch for any terms")
  Field.answered_by(terms, answer) else panic("the bosun's route meets the terms")
}
