// Which terms are accepted, and why no route can meet the others.
part of proposal

spec fn Proposal.has_its_posts(self) -> Bool {
  (every group in @freeing {
    every post in group { Int(post) < @post_count }
  })
    and every group in @holding {
      every post in group { Int(post) < @post_count }
    }
}

// The ship is to stay after a pull that takes every post, or takes all of a group that frees her.
spec fn Proposal.is_impossible(self) -> Bool {
  any stay in @holding {
    is_within(Post.all[..@post_count], stay) or bosun.includes_any(stay, @freeing)
  }
}

pub spec fn Proposal.is_acceptable(self) -> Bool { @has_its_posts() and not @is_impossible() }

pub spec fn Proposal.is_set_in(self, field: Field) -> Bool {
  field.answer.post_count == @post_count and lists(field.terms, @freeing, @holding)
}

// The field has these terms and no others, in any order.
pub spec fn Proposal.is_asked_by(self, field: Field) -> Bool {
  field.answer.post_count == @post_count and every term: Term {
    field.terms.has(term)
      == if term.must_come_free {
        @freeing.has(term.pulled)
      } else {
        term.pulled.size == 0 or @holding.has(term.pulled)
      }
  }
}

// What the player asks of a route, with no regard to how much rope it takes.
spec fn Proposal.is_met_by(self, route: Route) -> Bool {
  route.post_count == @post_count
    and not frees(route.windings, [])
    and (every group in @freeing { frees(route.windings, group) })
    and every group in @holding { not frees(route.windings, group) }
}

// Terms that some route meets, however long it is, are never refused as impossible.
pub proof fn terms_that_can_be_met_are_accepted(proposal: Proposal, route: Route) {
  require proposal.has_its_posts(), proposal.is_met_by(route)
  claim proposal.is_acceptable()

  winds_only_its_posts(route.steps, route.post_count)
  prove every stay in proposal.holding { not is_within(Post.all[..proposal.post_count], stay) } by {
    if is_within(Post.all[..proposal.post_count], stay) {
      prove standing(route.windings, stay).size == 0
    }
  }

  prove every stay in proposal.holding { not bosun.includes_any(stay, proposal.freeing) } by {
    if proposal.freeing.first_where(free => is_within(free, stay)) is some(free) {
      pulling_more_never_catches(route.windings, free, stay)
    }
  }
}

proof fn listed_terms_are_all(proposal: Proposal, terms: [Term], route: Route) {
  require lists(terms, proposal.freeing, proposal.holding), meets(route, terms)
  require route.post_count == proposal.post_count
  claim proposal.is_met_by(route)

  prove terms[0].pulled == []
}

proof fn listed_terms_are_asked(proposal: Proposal, field: Field) {
  require proposal.is_set_in(field)
  claim proposal.is_asked_by(field)

  prove field.terms[0] == Term { pulled: [], must_come_free: false }
}
