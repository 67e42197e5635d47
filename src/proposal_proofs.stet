// Which terms are accepted, and why no route can meet the others.
part of proposal

spec fn Proposal.has_its_posts(self) -> Bool {
  (every group in @free_groups {
    every post in group { Int(post) < @post_count }
  })
    and every group in @stay_groups {
      every post in group { Int(post) < @post_count }
    }
}

// The ship is to stay after a pull that takes every post, or takes all of a group that frees her.
spec fn Proposal.is_impossible(self) -> Bool {
  any stay_group in @stay_groups {
    is_within(Post.all[..@post_count], stay_group) or bosun.any_is_within(@free_groups, stay_group)
  }
}

pub spec fn Proposal.is_acceptable(self) -> Bool { @has_its_posts() and not @is_impossible() }

pub spec fn Proposal.is_set_in(self, field: Field) -> Bool {
  field.answer.post_count == @post_count and lists(field.terms, @free_groups, @stay_groups)
}

// The field has these terms and no others, in any order.
pub spec fn Proposal.is_asked_by(self, field: Field) -> Bool {
  field.answer.post_count == @post_count and every term: Term {
    field.terms.has(term)
      == if term.must_come_free {
        @free_groups.has(term.pulled)
      } else {
        term.pulled.size == 0 or @stay_groups.has(term.pulled)
      }
  }
}

// What the player asks of a route, with no regard to how much rope it takes.
spec fn Proposal.is_met_by(self, route: Route) -> Bool {
  route.post_count == @post_count
    and not frees(route.windings, [])
    and (every group in @free_groups { frees(route.windings, group) })
    and every group in @stay_groups { not frees(route.windings, group) }
}

// Terms that some route meets, however long it is, are never refused as impossible.
pub proof fn terms_that_can_be_met_are_accepted(proposal: Proposal, route: Route) {
  require proposal.has_its_posts(), proposal.is_met_by(route)
  claim proposal.is_acceptable()

  winds_only_its_posts(route.steps, route.post_count)
  prove every stay_group in proposal.stay_groups {
    not is_within(Post.all[..proposal.post_count], stay_group)
  } by {
    if is_within(Post.all[..proposal.post_count], stay_group) {
      prove standing(route.windings, stay_group).size == 0
    }
  }

  prove every stay_group in proposal.stay_groups {
    not bosun.any_is_within(proposal.free_groups, stay_group)
  } by {
    if proposal.free_groups.first_where(group => is_within(group, stay_group)) is some(free_group) {
      pulling_more_never_catches(route.windings, free_group, stay_group)
    }
  }
}

proof fn listed_terms_are_all(proposal: Proposal, terms: [Term], route: Route) {
  require lists(terms, proposal.free_groups, proposal.stay_groups), meets(route, terms)
  require route.post_count == proposal.post_count
  claim proposal.is_met_by(route)

  prove terms[0].pulled == []
}

proof fn listed_terms_are_asked(proposal: Proposal, field: Field) {
  require proposal.is_set_in(field)
  claim proposal.is_asked_by(field)

  prove field.terms[0] == Term { pulled: [], must_come_free: false }
}
