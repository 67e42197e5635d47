import ./paper { cancel_on_paper }
import ./windings { labels }

fn groups(text: Str) -> List<List<Post>> {
  text.words().map(word => Post.all.filter(post => word.contains(post.letter)))
}

fn field_for(post_count: PostCount, free_groups: Str, stay_groups: Str) -> Field {
  Proposal {
    post_count,
    free_groups: groups(free_groups),
    stay_groups: groups(stay_groups),
  }.field()
}

test "the field has the terms in order, a shortest route and the usual rope" {
  field = field_for(3, "BC A", "B")
  expect field.terms.map(term => (term.pulled, term.must_come_free))
    == [([], false), ([:b, :c], true), ([:a], true), ([:b], false)]
  expect field.post_count() == 3 and field.answer.length() == 18 and field.usual_rope == 28
}

expect field_for(4, "AB AC AD BC BD CD", "A B C D").answer.length() == 58
expect field_for(4, "AC BD", "AB AD BC CD").answer.length() == 30
expect labels(field_for(2, "AB", "").answer.windings) == "A"

test "the westernmost missing post is named, before any other fault" {
  expect field_for(2, "D C", "") fails :post_beyond_count(:c)
  expect field_for(1, "AD", "A BC") fails :post_beyond_count(:b)
  expect field_for(3, "A", "ABC D") fails :post_beyond_count(:d)
}

test "no rope holds with every post pulled, which is said before a clash" {
  expect field_for(2, "A", "A AB") fails :every_post_pulled
  expect field_for(1, "A", "A") fails :every_post_pulled
}

test "a clash is between the first free group that has one, and its first stay group" {
  expect field_for(4, "CD B A", "AC BD B") fails :clash([:b], [:b, :d])
  expect field_for(2, "A", "A") fails :clash([:a], [:a])
}

// Each of the field's groups of posts is free, stay or not listed, as a digit of `choice` says.
test "terms on up to three posts are accepted unless they clash, and then the answer meets them" {
  post_count: PostCount = each(1, 2, 3)
  all = groups("A B AB C AC BC ABC")[..(1 << post_count) - 1]
  for choice in 0..3.pow(all.size) {
    var free_groups = List<List<Post>>(), stay_groups = List<List<Post>>()
    for at, group in all {
      digit = choice / 3.pow(at) % 3
      if digit == 1 { free_groups.push(group) } else if digit == 2 { stay_groups.push(group) }
    }

    if free_groups.is_empty() { continue }
    is_impossible = stay_groups.any(stay_group => {
      stay_group.size == post_count
        or free_groups.any(free_group => free_group.all(post => stay_group.has(post)))
    })

    field = Proposal { post_count, free_groups, stay_groups }.field() catch _ {
      expect is_impossible
      continue
    }

    windings = field.answer.windings
    expect not is_impossible and cancel_on_paper(windings) != "nothing"
    expect free_groups.all(group => cancel_on_paper(windings, group) == "nothing")
    expect stay_groups.all(group => cancel_on_paper(windings, group) != "nothing")
  }
}
