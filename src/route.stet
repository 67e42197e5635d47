// The anchor's route through a field, and the windings that it makes.
//
//     north side   +---+---+---+
//                  | A | B | C |
//     south side   +---+---+---+
//     gap          0   1   2   3
//
// The ship is at gap 0 on the south side, so only passing north of a post puts rope behind it.
part route_proofs

import ./refusal { Refusal }
import ./windings { Post, Winding }

pub type PostCount = Int where 1 <= it <= 4
pub type Step = north | south | east | west

// To wind is to take the shortest way to that winding that makes no other.
pub type Move = step(Step) | wind(Winding)

pub type Route {
  pub readonly post_count: PostCount,
  pub readonly steps: List<Step> = [],
  pub readonly gap: Int = 0,
  pub readonly is_north: Bool = false,
  pub readonly windings: List<Winding> = [],
}
  claim 0 <= @gap <= @post_count
  claim @gap == fathoms_east(@steps)
  claim fathoms_north(@steps) == if @is_north { 1 } else { 0 }
  claim @windings == windings_made(@steps)
  claim stays_in_field(@steps, @post_count)
  claim (@steps.size + fathoms_east(@steps) + fathoms_north(@steps)) % 2 == 0

pub spec fn fathoms_east(steps: [Step]) -> Int {
  steps.count(step => step == :east) - steps.count(step => step == :west)
}

pub spec fn fathoms_north(steps: [Step]) -> Int {
  steps.count(step => step == :north) - steps.count(step => step == :south)
}

// Passing north of a post is a winding: clockwise going east, and counterclockwise going west.
pub spec fn windings_made(steps: [Step]) -> [Winding] {
  last = steps.last() else return []
  before = steps[..steps.size - 1]
  passed = Post.all.get(min(fathoms_east(before), fathoms_east(steps)))
  if last is :east | :west and fathoms_north(before) > 0 and passed is some(post) {
    windings_made(before) + [Winding { post, is_clockwise: last == :east }]
  } else {
    windings_made(before)
  }
}

pub fn Route.new(post_count: PostCount) -> Route {
  claim result.steps.is_empty() and result.post_count == post_count

  Route { post_count }
}

// Each step takes one fathom of rope.
pub fn Route.length(self) -> Int { @steps.size }

pub fn Route.is_home(self) -> Bool { @gap == 0 and not @is_north }

pub fn Route.fathoms_from_home(self) -> Int {
  @gap + if @is_north { 1 } else { 0 }
}

pub fn Route.has_post(self, post: Post) -> Bool { Int(post) < @post_count }

fn Route.can_step(self, step: Step) -> Bool {
  match step {
    :north => not @is_north
    :south => @is_north
    :east => @gap < @post_count
    :west => @gap > 0
  }
}

fn Route.step(edit self, step: Step) {
  require @can_step(step)

  match step {
    :north => @is_north = true
    :south => @is_north = false
    :east => {
      if @is_north {
        @windings.push(Winding { post: Post.all[@gap], is_clockwise: true })
      }

      @gap += 1
    }
    :west => {
      @gap -= 1
      if @is_north {
        @windings.push(Winding { post: Post.all[@gap], is_clockwise: false })
      }
    }
  }

  @steps.push(step)
}

fn Route.walk_south_side_to(edit self, gap: Int) {
  require 0 <= gap <= @post_count
  claim @gap == gap and not @is_north
  claim @steps == walked_to(old @steps, gap)
  claim @windings == old @windings and @post_count == old @post_count
  claim @length() == old @length() + (gap - old @gap).abs() + if old @is_north { 1 } else { 0 }

  if @is_north { @step(:south) }
  spec before = @steps
  spec from = @gap
  while @gap != gap {
    invariant min(from, gap) <= @gap <= max(from, gap)
    invariant @steps == before + straight(from, @gap)

    @step(if @gap < gap { :east } else { :west })
  }
}

pub fn Route.wind(edit self, winding: Winding) {
  require @has_post(winding.post)
  claim @windings == old @windings + [winding]
  claim @steps == after_move(old @steps, :wind(winding))

  start = Int(winding.post) + if winding.is_clockwise { 0 } else { 1 }
  if not (@is_north and @gap == start) {
    @walk_south_side_to(start)
    @step(:north)
  }

  @step(if winding.is_clockwise { :east } else { :west })
}

pub fn Route.go_home(edit self) {
  claim @is_home() and @windings == old @windings
  claim @steps == walked_to(old @steps, 0)
  claim @length() == old @length() + old @fathoms_from_home()

  @walk_south_side_to(0)
}

pub fn Route.make(edit self, move: Move) {
  claim succeeds == match move {
    :step(step) => (old self).can_step(step)
    :wind(winding) => @has_post(winding.post)
  }

  claim succeeds == stays_in_field(after_move(old @steps, move), @post_count)
  claim if fails { self == old self }
  claim if succeeds { @steps == after_move(old @steps, move) }
  claim if succeeds and move is :wind(winding) { @windings == old @windings + [winding] }
  claim @post_count == old @post_count

  match move {
    :step(step) => {
      if not @can_step(step) { fail Refusal.off_the_field(step) }
      @step(step)
    }
    :wind(winding) => {
      proof winding_reaches_its_post(@steps, winding, @post_count)
      if not @has_post(winding.post) { fail Refusal.no_such_post(winding.post) }
      @wind(winding)
    }
  }
}

// Returns the shortest route from the ship and back that makes these windings and no others.
pub fn loop_through(post_count: PostCount, windings: [Winding]) -> Route {
  claim result.is_home() and result.windings == windings
  claim result.steps == walked_to(after_winding([], windings), 0)

  var route = Route.new(post_count)
  for at, winding in windings {
    invariant route.steps == after_winding([], windings[..at])

    route.wind(winding)
  }

  route.go_home()
  route
}
