// Every reason that a line can be refused. Whichever module finds one fails with it, and
// `view.refusal` puts it into words.
import ./route { Step }
import ./windings { Post }

pub type Refusal =
  // The line can't be read as a command.
  | not_understood
  | malformed_rope
  | more_rope_than_carried
  | malformed_terms
  | unclear_comma
  | wrong_post_count
  // It names a place that isn't there.
  | off_the_field(Step)
  | no_such_post(Post)
  | no_such_field(highest: Int)
  // The rope doesn't allow it.
  | rope_runs_out
  | nothing_to_undo
  | too_short_to_undo(needed: Int)
  | too_short_for_answer(needed: Int)
  | too_short_for_route(needed: Int)
  // No field can have these terms.
  | post_beyond_count(Post)
  | every_post_pulled
  | clash(free_group: List<Post>, stay_group: List<Post>)
