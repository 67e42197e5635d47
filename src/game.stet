// The state of a game, and its answer to each command.
import ./attempt { Attempt, RopeError }
import ./commands { Command, read_command }
import ./route { MoveError }
import ./view
import ./voyage { stops }

pub type Game { stop: Int, attempt: Attempt, pub readonly is_over: Bool = false }
  claim 0 <= @stop < stops.size and @attempt.field == stops[@stop].field

pub fn Game.new() -> Game { Game { stop: 0, attempt: Attempt.new(stops[0].field) } }

pub fn Game.opening(self) -> Text {
  "{view.welcome}\n\n{view.help}\n\n{view.scene(@stop, @attempt)}"
}

fn Game.obey(edit self, command: Command) -> Text {
  claim if fails { self == old self }

  match command {
    :trace(moves) => @attempt.lay(moves)
    :pull(posts) => {
      if posts.first_where(post => not @attempt.route.has_post(post)) is some(missing) {
        fail MoveError.no_such_post(missing)
      }

      return view.pull(@attempt.route, posts)
    }
    :moor => return view.verdict(@attempt.field, @attempt.moor())
    :undo => @attempt.undo()
    :reset => @attempt.reset()
    :look => return view.scene(@stop, @attempt)
    :help => return view.help
    :quit => {
      @is_over = true
      return "Fair winds."
    }
  }

  view.progress(@attempt)
}

pub fn Game.respond(edit self, line: Str) -> Text {
  command = read_command(line) else return "That isn't a move or a command. Type help for a list."
  @obey(command) catch refusal {
    match refusal {
      MoveError(:off_the_field(step)) =>
        "That goes off the {step} edge of the field. No rope was laid."
      MoveError(:no_such_post(post)) => "This field has no post {post.letter}."
      RopeError(:runs_out) => "The rope is too short for that, so none was laid. Try undo or reset."
      RopeError(:nothing_to_undo) => "There's nothing to undo."
    }
  }
}
