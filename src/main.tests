// These tests run the real main on a simulated machine.
import server/scenarios { run_command }

fn with_game(scene: fn()) { scenarios.run(main, autostart: false, scene) }

test "the game ends at the end of its input, even without a last newline" with scenarios {
  with_game(() => {
    run = run_command("", input: "n\r\ne")
    expect run.exit_code == 0 and run.stderr == ""
    expect run.stdout.starts_with("ANCHOR IN THE WHEAT\n")
    expect run.stdout.ends_with("Drawn tight:  A\n\n")
  })
}

test "each line gets the game's reply, in one game that goes on" with scenarios {
  lines = ["A", "", "xyzzy", "e e", "pull A", "moor", "next", "undo", "fields"]
  var game = Game.new()
  var expected = "{game.opening()}\n\n"
  for line in lines { expected.add("{game.respond(line)}\n\n") }

  with_game(() => {
    expect run_command("", input: lines.join("\n")).stdout == expected
  })
}

test "nothing is read after quit" with scenarios {
  with_game(() => {
    run = run_command("", input: "quit\nlook\n")
    expect run.exit_code == 0 and run.stdout.ends_with("Fair winds.\n\n")
  })
}

test "the game takes no arguments" with scenarios {
  with_game(() => {
    run = run_command("x")
    expect run.exit_code == 2 and run.stdout == "" and run.stderr.contains("operands")
    expect run_command("--help").stdout.contains("usage")
  })
}

// Each file is a session after the opening, with "> " before what the player types. An empty line
// is typed as "> ", so that space has to stay.
const sessions = embed "sessions/"

test "sessions go as they're written" with scenarios {
  (_, bytes) = sessions[each(0..sessions.size)]
  lines = (bytes.utf8() else panic("a session is text")).lines()
  typed = lines.filter_map(line => line.strip_prefix("> "))
  replies = lines.filter(line => not line.starts_with("> "))
  with_game(() => {
    run = run_command("", input: typed.join("\n"))
    expect run.exit_code == 0
    expect run.stdout == "{Game.new().opening()}\n\n{replies.join("\n")}\n\n"
  })
}
