// These tests run the real main on a simulated machine.
import server/scenarios { run_command }

fn with_game(scene: fn()) { scenarios.run(main, autostart: false, scene) }

test "the game ends at the end of its input, even without a last newline" with scenarios {
  with_game(() => {
    run = run_command("", input: "n\r\ne")
    expect run.exit_code == 0 and run.stderr == ""
    expect run.stdout.starts_with("ANCHOR IN THE WHEAT\n")
    expect run.stdout.ends_with("Drawn tight:  A\n\n")
  })
}

test "nothing is read after quit" with scenarios {
  with_game(() => {
    expect run_command("", input: "quit\nlook\n").stdout.ends_with("Fair winds.\n\n")
  })
}

test "the game takes no arguments" with scenarios {
  with_game(() => {
    expect run_command("x").exit_code == 2
    expect run_command("--help").stdout.contains("usage")
  })
}
