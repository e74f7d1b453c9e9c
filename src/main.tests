// These tests run the real main on a simulated machine.
import server/scenarios { becomes_true, run_command, start_command }

fn with_huddle(scene: fn()) { scenarios.run(main, autostart: false, scene) }

test "the same seed gives the same storm, and another seed another" with scenarios {
  with_huddle(() => {
    input = "I miss my sister's kitchen\n".repeat(10)
    first = run_command("--seed 1", input: input)
    expect first.exit_code == 0 and first.stderr == "" and first.stdout.ends_with("\n")
    expect run_command("--seed 1", input: input) == first
    expect run_command("--seed 2", input: input) != first
  })
}

test "in a terminal, he answers each line as it comes, within the width" with scenarios {
  with_huddle(() => {
    game = start_command("--seed 1", has_terminal: true)
    expect becomes_true(1s, () => game.terminal_output().contains("The warm middle"))
    game.type_text("I miss my sister\n")
    expect becomes_true(1s, () => game.terminal_output().contains("Your sister..."))
    expect game.terminal_output().lines().all(line => line.char_count() < 80)
    game.close_input()
    expect game.wait_for_exit(1s) == 0
  })
}

test "a seed has to be a number" with scenarios {
  with_huddle(() => { expect run_command("--seed warm").exit_code == 2 })
}
