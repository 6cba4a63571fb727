// These tests run the real main on a simulated machine.
import server/scenarios { becomes_true, run_command, start_command }

fn with_tool(scene: fn()) { scenarios.run(main, autostart: false, scene) }

test "it answers each line as it arrives, and stops at quit" with scenarios {
  with_tool(() => {
    process = start_command("--seed 7")
    expect becomes_true(1s, () => process.stdout().contains("This is season 7."))
    process.type_text("fly\n")
    expect becomes_true(1s, () => process.stdout().contains("== Flight 1 of 12"))
    process.type_text("quit\n")
    expect process.wait_for_exit(1s) == 0
  })
}

test "a seed repeats its season, and another seed doesn't" with scenarios {
  with_tool(() => {
    input = "fly\nfly\n"
    first = run_command("--seed 7", input: input)
    expect (first.exit_code, first.stderr) == (0, "")
    expect run_command("--seed 7", input: input) == first
    other = run_command("--seed 8", input: input)
    expect other.stdout.replace("season 8", "season 7") != first.stdout
  })
}

test "every line goes to the game as it was typed, and its whole answer is printed" with scenarios {
  lines = [
    "fly", "1 skill", "2 effort", "", "fly", "1.3 weather", "2 luck", "1.1 luck", "fly", "log",
  ]
  var game = Game.new(7)
  var expected = game.opening().lines
  for line in lines { expected += game.respond(line).lines }
  with_tool(() => {
    expect run_command("--seed 7", input: lines.join("\n")).stdout == expected.join("\n") + "\n"
  })
}

test "the largest seed is played as it's given" with scenarios {
  with_tool(() => {
    expect run_command("--seed 4294967295").stdout.contains("This is season 4294967295.")
  })
}

test "a bad seed is refused" with scenarios {
  with_tool(() => { expect run_command("--seed soon").exit_code == 2 })
}
