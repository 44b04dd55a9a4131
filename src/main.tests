// These tests run the real main on a simulated machine.
import server/scenarios { CommandResult, check_all_or_nothing, check_concurrent, run_command }

fn with_tool(scene: fn()) { scenarios.run(main, autostart: false, scene) }

// Runs a command on the store in log/, expects it to succeed, and returns what it prints.
fn ok(arguments: Str, input: Str = "") -> Text {
  result = run_command("log {arguments}", input: input)
  expect (result.exit_code, result.stderr) == (0, "")
  result.stdout
}

fn failed(exit_code: Int, message: Str) -> CommandResult {
  CommandResult { exit_code, stderr: "divelog: {message}\n" }
}

test "init can be repeated, but can't change a store" with scenarios {
  with_tool(() => {
    expect ok("init --ticks-per-second 4") == "" and ok("init --ticks-per-second 4") == ""
    expect run_command("log init")
      == failed(1, "that store was already made, with --ticks-per-second 4 --tolerance 10000")
    expect run_command("other init --ticks-per-second 0").exit_code == 2
  })
}

test "of two different inits at once, one wins" with scenarios {
  with_tool(() => check_concurrent("log init", "log init --tolerance 50"))
}
