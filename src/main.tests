// These tests run the real main on a simulated machine.
import server/scenarios { CommandResult, check_all_or_nothing, check_concurrent, run_command }

fn with_tool(scene: fn()) { scenarios.run(main, autostart: false, scene) }

// Runs a command on the store in log/, expects it to succeed, and returns what it prints.
fn ok(arguments: Str, input: Str = "") -> Text {
  result = run_command("log {arguments}", input: input)
  expect (result.exit_code, result.stderr) == (0, "")
  result.stdout
}

fn failed(exit_code: Int, message: Str) -> CommandResult {
  CommandResult { exit_code, stderr: "divelog: {message}\n" }
}

test "init can be repeated, but can't change a store" with scenarios {
  with_tool(() => {
    expect ok("init --ticks-per-second 4") == "" and ok("init --ticks-per-second 4") == ""
    expect run_command("log init")
      == failed(1, "that store was already made, with --ticks-per-second 4 --tolerance 10000")
    expect run_command("other init --ticks-per-second 0").exit_code == 2
  })
}

test "of two different inits at once, one wins" with scenarios {
  with_tool(() => check_concurrent("log init", "log init --tolerance 50"))
}

// The stamp and depth of each stored reading, with spaces between readings.
fn stored_readings() -> Text {
  ok("readings").lines()[1..].map(line => line.split(',').list()[..3].join(",")).join(" ")
}

test "downloads may overlap and arrive in any order" with scenarios {
  with_tool(() => {
    _ = ok("init")
    expect ok("seal", "2,10,1\n2,20,2\n") == "sealed 2 readings, 0 already stored\n"
    expect ok("seal", "2,20,2\n") == "sealed 0 readings, 1 already stored\n"
    expect ok("seal", "1,0,0\n2,5,0.5\n2,10,1\n2,30,3\n") == "sealed 3 readings, 1 already stored\n"
    expect stored_readings() == "1,0,0.000 2,5,0.500 2,10,1.000 2,20,2.000 2,30,3.000"
  })
}

test "a download that disagrees with the store adds nothing" with scenarios {
  with_tool(() => {
    _ = ok("init")
    _ = ok("seal", "2,10,1\n2,20,2\n")
    (input, message) = each(
      ("1,0,0\n2,20,9\n", "the reading at 2:20 is already sealed with another depth"),
      ("1,0,0\n2,15,1\n", "the reading at 2:15 is new, but falls inside a sealed segment"),
      ("3,1,0\n3,0,0\n", "line 2: this reading doesn't come after the one before it"),
      ("3,1000000000000000,0\n", "the power-ons add up to more than 10^15 ticks"),
    )
    expect run_command("log seal", input: input) == failed(1, message)
    expect stored_readings() == "2,10,1.000 2,20,2.000"
  })
}

test "only init makes a store" with scenarios {
  with_tool(() => {
    expect run_command("log seal") == failed(3, "\"log\": no such file or folder")
    expect run_command(". readings")
      == failed(1, "there's no store in that folder. Make one with init")
  })
}

test "whatever fails, a download is sealed whole or not at all" with scenarios {
  with_tool(() => {
    _ = ok("init")
    _ = ok("seal", "2,10,1\n")
    check_all_or_nothing("log seal", input: "1,0,0\n2,10,1\n3,0,4\n", reads: ["log readings"])
  })
}

test "whatever fails, init can be run again" with scenarios {
  with_tool(() => check_all_or_nothing("log init"))
}
