// Runs the real main on a simulated machine. A test's store is in log/, unless it names another.
import server/scenarios { CommandResult, run_command }
import /src/main

pub fn with_tool(scene: fn()) { scenarios.run(main.main, autostart: false, scene) }

// Runs a command that has to succeed and write just `stderr` there, and returns what it prints.
pub fn ok(arguments: Str, input: Str = "", store: Str = "log", stderr: Str = "") -> Text {
  result = run_command("{store} {arguments}", input: input)
  expect (result.exit_code, result.stderr) == (0, stderr)
  result.stdout
}

pub fn failed(exit_code: Int, message: Str) -> CommandResult {
  CommandResult { exit_code, stderr: "divelog: {message}\n" }
}

// What a command gives when damage stops it.
pub fn damaged(name: Str, problem: Str) -> CommandResult {
  failed(3, "the store is damaged: {name} {problem}")
}

pub fn set_aside_warning(count: Int) -> Text {
  subject: Text = if count == 1 { "1 fix is" } else { "{count} fixes are" }
  "divelog: {subject} set aside, so the times may be wrong. `fixes` tells why\n"
}

// The stamp of each dive that a search lists, with spaces between them.
pub fn dives_found(options: Str) -> Text {
  ok("dives {options}").lines()[1..].map(line => line.cut(' ').0).join(" ")
}

// The SURFACE of each dive, with spaces between them.
pub fn surface_column(options: Str = "") -> Text {
  ok("dives --surface {options}")
    .lines()[1..]
    .map(line => line.cut_text(" m ").1?.trim().cut_text("  ").0 else panic("it has a depth"))
    .join(" ")
}
