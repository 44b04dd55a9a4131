// Loses each file of a store in turn, after each kind of change. It finds the files by looking, and
// knows nothing of what they're for.
import server/scenarios { CommandResult, main_host, run_command }
import ../helpers/commands { damaged, ok, with_tool }
import ../helpers/files
import ../helpers/old_stores

table Change | arguments: Str                 | input: Str {
  seal       | "seal"                         | "3,0,0\n3,10,5\n"
  seal_again | "seal"                         | "1,10,4\n"
  fill_hole  | "seal"                         | "1,20,18\n"
  fix        | "fix 2:0 2027-01-06T10:00:00Z" | ""
  add_fixes  | "add-fixes"                    | "1,70,2027-01-05T10:01:10Z\n"
  withdraw   | "withdraw 1"                   | ""
  restore    | "restore 1"                    | ""
  tolerance  | "tolerance 50"                 | ""
}

fn Change.run(self) -> CommandResult { run_command("log {@arguments}", input: @input) }

type Origin = this_version | first_version

// Either store has the reading at 1:10, and fix 1.
fn with_store(origin: Origin, scene: fn()) {
  with_tool(() => {
    match origin {
      :first_version => old_stores.write_two_downloads()
      :this_version => {
        _ = ok("init")
        _ = ok("seal", "1,0,0\n1,10,4\n1,60,4\n1,70,0\n")
        _ = ok("fix 1:0 2027-01-05T10:00:00Z")
      }
    }

    scene()
  })
}

fn answers() -> List<CommandResult> {
  ["verify", "readings", "dives", "days", "fixes", "clock"].map(query => run_command("log {query}"))
}

fn expect_every_loss_told_or_harmless() {
  (saved, before) = (files.all(), answers())
  expect saved.has("logger") and before.all(answer => answer.exit_code == 0)
  for name, contents in saved {
    files.remove(name)
    after = answers()
    if after != before {
      told = damaged(name, "is missing")
      expect after.all(answer => answer == told)
      for change in Change.all { expect change.run() == told }
    }

    files.write(name, contents)
    expect files.all() == saved
  }

  expect answers() == before
}

test "whichever file is lost, init tells of it or goes by the tolerance in force" with scenarios {
  with_store(each(Origin.all), () => {
    _ = ok("tolerance 50")
    for name, contents in files.all() {
      files.remove(name)
      result = run_command("log init --tolerance 50")
      expect result == CommandResult {} or result == damaged(name, "is missing")

      files.write(name, contents)
    }
  })
}

test "after init, a lost file is reported or changes no answer" with scenarios {
  with_tool(() => {
    _ = ok("init --ticks-per-second 4")
    expect_every_loss_told_or_harmless()
  })
}

test "after any changes, a lost file is reported or changes no answer" (
  origin: Origin,
  first: Change,
  second: Change?,
) with scenarios {
  set_time_limit(120s)
  with_store(origin, () => {
    expect first.run().exit_code == 0
    if second is some(change) { expect change.run().exit_code == 0 }
    expect_every_loss_told_or_harmless()
  })
}

test "a change that was cut short isn't damage, and is protected once it's repeated"
    with scenarios {
  set_time_limit(120s)
  change = each(Change.seal, Change.tolerance)
  with_store(each(Origin.all), () => {
    // The disk fails at each of the change's steps in turn, and in the last case after them all.
    steps = each(0..=24)
    main_host().edit_disk(disk => { disk.failing_changes = [steps] })
    exit_code = change.run().exit_code
    main_host().edit_disk(disk => { disk.failing_changes = [] })
    if steps == 0 { expect exit_code == 3 }
    if steps == 24 { expect exit_code == 0 }

    _ = ok("verify")
    expect change.run().exit_code == 0
    expect_every_loss_told_or_harmless()
  })
}

test "after a harmless loss, the next change protects the store and the copy does no harm" (
  origin: Origin,
  next: Change,
) with scenarios {
  set_time_limit(120s)
  with_store(origin, () => {
    _ = ok("seal", "4,0,1\n")
    for name, contents in files.all() {
      files.remove(name)
      if next.run().exit_code == 0 {
        expect_every_loss_told_or_harmless()
        expect files.all().get(name) is none or files.all().get(name) == contents
      }

      files.write(name, contents)
      _ = ok("verify")
    }
  })
}
