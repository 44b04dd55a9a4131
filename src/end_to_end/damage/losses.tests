// Loses each file of a store in turn, after each kind of change. It finds the files by looking, and
// knows nothing of what they're for.
import server/scenarios { CommandResult, main_host, run_command }
import ../helpers/changes { Change }
import ../helpers/commands { damaged, ok, with_tool }
import ../helpers/files
import ../helpers/stores { Origin, with_store_from }

fn answers() -> List<CommandResult> {
  ["verify", "readings", "dives", "days", "fixes", "clock"].map(query => run_command("log {query}"))
}

fn expect_every_loss_told_or_harmless() {
  (saved, before) = (files.all(), answers())
  expect saved.has("logger") and before.all(answer => answer.exit_code == 0)
  for name, contents in saved {
    files.remove(name)
    after = answers()
    if after != before {
      told = damaged(name, "is missing")
      expect after.all(answer => answer == told)
      for change in Change.all { expect run_command(change.prepare()) == told }
    }

    files.write(name, contents)
    expect files.all() == saved
  }

  expect answers() == before
}

test "whichever file is lost, init tells of it or goes by the tolerance in force" with scenarios {
  with_store_from(each(Origin.all), () => {
    _ = ok("tolerance 50")
    for name, contents in files.all() {
      files.remove(name)
      result = run_command("log init --tolerance 50")
      expect result == CommandResult {} or result == damaged(name, "is missing")

      files.write(name, contents)
    }
  })
}

test "after init, a lost file is reported or changes no answer" with scenarios {
  with_tool(() => {
    _ = ok("init --ticks-per-second 4")
    expect_every_loss_told_or_harmless()
  })
}

test "after any changes, a lost file is reported or changes no answer" (
  origin: Origin,
  first: Change,
  second: Change?,
) with scenarios {
  set_time_limit(120s)
  with_store_from(origin, () => {
    expect run_command(first.prepare()).exit_code == 0
    if second is some(change) { expect run_command(change.prepare()).exit_code == 0 }
    expect_every_loss_told_or_harmless()
  })
}

test "a change that was cut short isn't damage, and is protected once it's repeated"
    with scenarios {
  set_time_limit(120s)
  change = each(Change.seal, Change.tolerance)
  with_store_from(each(Origin.all), () => {
    // The disk fails at each of the change's steps in turn, and in the last case after them all.
    (steps, command) = (each(0..=24), change.prepare())
    main_host().edit_disk(disk => { disk.failing_changes = [steps] })
    exit_code = run_command(command).exit_code
    main_host().edit_disk(disk => { disk.failing_changes = [] })
    if steps == 0 { expect exit_code == 3 }
    if steps == 24 { expect exit_code == 0 }

    _ = ok("verify")
    expect run_command(command).exit_code == 0
    expect_every_loss_told_or_harmless()
  })
}

test "after a harmless loss, the next change protects the store and the copy does no harm" (
  origin: Origin,
  next: Change,
) with scenarios {
  set_time_limit(120s)
  with_store_from(origin, () => {
    _ = ok("seal", "5,0,1\n")
    for name, contents in files.all() {
      files.remove(name)
      if run_command(next.prepare()).exit_code == 0 {
        expect_every_loss_told_or_harmless()
        expect files.all().get(name) is none or files.all().get(name) == contents
      }

      files.write(name, contents)
      _ = ok("verify")
    }
  })
}
