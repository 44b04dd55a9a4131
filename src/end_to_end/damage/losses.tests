// A lost file is reported, or else changes no answer.
import server/scenarios { CommandResult, main_host, run_command }
import ../helpers/changes { Change }
import ../helpers/commands { damaged, ok, with_tool }
import ../helpers/files
import ../helpers/stores { Origin, with_season, with_store, with_store_from }

fn answers() -> List<CommandResult> {
  ["verify", "readings", "dives", "days", "fixes", "clock"].map(query => run_command("log {query}"))
}

// Loses each file in turn. It finds them by looking, and knows nothing of what they're for.
fn expect_every_loss_told_or_harmless() {
  (saved, before) = (files.all(), answers())
  expect saved.has("logger") and before.all(answer => answer.exit_code == 0)
  for name, contents in saved {
    files.remove(name)
    after = answers()
    if after != before {
      told = damaged(name, "is missing")
      expect after.all(answer => answer == told)
      for change in Change.all { expect run_command(change.prepare()) == told }
    }

    files.write(name, contents)
    expect files.all() == saved
  }

  expect answers() == before
}

test "whichever file is lost, init tells of it or goes by the tolerance in force" with scenarios {
  with_store_from(each(Origin.all), () => {
    _ = ok("tolerance 50")
    for name, contents in files.all() {
      files.remove(name)
      result = run_command("log init --tolerance 50")
      expect result == CommandResult {} or result == damaged(name, "is missing")

      files.write(name, contents)
    }
  })
}

test "after init, a lost file is reported or changes no answer" with scenarios {
  with_tool(() => {
    _ = ok("init --ticks-per-second 4")
    expect_every_loss_told_or_harmless()
  })
}

test "after any changes, a lost file is reported or changes no answer" (
  origin: Origin,
  first: Change,
  second: Change?,
) with scenarios {
  set_time_limit(120s)
  with_store_from(origin, () => {
    expect run_command(first.prepare()).exit_code == 0
    if second is some(change) { expect run_command(change.prepare()).exit_code == 0 }
    expect_every_loss_told_or_harmless()
  })
}

test "a change that was cut short isn't damage, and is protected once it's repeated"
    with scenarios {
  set_time_limit(120s)
  change = each(Change.seal, Change.tolerance)
  with_store_from(each(Origin.all), () => {
    // The disk fails at each of the change's steps in turn, and in the last case after them all.
    (steps, command) = (each(0..=24), change.prepare())
    main_host().edit_disk(disk => { disk.failing_changes = [steps] })
    exit_code = run_command(command).exit_code
    main_host().edit_disk(disk => { disk.failing_changes = [] })
    if steps == 0 { expect exit_code == 3 }
    if steps == 24 { expect exit_code == 0 }

    _ = ok("verify")
    expect run_command(command).exit_code == 0
    expect_every_loss_told_or_harmless()
  })
}

test "after a harmless loss, the next change protects the store and the copy does no harm" (
  origin: Origin,
  next: Change,
) with scenarios {
  set_time_limit(120s)
  with_store_from(origin, () => {
    _ = ok("seal", "5,0,1\n")
    for name, contents in files.all() {
      files.remove(name)
      if run_command(next.prepare()).exit_code == 0 {
        expect_every_loss_told_or_harmless()
        expect files.all().get(name) is none or files.all().get(name) == contents
      }

      files.write(name, contents)
      _ = ok("verify")
    }
  })
}

test "a lost file is reported" with scenarios {
  with_season(() => {
    name = each("logger", "segments/00000003", "fixes/00000002")
    files.remove(name)
    expect run_command("log dives") == damaged(name, "is missing")
  })
}

test "a lost newest file is reported, and its copy mends the store" with scenarios {
  with_store(() => {
    _ = ok("seal", "3,0,0\n3,50,5\n")
    _ = ok("withdraw 1")
    dives = ok("dives")
    name = each("segments/00000002", "fixes/00000002")
    backup = files.read(name)
    files.remove(name)
    for command in ["verify", "dives", "seal", "tolerance 50"] {
      expect run_command("log {command}", input: "4,0,7\n") == damaged(name, "is missing")
    }

    files.write(name, backup)
    expect ok("verify") == "8 readings and 1 fix are intact\n" and ok("dives") == dives
  })
}

test "a store that has lost its rate isn't taken for an empty folder" with scenarios {
  with_tool(() => {
    _ = ok("init")
    _ = ok(each("seal", "fix 1:0 2027-01-05T10:00:00Z"), "1,0,0\n")
    files.remove("logger")
    expect run_command("log {each("init --ticks-per-second 4", "fixes")}")
      == damaged("logger", "is missing")
  })
}

test "init doesn't remake a store that has lost its first segment too" with scenarios {
  with_tool(() => {
    _ = ok("init --ticks-per-second 4")
    for tick in [0, 400] { _ = ok("seal", "1,{tick},1\n") }
    for name in ["logger", "segments/00000001"] { files.remove(name) }
    expect run_command("log init") == damaged("logger", "is missing")
  })
}

test "whichever files are lost with the rate, any that's left shows the damage" with scenarios {
  names = ["segments/00000001", "segments/00000002", "fixes/00000001", "fixes/00000002"]
  lost = names.filter(_ => each(false, true))
  with_store(() => {
    _ = ok("seal", "3,0,0\n")
    _ = ok("withdraw 1")
    files.remove("logger")
    for name in lost { files.remove(name) }

    // The receipts show the damage too, so they go unless they're all that's left.
    if lost.size < names.size {
      for number in 1..=5 { files.remove("receipts/0000000{number}") }
    }

    for command in ["verify", "init"] {
      expect run_command("log {command}") == damaged("logger", "is missing")
    }
  })
}
