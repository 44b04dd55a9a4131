// Making a store, and repeating `init` on one.
import server/scenarios { run_command }
import ./helpers/commands { failed, ok, with_tool }
import ./helpers/stores { with_store }

test "init can be repeated, but can't change a store" with scenarios {
  with_tool(() => {
    expect ok("init --ticks-per-second 4") == "" and ok("init --ticks-per-second 4") == ""
    expect run_command("log init")
      == failed(1, "that store was already made, with --ticks-per-second 4 --tolerance 10000")
    expect run_command("other init --ticks-per-second 0").exit_code == 2
  })
}

test "a repeated init goes by the tolerance that's now in force" with scenarios {
  with_store(() => {
    _ = ok("tolerance 50")
    expect ok("init --tolerance 50") == ""
    expect run_command("log init")
      == failed(1, "that store was already made, with --ticks-per-second 1 --tolerance 50")
  })
}

test "only init makes a store" with scenarios {
  with_tool(() => {
    expect run_command("log seal") == failed(3, "\"log\": no such file or folder")
    expect run_command(". readings")
      == failed(1, "there's no store in that folder. Make one with init")
  })
}
