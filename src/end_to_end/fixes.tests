// Adding, withdrawing and restoring fixes, and which are set aside.
import server/scenarios { CommandResult, run_command }
import ./helpers/commands { dives_found, failed, ok, set_aside_warning, with_tool }
import ./helpers/stores { kept_out_by_first_fix, with_store, with_wrong_first_fix }

const first_fix = "fix 1 (1:0 at 2027-01-05T10:00:00Z)"

test "a fix that's set aside is kept, and comes back when the other is withdrawn" with scenarios {
  with_store(() => {
    backward = "set aside: time would run backward between it and {first_fix}"
    expect ok("fix 2:0 2027-01-05T20:00:00+11:00") == "fix 2: {backward}\n"
    expect ok("fixes") == """
      FIX  STAMP  TIME                  STATUS
      1    1:0    2027-01-05T10:00:00Z  in use
      2    2:0    2027-01-05T09:00:00Z  {backward}

      """
    expect ok("withdraw 1") == "fix 1: withdrawn\nfix 2: in use\n"
    expect ok("fix 1:0 2027-01-05T10:00:00Z") == "fix 1: withdrawn\n"
    expect ok("restore 1") == "fix 1: in use\nfix 2: {backward}\n"
    expect run_command("log withdraw 3") == failed(1, "there's no fix 3")
  })
}

test "withdrawing one fix can bring back several, and restoring it sets them aside again"
    with scenarios {
  with_wrong_first_fix(() => {
    expect ok("withdraw 1") == "fix 1: withdrawn\nfix 2: in use\nfix 3: in use\nfix 4: in use\n"
    expect ok("fixes") == """
      FIX  STAMP    TIME                  STATUS
      1    3:0      2027-01-02T22:00:00Z  withdrawn
      2    1:0      2027-01-03T21:00:00Z  in use
      3    1:40000  2027-01-03T23:46:45Z  in use
      4    3:400    2027-01-04T22:01:40Z  in use

      """
    expect ok("restore 1") == "fix 1: in use\n{kept_out_by_first_fix}"
    expect ok("verify") == "10 readings and 4 fixes are intact\n"
  })
}

test "new readings or a new tolerance can change which fixes are used" with scenarios {
  with_store(() => {
    fixes = "1,0,2027-01-05T10:00:00Z\n1,0,2027-01-05T10:00:01Z\n1,100,2027-01-05T10:01:50Z\n"
    expect ok("add-fixes", "{fixes}3,0,2027-01-05T10:05:00Z") == """
      added 3 fixes, 1 already stored
      fix 2: set aside: {first_fix} gives that tick another time
      fix 3: set aside: too much time for the 100 ticks between it and {first_fix}

      """
    expect ok("seal", "2,300,0\n") == """
      sealed 1 reading, 0 already stored
      fix 4: set aside: too little time for the 400 ticks between it and {first_fix}

      """
    expect ok("tolerance 100000") == "the tolerance is 100000 parts per million\nfix 3: in use\n"
  })
}

test "a receiver that repeats one time for every tick doesn't stop the clock" with scenarios {
  with_store(() => {
    _ = ok("add-fixes", List.filled_by(60, i => "1,{i + 1},2027-01-05T10:00:00Z\n").join(""))
    expect ok("fixes")
      .lines()[4]
      .ends_with("set aside: too little time for the 3 ticks between it and {first_fix}")
    expect ok("fix 1:100 2027-01-05T10:01:40Z") == "fix 62: in use\n"
    found = run_command("log dives")
    expect found.exit_code == 0
    expect found.stdout.lines()[1] == "1:50  0:00:00    4 m  timed     2027-01-05T10:00:49Z ±2s"
    expect found.stderr == set_aside_warning(58)
  })
}

test "frequent fixes don't hide a clock that's outside its tolerance" with scenarios {
  with_store(() => {
    // The clock is 500 ppm slow, which is 1.8 seconds an hour.
    _ = ok("tolerance 100")
    expect ok("fix 1:3600 2027-01-05T11:00:01.8Z") == "fix 2: in use\n"
    expect ok("fix 1:7200 2027-01-05T12:00:03.6Z")
      == "fix 3: set aside: too much time for the 7,200 ticks between it and {first_fix}\n"
  })
}

test "a wrong fix that arrives first outweighs any number of right ones" with scenarios {
  with_tool(() => {
    _ = ok("init")
    _ = ok("seal", "1,0,0\n1,10,12\n1,3600,0\n")
    fixes = "1,0,2026-01-04T08:00:00Z\n1,1000,2027-01-04T08:16:40Z\n1,2000,2027-01-04T08:33:20Z\n"
    expect ok("add-fixes", fixes) == """
      added 3 fixes, 0 already stored
      fix 2: set aside: too much time for the 1,000 ticks between it and fix 1 (1:0 at 2026-01-04T08:00:00Z)
      fix 3: set aside: too much time for the 2,000 ticks between it and fix 1 (1:0 at 2026-01-04T08:00:00Z)

      """
    expect ok("dives --surface", stderr: set_aside_warning(2))
      .ends_with(" timed   2026-01-04T08:00:10Z ±3s\n")

    // They're still set aside, so they aren't told of again.
    expect ok("tolerance 50") == "the tolerance is 50 parts per million\n"
  })
}

test "a search that finds nothing still says that a fix is set aside" with scenarios {
  with_tool(() => {
    _ = ok("init")
    (readings, fixes) = each(
      // The first fix is a year early.
      ("1,600,4\n", "1,0,2026-01-04T08:00:00Z\n1,1000,2027-01-04T08:16:40Z\n"),
      // Both fixes are right, but a wild tick lies between them.
      ("1,20000000,0\n2,300,3\n", "1,0,2027-01-03T08:00:00Z\n2,0,2027-01-04T08:00:00Z\n"),
    )
    _ = ok("seal", readings)
    _ = ok("add-fixes", fixes)
    stderr = set_aside_warning(1)
    expect run_command("log dives --on 2027-01-04")
      == CommandResult { stdout: "DIVE  LENGTH  DEPTH  STATUS  START\n", stderr }
    expect run_command("log days --on 2027-01-04") == CommandResult {
      stdout: "DAY  DIVES  TIME  DEPTH  IN  OUT\ntotal: 0 dives, 0:00:00\n",
      stderr,
    }

    _ = ok("withdraw 1")
    expect dives_found("--on 2027-01-04") != ""
  })
}

test "the times at the ends of the calendar are accepted, and none beyond" with scenarios {
  with_store(() => {
    expect ok("fix 0:0 0000-01-01T00:00:00Z") == "fix 2: in use\n"
    expect ok("fix 3:0 9999-12-31T23:59:59.999Z") == "fix 3: in use\n"
    expect run_command("log fix 4:0 9999-12-31T23:59:59-01:00").exit_code == 2
  })
}

test "fixes that are on the header's line aren't dropped in silence" with scenarios {
  with_tool(() => {
    _ = ok("init")
    expect run_command("log add-fixes", input: "power_on,tick,time\r1,0,2027-01-05T10:00:00Z\r")
      == failed(1, "line 1: expected power_on,tick,time")
  })
}
