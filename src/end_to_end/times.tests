// The times that `dives`, `clock` and `readings` give, and searching by date.
import server/scenarios { run_command }
import ./helpers/commands { dives_found, failed, ok, surface_column, with_tool }
import ./helpers/old_stores
import ./helpers/stores { with_season, with_wrong_first_fix }

test "dives are marked as timed, bounded or unplaced" with scenarios {
  with_season(() => {
    expect ok("dives") == """
      DIVE     LENGTH  DEPTH  STATUS    START
      1:1000  0:06:42  7.5 m  timed     2027-01-01T22:16:45Z ±7s
      2:1000  0:06:40  7.5 m  bounded   between 2027-01-01T22:49:58Z and 2027-01-04T23:23:32Z
      3:1000  0:06:40  7.5 m  timed     2027-01-04T23:56:40Z ±12s
      4:1000  0:06:40  7.5 m  unplaced  not before 2027-01-05T00:29:28Z

      """
  })
}

test "a search finds each dive that its dates can't rule out" with scenarios {
  with_season(() => {
    expect dives_found("--on 2026-12-31") == ""
    expect dives_found("--on 2027-01-01") == "1:1000 2:1000"
    expect dives_found("--on 2027-01-03") == "2:1000"
    expect dives_found("--on 2027-01-04") == "2:1000 3:1000"
    expect dives_found("--on 2027-01-05") == "3:1000 4:1000"  // One runs past midnight.
    expect dives_found("--from 2027-01-02 --to 2027-01-04") == "2:1000 3:1000"
    expect dives_found("--to 2027-01-01") == "1:1000 2:1000"
    expect dives_found("--on 9999-12-31") == "4:1000"
    for number in 1..=3 { _ = ok("withdraw {number}") }
    expect dives_found("--on 1999-01-01") == "1:1000 2:1000 3:1000 4:1000"
  })
}

test "days can be the diver's own" with scenarios {
  with_season(() => {
    expect dives_found("--on 2027-01-01 --zone Australia/Hobart") == ""
    expect ok("dives --on 2027-01-02 --zone Australia/Hobart")
      .contains("2027-01-02T09:16:45+11:00 ±7s")
    options = each(
      "--zone Atlantis",
      "--on 2027-02-30",
      "--on 2027-01-01 --to 2027-01-02",
      "--from 2027-01-02 --to 2027-01-01",
    )
    for command in ["dives", "days"] {
      expect run_command("log {command} {options}").exit_code == 2
    }
  })
}

test "clock shows the mapping of each power-on" with scenarios {
  with_season(() => {
    _ = ok("fix 6:60 2027-01-06T00:01:00Z")
    expect ok("clock") == """
      1 tick a second, give or take 10000 ppm
      POWER-ON  TICKS  FIXES  DRIFT          STATUS   START
      1          2000      2  5000 ppm slow  timed    2027-01-01T22:00:00Z ±2s
      2          2000      0  unknown        bounded  between 2027-01-01T22:33:28Z and 2027-01-04T23:07:02Z
      3          2000      1  unknown        timed    2027-01-04T23:40:00Z ±2s
      4          2000      0  unknown        bounded  between 2027-01-05T00:12:58Z and 2027-01-05T23:27:03Z
      6             0      1  unknown        timed    2027-01-06T00:00:00Z ±3s

      """
  })
}

test "clock goes by the store's rate and tolerance, in the diver's zone" with scenarios {
  with_wrong_first_fix(() => {
    _ = ok("withdraw 1")
    expect ok("clock --zone Australia/Hobart") == """
      4 ticks a second, give or take 1000 ppm
      POWER-ON  TICKS  FIXES  DRIFT         STATUS    START
      1          4000      2  500 ppm slow  timed     2027-01-04T08:00:00+11:00 ±2s
      2          2000      0  unknown       bounded   between 2027-01-04T10:46:43+11:00 and 2027-01-05T08:51:43+11:00
      3           400      1  unknown       timed     2027-01-05T09:00:00+11:00 ±3s
      4           100      0  unknown       unplaced  not before 2027-01-05T09:01:38+11:00

      """
  })
}

test "a reading only has a time if its power-on has a fix" with scenarios {
  with_season(() => {
    expect ok("readings --dive 1:1200") == """
      power_on,tick,depth_m,status,time,earliest,latest
      1,1000,2.000,timed,2027-01-01T22:16:45.000Z,2027-01-01T22:16:38.000Z,2027-01-01T22:16:52.000Z
      1,1200,7.500,timed,2027-01-01T22:20:06.000Z,2027-01-01T22:20:00.000Z,2027-01-01T22:20:14.000Z
      1,1400,3.000,timed,2027-01-01T22:23:27.000Z,2027-01-01T22:23:22.000Z,2027-01-01T22:23:36.000Z

      """
    rows = ok("readings").lines().map(line => "{line}")
    expect rows[6] == "2,0,0.000,bounded,,2027-01-01T22:33:28.000Z,2027-01-04T23:07:02.000Z"
    expect rows[16] == "4,0,0.000,unplaced,,2027-01-05T00:12:58.000Z,"
    expect run_command("log readings --dive 1:0") == failed(1, "there's no dive at 1:0")
  })
}

test "the largest ticks and tolerance give times beyond the calendar, and no crash" with scenarios {
  with_tool(() => {
    old_stores.write_largest_ticks()
    _ = ok(
      "fix {each("1:0", "1:1000000000000000", "4294967295:1000000000000000")} 2027-01-01T00:00:00Z"
    )
    expect dives_found("--zone Pacific/Kiritimati") == "1:0 1:1000000000000000 4294967295:0"
    expect surface_column() == "- at most 277777777777:46:40 unknown"
    expect ok("clock").lines().size == 4
    expect ok("days --zone Pacific/Kiritimati").ends_with("\ntotal: 3 dives, 0:00:00\n")
    readings = ok("readings")
    expect readings.contains("before-0000") or readings.contains("after-9999")
  })
}
