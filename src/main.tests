// These tests run the real main on a simulated machine.
import server/scenarios { CommandResult, run_command }
import ./end_to_end/helpers/commands {
  damaged, dives_found, failed, ok, set_aside_warning, surface_column, with_tool,
}
import ./end_to_end/helpers/files
import ./end_to_end/helpers/old_stores
import ./end_to_end/helpers/stores { seal_week, with_season, with_store, with_two_days, with_week }

test "dives are marked as timed, bounded or unplaced" with scenarios {
  with_season(() => {
    expect ok("dives") == """
      DIVE     LENGTH  DEPTH  STATUS    START
      1:1000  0:06:42  7.5 m  timed     2027-01-01T22:16:45Z ±7s
      2:1000  0:06:40  7.5 m  bounded   between 2027-01-01T22:49:58Z and 2027-01-04T23:23:32Z
      3:1000  0:06:40  7.5 m  timed     2027-01-04T23:56:40Z ±12s
      4:1000  0:06:40  7.5 m  unplaced  not before 2027-01-05T00:29:28Z

      """
  })
}

test "a search finds each dive that its dates can't rule out" with scenarios {
  with_season(() => {
    expect dives_found("--on 2026-12-31") == ""
    expect dives_found("--on 2027-01-01") == "1:1000 2:1000"
    expect dives_found("--on 2027-01-03") == "2:1000"
    expect dives_found("--on 2027-01-04") == "2:1000 3:1000"
    expect dives_found("--on 2027-01-05") == "3:1000 4:1000"  // One runs past midnight.
    expect dives_found("--from 2027-01-02 --to 2027-01-04") == "2:1000 3:1000"
    expect dives_found("--to 2027-01-01") == "1:1000 2:1000"
    expect dives_found("--on 9999-12-31") == "4:1000"
    for number in 1..=3 { _ = ok("withdraw {number}") }
    expect dives_found("--on 1999-01-01") == "1:1000 2:1000 3:1000 4:1000"
  })
}

test "days can be the diver's own" with scenarios {
  with_season(() => {
    expect dives_found("--on 2027-01-01 --zone Australia/Hobart") == ""
    expect ok("dives --on 2027-01-02 --zone Australia/Hobart")
      .contains("2027-01-02T09:16:45+11:00 ±7s")
    options = each(
      "--zone Atlantis",
      "--on 2027-02-30",
      "--on 2027-01-01 --to 2027-01-02",
      "--from 2027-01-02 --to 2027-01-01",
    )
    for command in ["dives", "days"] {
      expect run_command("log {command} {options}").exit_code == 2
    }
  })
}

test "clock shows the mapping of each power-on" with scenarios {
  with_season(() => {
    _ = ok("fix 6:60 2027-01-06T00:01:00Z")
    expect ok("clock") == """
      1 tick a second, give or take 10000 ppm
      POWER-ON  TICKS  FIXES  DRIFT          STATUS   START
      1          2000      2  5000 ppm slow  timed    2027-01-01T22:00:00Z ±2s
      2          2000      0  unknown        bounded  between 2027-01-01T22:33:28Z and 2027-01-04T23:07:02Z
      3          2000      1  unknown        timed    2027-01-04T23:40:00Z ±2s
      4          2000      0  unknown        bounded  between 2027-01-05T00:12:58Z and 2027-01-05T23:27:03Z
      6             0      1  unknown        timed    2027-01-06T00:00:00Z ±3s

      """
  })
}

test "a reading only has a time if its power-on has a fix" with scenarios {
  with_season(() => {
    expect ok("readings --dive 1:1200") == """
      power_on,tick,depth_m,status,time,earliest,latest
      1,1000,2.000,timed,2027-01-01T22:16:45.000Z,2027-01-01T22:16:38.000Z,2027-01-01T22:16:52.000Z
      1,1200,7.500,timed,2027-01-01T22:20:06.000Z,2027-01-01T22:20:00.000Z,2027-01-01T22:20:14.000Z
      1,1400,3.000,timed,2027-01-01T22:23:27.000Z,2027-01-01T22:23:22.000Z,2027-01-01T22:23:36.000Z

      """
    rows = ok("readings").lines().map(line => "{line}")
    expect rows[6] == "2,0,0.000,bounded,,2027-01-01T22:33:28.000Z,2027-01-04T23:07:02.000Z"
    expect rows[16] == "4,0,0.000,unplaced,,2027-01-05T00:12:58.000Z,"
    expect run_command("log readings --dive 1:0") == failed(1, "there's no dive at 1:0")
  })
}

test "the largest ticks and tolerance give times beyond the calendar, and no crash" with scenarios {
  with_tool(() => {
    old_stores.write_largest_ticks()
    _ = ok(
      "fix {each("1:0", "1:1000000000000000", "4294967295:1000000000000000")} 2027-01-01T00:00:00Z"
    )
    expect dives_found("--zone Pacific/Kiritimati") == "1:0 1:1000000000000000 4294967295:0"
    expect surface_column() == "- at most 277777777777:46:40 unknown"
    expect ok("clock").lines().size == 4
    expect ok("days --zone Pacific/Kiritimati").ends_with("\ntotal: 3 dives, 0:00:00\n")
    readings = ok("readings")
    expect readings.contains("before-0000") or readings.contains("after-9999")
  })
}

test "a search can drop swell, and join the parts of a dive" with scenarios {
  with_week(() => {
    expect ok("dives --on 2027-01-04 --zone Australia/Hobart --min-depth 1.5 --join 300") == """
      DIVE      LENGTH   DEPTH  STATUS    START
      1:100    0:01:00   3.5 m  unplaced  not after 2027-01-04T07:58:43+11:00
      2:600    0:13:20     9 m  timed     2027-01-04T08:10:20+11:00 ±8s
      2:1701   0:01:00   1.5 m  timed     2027-01-04T08:28:41+11:00 ±20s
      2:56700  0:20:00  4.25 m  timed     2027-01-04T23:45:20+11:00 ±569s

      """
    expect ok("dives --min-depth 0 --join 0") == ok("dives")
    expect dives_found("--min-depth 11000 --join 86400") == ""
  })
}

test "dives are joined before the dates choose among them" with scenarios {
  with_week(() => {
    expect dives_found("--on 2027-01-06 --zone Australia/Hobart") == "2:143400 3:60"
    expect dives_found("--on 2027-01-06 --zone Australia/Hobart --join 86400") == "2:600 3:60"
  })
}

test "a joined dive has all the readings between its parts, and a dropped one has none"
    with scenarios {
  with_week(() => {
    expect ok("readings --dive 2:960 --min-depth 1.5 --join 300") == """
      power_on,tick,depth_m,status,time,earliest,latest
      2,600,5.000,timed,2027-01-03T21:10:20.000Z,2027-01-03T21:10:12.000Z,2027-01-03T21:10:28.000Z
      2,900,6.500,timed,2027-01-03T21:15:20.000Z,2027-01-03T21:15:09.000Z,2027-01-03T21:15:31.000Z
      2,930,0.200,timed,2027-01-03T21:15:50.000Z,2027-01-03T21:15:38.700Z,2027-01-03T21:16:01.300Z
      2,960,0.700,timed,2027-01-03T21:16:20.000Z,2027-01-03T21:16:08.400Z,2027-01-03T21:16:31.600Z
      2,990,0.100,timed,2027-01-03T21:16:50.000Z,2027-01-03T21:16:38.100Z,2027-01-03T21:17:01.900Z
      2,1200,9.000,timed,2027-01-03T21:20:20.000Z,2027-01-03T21:20:06.000Z,2027-01-03T21:20:34.000Z
      2,1400,8.000,timed,2027-01-03T21:23:40.000Z,2027-01-03T21:23:24.000Z,2027-01-03T21:23:56.000Z

      """
    expect run_command("log readings --dive 2:960 --min-depth 1.5 --join 299")
      == failed(1, "there's no dive at 2:960")
  })
}

test "a bad depth or gap is a wrong command line" with scenarios {
  with_week(() => {
    for command in ["dives", "days", "readings --dive 2:600"] {
      for depth in ["-0.001", "11000.001", "1.2345", "deep"] {
        expect run_command("log {command} --min-depth {depth}").exit_code == 2
      }

      for gap in ["-1", "86401", "1.5", "5m"] {
        expect run_command("log {command} --join {gap}").exit_code == 2
      }
    }

    for option in ["--min-depth 0", "--join 0", "--min-depth 2 --join 60"] {
      expect run_command("log readings {option}")
        == failed(2, "--min-depth and --join need --dive (see --help)")
    }
  })
}

test "dives that have the same possible days share a row" with scenarios {
  with_week(() => {
    expect ok("days --zone Australia/Hobart") == """
      DAY                       DIVES     TIME  DEPTH  IN     OUT
      2027-01-04 or earlier         1  0:01:00  3.5 m  -      -
      2027-01-04                    5  0:29:20    9 m  08:10  00:05
      2027-01-05 to 2027-01-06      1  0:02:00    7 m  23:50  23:52
      2027-01-05 to 2027-01-08      1  0:04:00   12 m  -      -
      2027-01-08                    2  0:04:30  5.2 m  09:01  -
      2027-01-08 or later           1  0:00:45    8 m  -      -
      total: 11 dives, 0:41:35

      """
  })
}

test "the total leaves out the rows that may be on other days" with scenarios {
  with_week(() => {
    options = "--zone Australia/Hobart --min-depth 1.5 --join 300"
    expect ok("days --from 2027-01-04 --to 2027-01-06 {options}") == """
      DAY                       DIVES     TIME  DEPTH  IN     OUT
      2027-01-04 or earlier         1  0:01:00  3.5 m  -      -
      2027-01-04                    3  0:34:20    9 m  08:10  00:05
      2027-01-05 to 2027-01-06      1  0:02:00    7 m  23:50  23:52
      2027-01-05 to 2027-01-08      1  0:04:00   12 m  -      -
      total: 4 dives, 0:36:20
      perhaps also: 2 dives, 0:05:00

      """
    expect ok("days --to 2027-01-04 {options}").ends_with("\ntotal: 4 dives, 0:35:20\n")
    expect ok("days --from 2027-01-08 {options}")
      .ends_with("\ntotal: 3 dives, 0:05:15\nperhaps also: 1 dive, 0:04:00\n")
  })
}

test "with no fixes, any date perhaps has every dive" with scenarios {
  with_tool(() => {
    seal_week()
    expect ok("days --on 2027-01-04") == """
      DAY      DIVES     TIME  DEPTH  IN  OUT
      unknown     11  0:41:35   12 m  -   -
      total: 0 dives, 0:00:00
      perhaps also: 11 dives, 0:41:35

      """
    expect ok("days --min-depth 20")
      == "DAY  DIVES  TIME  DEPTH  IN  OUT\ntotal: 0 dives, 0:00:00\n"
  })
}

test "an account rounds each length, drops the seconds of a time, and counts past 24 hours"
    with scenarios {
  with_tool(() => {
    _ = ok("init --ticks-per-second 10 --tolerance 0")
    _ = ok("seal", "1,0,2\n1,5,2\n1,6,0\n2,0,3\n2,5,3\n2,6,0\n2,864000,4\n2,865000,4\n")
    _ = ok("fix 1:0 2027-01-04T08:10:59.6Z")
    _ = ok("fix 2:0 2027-01-04T09:00:00Z")
    expect ok("days").lines()[1] == "2027-01-04      2  0:00:02    3 m  08:10  09:00"
    expect ok("days --join 86400").lines()[1..]
      == ["2027-01-04      2  24:01:41    4 m  08:10  09:01", "total: 2 dives, 24:01:41"]
  })
}

test "an account can be given of a store that the first version wrote" with scenarios {
  with_tool(() => {
    old_stores.write_two_downloads()
    _ = ok("restore 1")
    expect ok("days") == """
      DAY                  DIVES     TIME  DEPTH  IN     OUT
      2027-01-05               1  0:00:50    4 m  10:00  10:01
      2027-01-05 or later      1  0:00:00    7 m  -      -
      total: 2 dives, 0:00:50

      """
  })
}

test "with no fixes, a surface interval goes by the ticks" with scenarios {
  with_two_days(() => {
    expect ok("dives --surface") == """
      DIVE      LENGTH   DEPTH   SURFACE  STATUS    START
      1:600    0:05:00   6.5 m         -  unplaced  unknown
      1:960    0:00:00   0.7 m   0:01:00  unplaced  unknown
      1:1200   0:03:20     9 m   0:04:00  unplaced  unknown
      1:5000   0:04:00  4.25 m   1:00:00  unplaced  unknown
      1:5500   0:01:40     4 m   0:04:20  unplaced  unknown
      1:9000   0:00:00   0.8 m   0:56:40  unplaced  unknown
      1:95000  0:02:00     7 m  23:53:20  unplaced  unknown

      """
  })
}

test "a timed surface interval is corrected for drift, and follows the dives that count"
    with scenarios {
  with_two_days(() => {
    expect ok("seal", "2,0,0\n2,300,11\n2,540,12\n2,600,0\n")
      == "sealed 4 readings, 0 already stored\n"
    fixes = """
      1,0,2027-01-04T08:00:00+11:00
      1,100000,2027-01-05T11:48:20+11:00
      2,0,2027-01-05T13:00:00+11:00
      """
    expect ok("add-fixes", fixes) == "added 3 fixes, 0 already stored\n"
    expect ok("dives --surface --zone Australia/Hobart") == """
      DIVE      LENGTH   DEPTH   SURFACE  STATUS  START
      1:600    0:05:00   6.5 m         -  timed   2027-01-04T08:10:01+11:00 ±9s
      1:960    0:00:00   0.7 m   0:01:00  timed   2027-01-04T08:16:01+11:00 ±13s
      1:1200   0:03:20     9 m   0:04:00  timed   2027-01-04T08:20:01+11:00 ±15s
      1:5000   0:04:00  4.25 m   1:00:04  timed   2027-01-04T09:23:25+11:00 ±57s
      1:5500   0:01:40     4 m   0:04:20  timed   2027-01-04T09:31:46+11:00 ±63s
      1:9000   0:00:00   0.8 m   0:56:43  timed   2027-01-04T10:30:09+11:00 ±101s
      1:95000  0:02:00     7 m  23:54:46  timed   2027-01-05T10:24:55+11:00 ±57s
      2:300    0:04:00    12 m   2:38:05  timed   2027-01-05T13:05:00+11:00 ±5s

      """
    options = "--on 2027-01-05 --zone Australia/Hobart --min-depth 1.5 --join 300"
    expect ok("dives --surface {options}") == """
      DIVE      LENGTH  DEPTH   SURFACE  STATUS  START
      1:95000  0:02:00    7 m  24:51:29  timed   2027-01-05T10:24:55+11:00 ±57s
      2:300    0:04:00   12 m   2:38:05  timed   2027-01-05T13:05:00+11:00 ±5s

      """
    expect ok("dives --surface --on 2027-01-06") == "DIVE  LENGTH  DEPTH  SURFACE  STATUS  START\n"
  })
}

test "a surface interval only spans a power loss if both dives are timed" with scenarios {
  with_season(() => {
    expect surface_column() == "- unknown unknown unknown"
    expect surface_column("--on 2027-01-05") == "unknown unknown"
    _ = ok("fix 4:0 2027-01-05T01:00:00Z")
    expect surface_column() == "- unknown unknown 1:13:20"
    for number in 1..=4 { _ = ok("withdraw {number}") }
    expect surface_column() == "- unknown unknown unknown"
  })
}

test "a power-on whose dives are dropped needs no fix for an interval to span it" with scenarios {
  with_tool(() => {
    _ = ok("init")
    _ = ok("seal", "1,0,0.6\n1,50,0\n1,100,5\n2,100,0.6\n3,100,5\n")
    _ = ok("add-fixes", "1,0,2027-01-01T00:00:00Z\n3,0,2027-01-06T00:00:00.500Z\n")
    expect surface_column() == "- 0:01:40 unknown unknown"
    expect surface_column("--min-depth 1") == "- at most 120:00:01"
  })
}

test "missing readings aren't shown as rest" with scenarios {
  with_tool(() => {
    _ = ok("init")
    _ = ok("seal", "1,10,12\n1,300,12\n1,900,12\n1,1200,12\n")
    expect ok("dives --surface") == """
      DIVE    LENGTH  DEPTH          SURFACE  STATUS    START
      1:10   0:04:50   12 m                -  unplaced  unknown
      1:900  0:05:00   12 m  at most 0:10:00  unplaced  unknown

      """
  })
}

test "only a reading under 0.5 m makes an interval plain, whichever download it's in"
    with scenarios {
  with_tool(() => {
    _ = ok("init")
    _ = ok("seal", "1,0,0\n1,10,12\n1,900,12\n1,910,0\n1,920,12\n")
    _ = ok("seal", "3,0,12\n3,10,0\n")
    _ = ok("add-fixes", "1,0,2027-01-04T08:00:00Z\n3,0,2027-01-04T09:15:20Z\n")
    (filling, column) = each(
      ("", "- at most 0:14:50 0:00:20 at most 1:00:00"),
      ("1,450,0.5\n2,0,0.5\n", "- at most 0:14:50 0:00:20 at most 1:00:00"),
      ("1,450,0.499\n", "- 0:14:50 0:00:20 at most 1:00:00"),
      ("1,921,0\n", "- at most 0:14:50 0:00:20 1:00:00"),
      ("2,0,0.499\n", "- at most 0:14:50 0:00:20 1:00:00"),
    )
    _ = ok("seal", filling)
    expect surface_column("--min-depth 1") == column
  })
}

test "only dives takes --surface, and it has no value" with scenarios {
  with_two_days(() => {
    for command in ["days", "readings", "clock", "fixes", "verify", "init", "seal"] {
      expect run_command("log {command} --surface")
        == failed(2, "unknown option --surface (see --help)")
    }

    expect run_command("log dives --surface=1").exit_code == 2
  })
}

test "one store can have marked intervals, fixes set aside, a new tolerance and damage"
    with scenarios {
  with_tool(() => {
    _ = ok("init")
    readings = """
      1,0,0.000 1,10,12.000 1,300,12.000 1,900,12.000 1,1200,12.000 1,1230,0.200
      1,2000,5.000 1,2100,5.000 1,2500,0.500 1,3000,0.499 1,3600,6.250
      """
    download = readings.words().map(line => "{line}\n").join("")
    expect ok("seal", download) == "sealed 11 readings, 0 already stored\n"
    fixes = "1,0,2026-01-04T08:00:00Z\n1,1000,2027-01-04T08:16:40Z\n1,2000,2027-01-04T08:33:20Z\n"
    expect ok("add-fixes", fixes) == """
      added 3 fixes, 0 already stored
      fix 2: set aside: too much time for the 1,000 ticks between it and fix 1 (1:0 at 2026-01-04T08:00:00Z)
      fix 3: set aside: too much time for the 2,000 ticks between it and fix 1 (1:0 at 2026-01-04T08:00:00Z)

      """
    table_text = """
      DIVE     LENGTH   DEPTH          SURFACE  STATUS  START
      1:10    0:04:50    12 m                -  timed   2026-01-04T08:00:10Z ±3s
      1:900   0:05:00    12 m  at most 0:10:00  timed   2026-01-04T08:15:00Z ±11s
      1:2000  0:01:40     5 m          0:13:20  timed   2026-01-04T08:33:20Z ±22s
      1:2500  0:00:00   0.5 m  at most 0:06:40  timed   2026-01-04T08:41:40Z ±27s
      1:3600  0:00:00  6.25 m          0:18:20  timed   2026-01-04T09:00:00Z ±38s

      """
    expect run_command("log dives --surface")
      == CommandResult { stdout: table_text, stderr: set_aside_warning(2) }

    expect run_command("log dives --on 2026-01-04 --on 2026-03-01")
      == failed(2, "--on was given twice (see --help)")
    expect ok("tolerance 50") == "the tolerance is 50 parts per million\n"
    expect ok("init --tolerance 50") == ""

    files.write("fixes/00000001", "junk")
    expect run_command("log readings --raw") == CommandResult {
      ..damaged("fixes/00000001", "is the wrong size"),
      stdout: "power_on,tick,depth_m\n{download}",
    }
  })
}

table ValueOption | command: Str           | name: Str            | value: Str   | other: Str {
  ticks           | "init"                 | "--ticks-per-second" | "1"          | "4"
  tolerance       | "init"                 | "--tolerance"        | "50"         | "60"
  on              | "dives"                | "--on"               | "2027-01-31" | "2027-03-01"
  from            | "dives"                | "--from"             | "2027-01-31" | "2027-03-01"
  to              | "dives"                | "--to"               | "2027-01-31" | "2027-03-01"
  zone            | "dives"                | "--zone"             | "UTC"        | "Australia/Hobart"
  min_depth       | "dives"                | "--min-depth"        | "0"          | "2"
  join            | "dives"                | "--join"             | "0"          | "60"
  days_on         | "days"                 | "--on"               | "2027-01-31" | "2027-03-01"
  clock_zone      | "clock"                | "--zone"             | "UTC"        | "Australia/Hobart"
  dive            | "readings"             | "--dive"             | "1:50"       | "2:50"
  dive_min_depth  | "readings --dive 1:50" | "--min-depth"        | "0"          | "2"
  dive_join       | "readings --dive 1:50" | "--join"             | "0"          | "60"
}

test "an option that's given two values is refused, even if they're equal" with scenarios {
  with_tool(() => {
    for option in ValueOption.all {
      for second in [" {option.other}", " {option.value}", "={option.other}"] {
        expect run_command(
          "log {option.command} {option.name} {option.value} {option.name}{second}"
        ) == failed(2, "{option.name} was given twice (see --help)")
      }
    }

    expect run_command("log verify") == failed(3, "\"log\": no such file or folder")
  })
}

test "an option that takes no value can be repeated" with scenarios {
  with_store(() => {
    expect ok("dives --surface --surface") == ok("dives --surface")
    expect ok("readings --raw --raw") == ok("readings --raw")
  })
}
