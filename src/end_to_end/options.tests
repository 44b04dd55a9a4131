// Which command lines are wrong.
import server/scenarios { run_command }
import ./helpers/commands { failed, ok, with_tool }
import ./helpers/stores { with_store, with_two_days, with_week }

table ValueOption | command: Str           | name: Str            | value: Str   | other: Str {
  ticks           | "init"                 | "--ticks-per-second" | "1"          | "4"
  tolerance       | "init"                 | "--tolerance"        | "50"         | "60"
  on              | "dives"                | "--on"               | "2027-01-31" | "2027-03-01"
  from            | "dives"                | "--from"             | "2027-01-31" | "2027-03-01"
  to              | "dives"                | "--to"               | "2027-01-31" | "2027-03-01"
  zone            | "dives"                | "--zone"             | "UTC"        | "Australia/Hobart"
  min_depth       | "dives"                | "--min-depth"        | "0"          | "2"
  join            | "dives"                | "--join"             | "0"          | "60"
  days_on         | "days"                 | "--on"               | "2027-01-31" | "2027-03-01"
  clock_zone      | "clock"                | "--zone"             | "UTC"        | "Australia/Hobart"
  dive            | "readings"             | "--dive"             | "1:50"       | "2:50"
  dive_min_depth  | "readings --dive 1:50" | "--min-depth"        | "0"          | "2"
  dive_join       | "readings --dive 1:50" | "--join"             | "0"          | "60"
}

test "an option that's given two values is refused, even if they're equal" with scenarios {
  with_tool(() => {
    for option in ValueOption.all {
      for second in [" {option.other}", " {option.value}", "={option.other}"] {
        expect run_command(
          "log {option.command} {option.name} {option.value} {option.name}{second}"
        ) == failed(2, "{option.name} was given twice (see --help)")
      }
    }

    expect run_command("log verify") == failed(3, "\"log\": no such file or folder")
  })
}

test "an option that takes no value can be repeated" with scenarios {
  with_store(() => {
    expect ok("dives --surface --surface") == ok("dives --surface")
    expect ok("readings --raw --raw") == ok("readings --raw")
  })
}

test "a bad depth or gap is a wrong command line" with scenarios {
  with_week(() => {
    for command in ["dives", "days", "readings --dive 2:600"] {
      for depth in ["-0.001", "11000.001", "1.2345", "deep"] {
        expect run_command("log {command} --min-depth {depth}").exit_code == 2
      }

      for gap in ["-1", "86401", "1.5", "5m"] {
        expect run_command("log {command} --join {gap}").exit_code == 2
      }
    }

    for option in ["--min-depth 0", "--join 0", "--min-depth 2 --join 60"] {
      expect run_command("log readings {option}")
        == failed(2, "--min-depth and --join need --dive (see --help)")
    }
  })
}

test "only dives takes --surface, and it has no value" with scenarios {
  with_two_days(() => {
    for command in ["days", "readings", "clock", "fixes", "verify", "init", "seal"] {
      expect run_command("log {command} --surface")
        == failed(2, "unknown option --surface (see --help)")
    }

    expect run_command("log dives --surface=1").exit_code == 2
  })
}
