// The account that `days` gives.
import server/scenarios
import ./helpers/commands { ok, with_tool }
import ./helpers/old_stores
import ./helpers/stores { seal_week, with_week }

test "dives that have the same possible days share a row" with scenarios {
  with_week(() => {
    expect ok("days --zone Australia/Hobart") == """
      DAY                       DIVES     TIME  DEPTH  IN     OUT
      2027-01-04 or earlier         1  0:01:00  3.5 m  -      -
      2027-01-04                    5  0:29:20    9 m  08:10  00:05
      2027-01-05 to 2027-01-06      1  0:02:00    7 m  23:50  23:52
      2027-01-05 to 2027-01-08      1  0:04:00   12 m  -      -
      2027-01-08                    2  0:04:30  5.2 m  09:01  -
      2027-01-08 or later           1  0:00:45    8 m  -      -
      total: 11 dives, 0:41:35

      """
  })
}

test "the total leaves out the rows that may be on other days" with scenarios {
  with_week(() => {
    options = "--zone Australia/Hobart --min-depth 1.5 --join 300"
    expect ok("days --from 2027-01-04 --to 2027-01-06 {options}") == """
      DAY                       DIVES     TIME  DEPTH  IN     OUT
      2027-01-04 or earlier         1  0:01:00  3.5 m  -      -
      2027-01-04                    3  0:34:20    9 m  08:10  00:05
      2027-01-05 to 2027-01-06      1  0:02:00    7 m  23:50  23:52
      2027-01-05 to 2027-01-08      1  0:04:00   12 m  -      -
      total: 4 dives, 0:36:20
      perhaps also: 2 dives, 0:05:00

      """
    expect ok("days --to 2027-01-04 {options}").ends_with("\ntotal: 4 dives, 0:35:20\n")
    expect ok("days --from 2027-01-08 {options}")
      .ends_with("\ntotal: 3 dives, 0:05:15\nperhaps also: 1 dive, 0:04:00\n")
  })
}

test "with no fixes, any date perhaps has every dive" with scenarios {
  with_tool(() => {
    seal_week()
    expect ok("days --on 2027-01-04") == """
      DAY      DIVES     TIME  DEPTH  IN  OUT
      unknown     11  0:41:35   12 m  -   -
      total: 0 dives, 0:00:00
      perhaps also: 11 dives, 0:41:35

      """
    expect ok("days --min-depth 20")
      == "DAY  DIVES  TIME  DEPTH  IN  OUT\ntotal: 0 dives, 0:00:00\n"
  })
}

test "an account rounds each length, drops the seconds of a time, and counts past 24 hours"
    with scenarios {
  with_tool(() => {
    _ = ok("init --ticks-per-second 10 --tolerance 0")
    _ = ok("seal", "1,0,2\n1,5,2\n1,6,0\n2,0,3\n2,5,3\n2,6,0\n2,864000,4\n2,865000,4\n")
    _ = ok("fix 1:0 2027-01-04T08:10:59.6Z")
    _ = ok("fix 2:0 2027-01-04T09:00:00Z")
    expect ok("days").lines()[1] == "2027-01-04      2  0:00:02    3 m  08:10  09:00"
    expect ok("days --join 86400").lines()[1..]
      == ["2027-01-04      2  24:01:41    4 m  08:10  09:01", "total: 2 dives, 24:01:41"]
  })
}

test "an account can be given of a store that the first version wrote" with scenarios {
  with_tool(() => {
    old_stores.write_two_downloads()
    _ = ok("restore 1")
    expect ok("days") == """
      DAY                  DIVES     TIME  DEPTH  IN     OUT
      2027-01-05               1  0:00:50    4 m  10:00  10:01
      2027-01-05 or later      1  0:00:00    7 m  -      -
      total: 2 dives, 0:00:50

      """
  })
}
