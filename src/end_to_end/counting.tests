// What --min-depth and --join count as a dive.
import server/scenarios { run_command }
import ./helpers/commands { dives_found, failed, ok }
import ./helpers/stores { with_week }

test "a search can drop swell, and join the parts of a dive" with scenarios {
  with_week(() => {
    expect ok("dives --on 2027-01-04 --zone Australia/Hobart --min-depth 1.5 --join 300") == """
      DIVE      LENGTH   DEPTH  STATUS    START
      1:100    0:01:00   3.5 m  unplaced  not after 2027-01-04T07:58:43+11:00
      2:600    0:13:20     9 m  timed     2027-01-04T08:10:20+11:00 ±8s
      2:1701   0:01:00   1.5 m  timed     2027-01-04T08:28:41+11:00 ±20s
      2:56700  0:20:00  4.25 m  timed     2027-01-04T23:45:20+11:00 ±569s

      """
    expect ok("dives --min-depth 0 --join 0") == ok("dives")
    expect dives_found("--min-depth 11000 --join 86400") == ""
  })
}

test "dives are joined before the dates choose among them" with scenarios {
  with_week(() => {
    expect dives_found("--on 2027-01-06 --zone Australia/Hobart") == "2:143400 3:60"
    expect dives_found("--on 2027-01-06 --zone Australia/Hobart --join 86400") == "2:600 3:60"
  })
}

test "a joined dive has all the readings between its parts, and a dropped one has none"
    with scenarios {
  with_week(() => {
    expect ok("readings --dive 2:960 --min-depth 1.5 --join 300") == """
      power_on,tick,depth_m,status,time,earliest,latest
      2,600,5.000,timed,2027-01-03T21:10:20.000Z,2027-01-03T21:10:12.000Z,2027-01-03T21:10:28.000Z
      2,900,6.500,timed,2027-01-03T21:15:20.000Z,2027-01-03T21:15:09.000Z,2027-01-03T21:15:31.000Z
      2,930,0.200,timed,2027-01-03T21:15:50.000Z,2027-01-03T21:15:38.700Z,2027-01-03T21:16:01.300Z
      2,960,0.700,timed,2027-01-03T21:16:20.000Z,2027-01-03T21:16:08.400Z,2027-01-03T21:16:31.600Z
      2,990,0.100,timed,2027-01-03T21:16:50.000Z,2027-01-03T21:16:38.100Z,2027-01-03T21:17:01.900Z
      2,1200,9.000,timed,2027-01-03T21:20:20.000Z,2027-01-03T21:20:06.000Z,2027-01-03T21:20:34.000Z
      2,1400,8.000,timed,2027-01-03T21:23:40.000Z,2027-01-03T21:23:24.000Z,2027-01-03T21:23:56.000Z

      """
    expect run_command("log readings --dive 2:960 --min-depth 1.5 --join 299")
      == failed(1, "there's no dive at 2:960")
  })
}
