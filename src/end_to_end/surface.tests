// The intervals that `dives --surface` shows.
import server/scenarios
import ./helpers/commands { ok, surface_column, with_tool }
import ./helpers/stores { download_of, with_season, with_two_days }

test "with no fixes, a surface interval goes by the ticks" with scenarios {
  with_two_days(() => {
    expect ok("dives --surface") == """
      DIVE      LENGTH   DEPTH   SURFACE  STATUS    START
      1:600    0:05:00   6.5 m         -  unplaced  unknown
      1:960    0:00:00   0.7 m   0:01:00  unplaced  unknown
      1:1200   0:03:20     9 m   0:04:00  unplaced  unknown
      1:5000   0:04:00  4.25 m   1:00:00  unplaced  unknown
      1:5500   0:01:40     4 m   0:04:20  unplaced  unknown
      1:9000   0:00:00   0.8 m   0:56:40  unplaced  unknown
      1:95000  0:02:00     7 m  23:53:20  unplaced  unknown

      """
  })
}

test "a timed surface interval is corrected for drift, and follows the dives that count"
    with scenarios {
  with_two_days(() => {
    expect ok("seal", "2,0,0\n2,300,11\n2,540,12\n2,600,0\n")
      == "sealed 4 readings, 0 already stored\n"
    fixes = """
      1,0,2027-01-04T08:00:00+11:00
      1,100000,2027-01-05T11:48:20+11:00
      2,0,2027-01-05T13:00:00+11:00
      """
    expect ok("add-fixes", fixes) == "added 3 fixes, 0 already stored\n"
    expect ok("dives --surface --zone Australia/Hobart") == """
      DIVE      LENGTH   DEPTH   SURFACE  STATUS  START
      1:600    0:05:00   6.5 m         -  timed   2027-01-04T08:10:01+11:00 ±9s
      1:960    0:00:00   0.7 m   0:01:00  timed   2027-01-04T08:16:01+11:00 ±13s
      1:1200   0:03:20     9 m   0:04:00  timed   2027-01-04T08:20:01+11:00 ±15s
      1:5000   0:04:00  4.25 m   1:00:04  timed   2027-01-04T09:23:25+11:00 ±57s
      1:5500   0:01:40     4 m   0:04:20  timed   2027-01-04T09:31:46+11:00 ±63s
      1:9000   0:00:00   0.8 m   0:56:43  timed   2027-01-04T10:30:09+11:00 ±101s
      1:95000  0:02:00     7 m  23:54:46  timed   2027-01-05T10:24:55+11:00 ±57s
      2:300    0:04:00    12 m   2:38:05  timed   2027-01-05T13:05:00+11:00 ±5s

      """
    options = "--on 2027-01-05 --zone Australia/Hobart --min-depth 1.5 --join 300"
    expect ok("dives --surface {options}") == """
      DIVE      LENGTH  DEPTH   SURFACE  STATUS  START
      1:95000  0:02:00    7 m  24:51:29  timed   2027-01-05T10:24:55+11:00 ±57s
      2:300    0:04:00   12 m   2:38:05  timed   2027-01-05T13:05:00+11:00 ±5s

      """
    expect ok("dives --surface --on 2027-01-06") == "DIVE  LENGTH  DEPTH  SURFACE  STATUS  START\n"
  })
}

test "a surface interval only spans a power loss if both dives are timed" with scenarios {
  with_season(() => {
    expect surface_column() == "- unknown unknown unknown"
    expect surface_column("--on 2027-01-05") == "unknown unknown"
    _ = ok("fix 4:0 2027-01-05T01:00:00Z")
    expect surface_column() == "- unknown unknown 1:13:20"
    for number in 1..=4 { _ = ok("withdraw {number}") }
    expect surface_column() == "- unknown unknown unknown"
  })
}

test "a power-on whose dives are dropped needs no fix for an interval to span it" with scenarios {
  with_tool(() => {
    _ = ok("init")
    _ = ok("seal", "1,0,0.6\n1,50,0\n1,100,5\n2,100,0.6\n3,100,5\n")
    _ = ok("add-fixes", "1,0,2027-01-01T00:00:00Z\n3,0,2027-01-06T00:00:00.500Z\n")
    expect surface_column() == "- 0:01:40 unknown unknown"
    expect surface_column("--min-depth 1") == "- at most 120:00:01"
  })
}

test "missing readings aren't shown as rest" with scenarios {
  with_tool(() => {
    _ = ok("init")
    _ = ok("seal", "1,10,12\n1,300,12\n1,900,12\n1,1200,12\n")
    expect ok("dives --surface") == """
      DIVE    LENGTH  DEPTH          SURFACE  STATUS    START
      1:10   0:04:50   12 m                -  unplaced  unknown
      1:900  0:05:00   12 m  at most 0:10:00  unplaced  unknown

      """
  })
}

test "plain and marked intervals can share a table" with scenarios {
  with_tool(() => {
    _ = ok("init")
    lines = """
      1,0,0 1,10,12 1,300,12 1,900,12 1,1200,12 1,1230,0.2
      1,2000,5 1,2100,5 1,2500,0.5 1,3000,0.499 1,3600,6.25
      """
    expect ok("seal", download_of(lines)) == "sealed 11 readings, 0 already stored\n"
    _ = ok("fix 1:0 2026-01-04T08:00:00Z")
    expect ok("dives --surface") == """
      DIVE     LENGTH   DEPTH          SURFACE  STATUS  START
      1:10    0:04:50    12 m                -  timed   2026-01-04T08:00:10Z ±3s
      1:900   0:05:00    12 m  at most 0:10:00  timed   2026-01-04T08:15:00Z ±11s
      1:2000  0:01:40     5 m          0:13:20  timed   2026-01-04T08:33:20Z ±22s
      1:2500  0:00:00   0.5 m  at most 0:06:40  timed   2026-01-04T08:41:40Z ±27s
      1:3600  0:00:00  6.25 m          0:18:20  timed   2026-01-04T09:00:00Z ±38s

      """
  })
}

test "only a reading under 0.5 m makes an interval plain, whichever download it's in"
    with scenarios {
  with_tool(() => {
    _ = ok("init")
    _ = ok("seal", "1,0,0\n1,10,12\n1,900,12\n1,910,0\n1,920,12\n")
    _ = ok("seal", "3,0,12\n3,10,0\n")
    _ = ok("add-fixes", "1,0,2027-01-04T08:00:00Z\n3,0,2027-01-04T09:15:20Z\n")
    (filling, column) = each(
      ("", "- at most 0:14:50 0:00:20 at most 1:00:00"),
      ("1,450,0.5\n2,0,0.5\n", "- at most 0:14:50 0:00:20 at most 1:00:00"),
      ("1,450,0.499\n", "- 0:14:50 0:00:20 at most 1:00:00"),
      ("1,921,0\n", "- at most 0:14:50 0:00:20 1:00:00"),
      ("2,0,0.499\n", "- at most 0:14:50 0:00:20 1:00:00"),
    )
    _ = ok("seal", filling)
    expect surface_column("--min-depth 1") == column
  })
}
