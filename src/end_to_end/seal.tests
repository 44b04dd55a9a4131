// Sealing downloads of readings, and which are refused.
import server/scenarios { run_command }
import /src/rates { TicksPerSecond }
import /src/segments
import ./helpers/commands { failed, ok, with_tool }
import ./helpers/old_stores

// The stamp and depth of each stored reading, with spaces between readings.
fn stored_readings() -> Text {
  ok("readings").lines()[1..].map(line => line.split(',').list()[..3].join(",")).join(" ")
}

// Where a reading is, from the last tick of its power-on's 3,650th day.
type Lateness = early | last_allowed | one_over | far_over

test "downloads may overlap and arrive in any order" with scenarios {
  with_tool(() => {
    _ = ok("init")
    expect ok("seal", "2,10,1\n2,20,2\n") == "sealed 2 readings, 0 already stored\n"
    expect ok("seal", "2,20,2\n") == "sealed 0 readings, 1 already stored\n"
    expect ok("seal", "1,0,0\n2,5,0.5\n2,10,1\n2,30,3\n") == "sealed 3 readings, 1 already stored\n"
    expect stored_readings() == "1,0,0.000 2,5,0.500 2,10,1.000 2,20,2.000 2,30,3.000"
  })
}

test "a power-on that's too long for one segment is kept whole, and so is its dive" with scenarios {
  with_tool(() => {
    _ = ok("init")
    download =
      List.filled_by(segments.max_readings + 2, tick => "1,{tick},{1 + tick % 2}.000\n").join("")
    expect ok("seal", download) == "sealed 16,386 readings, 0 already stored\n"
    expect ok("seal", download) == "sealed 0 readings, 16,386 already stored\n"
    expect stored_readings() == download.lines().join(" ")
    expect ok("dives").lines()[1..] == ["1:0   4:33:05    2 m  unplaced  unknown"]
  })
}

test "a download with a hole doesn't block the complete one" with scenarios {
  with_tool(() => {
    _ = ok("init")
    expect ok("seal", "1,0,0\n1,10,4\n1,60,4\n1,70,0\n") == "sealed 4 readings, 0 already stored\n"
    expect run_command("log seal", input: "1,20,17\n1,60,5\n")
      == failed(1, "the reading at 1:60 is already sealed with another depth")
    complete = "1,0,0\n1,10,4\n1,20,18\n1,30,0.2\n1,40,6\n1,60,4\n1,70,0\n2,0,0\n2,10,7\n"
    expect ok("seal", complete) == "sealed 5 readings, 4 already stored\n"
    expect ok("seal", "1,50,9\n") == "sealed 1 reading, 0 already stored\n"
    expect ok("dives") == """
      DIVE   LENGTH  DEPTH  STATUS    START
      1:10  0:00:10   18 m  unplaced  unknown
      1:40  0:00:20    9 m  unplaced  unknown
      2:10  0:00:00    7 m  unplaced  unknown

      """
  })
}

test "filling a hole can deepen a dive, split one or join two" with scenarios {
  with_tool(() => {
    _ = ok("init")
    _ = ok("seal", "1,0,4\n1,200,4\n1,600,5\n")
    (filling, dives) = each(
      ("1,100,18\n", "1:0 18, 1:600 5"),
      ("1,100,0\n", "1:0 4, 1:200 4, 1:600 5"),
      ("1,400,1\n", "1:0 5"),
    )
    _ = ok("seal", filling)
    rows = ok("dives").lines()[1..].map(line => line.words().list())
    expect rows.map(row => "{row[0]} {row[2]}").join(", ") == dives
  })
}

test "a hole can be filled in a full segment, and in the ones that replace it" with scenarios {
  with_tool(() => {
    _ = ok("init")
    lines = List.filled_by(segments.max_readings + 3, tick => "1,{tick},{1 + tick % 2}.000\n")
    _ = ok("seal", (lines[..5] + lines[7..]).join(""))
    expect ok("seal", lines[5]) == "sealed 1 reading, 0 already stored\n"
    expect ok("seal", lines.join("")) == "sealed 1 reading, 16,386 already stored\n"
    expect stored_readings() == lines.join("").lines().join(" ")
    expect ok("dives").lines()[1..] == ["1:0   4:33:06    2 m  unplaced  unknown"]
    expect ok("verify") == "16,387 readings and 0 fixes are intact\n"
  })
}

test "a download that disagrees with the store adds nothing" with scenarios {
  with_tool(() => {
    _ = ok("init")
    _ = ok("seal", "2,10,1\n2,20,2\n")
    (input, message) = each(
      ("1,0,0\n2,20,9\n", "the reading at 2:20 is already sealed with another depth"),
      ("2,15,1\n2,20,9\n", "the reading at 2:20 is already sealed with another depth"),
      ("3,1,0\n3,0,0\n", "line 2: this reading doesn't come after the one before it"),
      (
        "3,1000000000000000,0\n",
        "the reading at 3:1000000000000000 is more than 3,650 days into its power-on",
      ),
    )
    expect run_command("log seal", input: input) == failed(1, message)
    expect stored_readings() == "2,10,1.000 2,20,2.000"
  })
}

test "a download with other columns isn't sealed as ticks and meters" with scenarios {
  with_tool(() => {
    _ = ok("init")
    download = each(
      "power_on,tick,depth_ft\n1,0,30\n",
      "power_on,depth_m,tick\n1,3,100\n",
      "power_on,tick,depth_m\r1,0,3\r1,1,4\r\n",
    )
    expect run_command("log seal", input: download)
      == failed(1, "line 1: expected power_on,tick,depth_m")
    expect stored_readings() == ""
  })
}

test "a download that takes the store past 10^15 ticks adds nothing" with scenarios {
  with_tool(() => {
    _ = ok("init --ticks-per-second 1000000")
    _ = ok("seal", List.filled_by(4, power_on => "{power_on},250000000000000,0\n").join(""))
    before = stored_readings()
    expect run_command("log seal", input: "4,1,0\n")
      == failed(1, "the power-ons add up to more than 10^15 ticks")
    expect stored_readings() == before
  })
}

test "a wild tick isn't sealed, and doesn't spoil the next power-on" with scenarios {
  with_tool(() => {
    _ = ok("init")
    expect run_command("log seal", input: "1,0,0\n1,10,4\n1,4294967295,0\n2,0,0\n2,10,7\n")
      == failed(1, "the reading at 1:4294967295 is more than 3,650 days into its power-on")
    expect ok("seal", "1,0,0\n1,10,4\n2,0,0\n2,10,7\n") == "sealed 4 readings, 0 already stored\n"
    _ = ok("fix 1:0 2027-01-05T10:00:00Z")
    expect ok("fix 2:0 2027-01-06T10:00:00Z") == "fix 2: in use\n"

    expect run_command("log seal", input: "2,20,7.5\n2,315360001,0\n")
      == failed(1, "the reading at 2:315360001 is more than 3,650 days into its power-on")
    expect ok("seal", "2,20,7.5\n2,315360000,0\n") == "sealed 2 readings, 0 already stored\n"
  })
}

test "a download is refused just when a new reading is past 3,650 days, at any rate" (
  ticks_per_second: TicksPerSecond,
  lines: Set<(Bool, Lateness)>,
) with scenarios {
  limit = 3650 * 24 * 60 * 60 * ticks_per_second
  stamps = lines
    .map(
      ((is_second, lateness)) => (
        if is_second { 2 } else { 1 },
        match lateness {
          :early => 7
          :last_allowed => limit
          :one_over => limit + 1
          :far_over => 1_000_000_000_000_000
        },
      )
    )
    .sorted()

  with_tool(() => {
    _ = ok("init --ticks-per-second {ticks_per_second}")
    _ = ok("seal", "1,0,0\n1,10,0\n")
    download = stamps.map(((power_on, tick)) => "{power_on},{tick},1\n").join("")
    result = run_command("log seal", input: download)
    if stamps.first_where(((_, tick)) => tick > limit) is some((power_on, tick)) {
      expect result
        == failed(1, "the reading at {power_on}:{tick} is more than 3,650 days into its power-on")
      expect stored_readings() == "1,0,0.000 1,10,0.000"
    } else {
      expect result.exit_code == 0 and ok("readings").lines().size == 3 + stamps.size
    }
  })
}

test "a wild tick that's already sealed is read and skipped, but lets no other in" with scenarios {
  with_tool(() => {
    old_stores.write_two_downloads()
    expect ok("seal", "2,4294967295,0\n") == "sealed 0 readings, 1 already stored\n"
    expect ok("seal", "2,20,9\n2,4294967295,0\n") == "sealed 1 reading, 1 already stored\n"
    for tick in [315_360_001, 4_294_967_296] {
      expect run_command("log seal", input: "2,30,1\n2,{tick},0\n")
        == failed(1, "the reading at 2:{tick} is more than 3,650 days into its power-on")
    }

    expect stored_readings().ends_with(" 2,10,7.000 2,20,9.000 2,4294967295,0.000")
    expect ok("fix 2:4294967296 2027-01-05T10:00:00Z") == "fix 2: in use\n"
  })
}
