// Stores that the tests of several subjects start from.
import server/scenarios
import ./commands { ok, with_tool }
import ./old_stores

// Makes a line of each word.
pub fn download_of(words: Str) -> Text { words.words().map(line => "{line}\n").join("") }

// A store with two power-ons of 100 ticks, and a fix at the start of the first.
pub fn with_store(scene: fn()) {
  with_tool(() => {
    _ = ok("init")
    _ = ok("seal", "1,0,0\n1,50,4\n1,100,0\n2,0,0\n2,50,6\n2,100,0\n")
    expect ok("fix 1:0 2027-01-05T10:00:00Z") == "fix 1: in use\n"
    scene()
  })
}

pub type Origin = this_version | first_version

// Either store has power-ons 1 and 2, the reading 1,0,0 and fix 1.
pub fn with_store_from(origin: Origin, scene: fn()) {
  match origin {
    :this_version => with_store(scene)
    :first_version => with_tool(() => {
      old_stores.write_two_downloads()
      scene()
    })
  }
}

// Four power-ons with a dive each, and fixes in the first and the third.
pub fn with_season(scene: fn()) {
  with_tool(() => {
    _ = ok("init")
    for power_on in 1..=4 {
      _ = ok("seal", "{power_on},0,0\n{power_on},1000,2\n{power_on},1200,7.5\n")
      _ = ok("seal", "{power_on},1400,3\n{power_on},2000,0\n")
    }

    _ = ok("fix 1:0 2027-01-01T22:00:00Z")
    _ = ok("fix 1:2000 2027-01-01T22:33:30Z")
    _ = ok("fix 3:0 2027-01-04T23:40:00Z")
    scene()
  })
}

// A week with swell, trips up with a bag, and dives near midnight in Hobart.
pub fn seal_week() {
  _ = ok("init")
  lines = """
    1,0,0 1,100,3 1,160,3.5 1,200,0
    2,0,0 2,600,5 2,900,6.5 2,930,0.2 2,960,0.7 2,990,0.1 2,1200,9 2,1400,8 2,1450,0
    2,1701,1.5 2,1761,1.2 2,1800,0 2,56700,4 2,57000,4 2,57300,4.25 2,57600,4 2,57900,4 2,57960,0
    2,143400,7 2,143520,7 2,143600,0
    3,60,11 3,300,12 3,400,0 4,60,5 4,240,5.2 4,300,0 5,30,2 5,120,2.5 5,150,0 7,30,8 7,75,8
    """
  expect ok("seal", download_of(lines)) == "sealed 36 readings, 0 already stored\n"
}

// That week, with fixes in power-ons 2, 4 and 6.
pub fn with_week(scene: fn()) {
  with_tool(() => {
    seal_week()
    fixes = """
      2,0,2027-01-04T08:00:20+11:00
      4,0,2027-01-08T09:00:20+11:00
      6,0,2027-01-08T15:00:00+11:00
      """
    expect ok("add-fixes", fixes) == "added 3 fixes, 0 already stored\n"
    scene()
  })
}

// Two days of diving in one power-on, with swell, and no fixes.
pub fn with_two_days(scene: fn()) {
  with_tool(() => {
    _ = ok("init")
    lines = """
      1,0,0 1,600,5 1,900,6.5 1,930,0.2 1,960,0.7 1,990,0.1 1,1200,9 1,1400,8 1,1450,0
      1,5000,4 1,5240,4.25 1,5300,0 1,5500,4 1,5600,3 1,5650,0 1,9000,0.8 1,9010,0
      1,95000,7 1,95120,7 1,95200,0
      """
    expect ok("seal", download_of(lines)) == "sealed 20 readings, 0 already stored\n"
    scene()
  })
}

pub const kept_out_by_first_fix = """
  fix 2: set aside: time would run backward between it and fix 1 (3:0 at 2027-01-02T22:00:00Z)
  fix 3: set aside: time would run backward between it and fix 1 (3:0 at 2027-01-02T22:00:00Z)
  fix 4: set aside: too much time for the 400 ticks between it and fix 1 (3:0 at 2027-01-02T22:00:00Z)

  """

// Four ticks a second, and four fixes. The first is two days early, so the others are set aside.
pub fn with_wrong_first_fix(scene: fn()) {
  with_tool(() => {
    expect ok("init --ticks-per-second 4 --tolerance 1000") == ""
    readings = """
      power_on,tick,depth_m
      1,0,0 1,400,3.5 1,1600,6 1,4000,0 2,0,0 2,800,7.25 2,2000,0 3,40,2 3,400,0 4,100,5
      """
    scenarios.write_file("readings.csv", download_of(readings))
    expect ok("seal readings.csv") == "sealed 10 readings, 0 already stored\n"
    scenarios.write_file(
      "fixes.csv",
      """
        power_on,tick,time
        3,0,2027-01-03T09:00:00+11:00
        1,0,2027-01-04T08:00:00+11:00
        1,40000,2027-01-04T10:46:45+11:00
        3,400,2027-01-05T09:01:40+11:00
        1,0,2027-01-03T21:00:00Z

        """,
    )
    expect ok("add-fixes fixes.csv") == "added 4 fixes, 1 already stored\n{kept_out_by_first_fix}"
    scene()
  })
}
