// Runs drawn histories of commands through the real main, and checks what it prints afterward
// against the rules in NOTES.md.
import random { Rng }
import time
import server/scenarios { CommandResult, run_command }
import /src/fixes { Fix }
import /src/helpers { at, ms, zone_named }
import ./helpers/commands { failed, ok, set_aside_warning, with_tool }
import ./helpers/files
import /src/stamps { Stamp }
import ./world { Download, Habit, Sample, Told, World, ns_per_ms, pick }

// Runs one of the commands that give times, which have to say how many fixes are set aside. This
// goes by what `fixes` lists, which `expect_fixes_judged` compares with the model.
fn ask(query: Str, store: Str = "log") -> Text {
  count = ok("fixes", store: store).count("  set aside: ")
  ok(query, store: store, stderr: if count == 0 { "" } else { set_aside_warning(count) })
}

// The cells of a table whose columns are at least two spaces apart, without its headings.
fn rows(table: Str, headings: Int = 1) -> List<List<Text>> {
  table.lines()[headings..].map(line => {
    line.split_text("  ").filter(cell => not cell.is_blank()).map(cell => "{cell.trim()}")
  })
}

fn time_text(fix: Fix) -> Text { time.format_ms(Moment.from_ms(fix.time)) }

fn fix_line(fix: Fix) -> Text { "{fix.stamp.power_on},{fix.stamp.tick},{time_text(fix)}\n" }

fn reading_line(sample: Sample) -> Text {
  "{sample.stamp.power_on},{sample.stamp.tick},{sample.depth}"
}

fn sealed_csv(world: World) -> Text {
  world.sealed().map(sample => "{reading_line(sample)}\n").join("")
}

fn position(stamp: Stamp) -> (Int, Int) { (stamp.power_on, stamp.tick) }

const tolerances = [0, 100, 10_000, 500_000]
const zone_names: List<Text> = ["UTC", "Australia/Hobart", "America/St_Johns"]

// Draws a logger, makes its store, and runs up to `max_commands` drawn commands on that.
fn with_history(seed: u64, max_commands: Int, scene: fn(edit World, edit Rng)) {
  var rng = random.new(seed), world = World.draw(edit rng)
  with_tool(() => {
    _ = ok("init --ticks-per-second {world.ticks_per_second}")
    for _ in 0..rng.below(max_commands + 1) { run_any_command(edit world, edit rng) }
    scene(edit world, edit rng)
  })
}

fn run_any_command(edit world: World, edit rng: Rng) {
  match rng.below(12) {
    0..=4 => seal(edit world, world.draw_download(edit rng))
    5 | 6 => add_fix(edit world, edit rng)
    7 => {
      var lines = ""
      for _ in 0..rng.below(5) {
        fix = world.draw_fix(edit rng)
        lines.add(fix_line(fix))
        world.tell(fix)
      }

      _ = ok("add-fixes", lines)
    }
    8 | 9 => set_withdrawn(edit world, rng.below(world.told.size + 2), true)
    10 => set_withdrawn(edit world, rng.below(world.told.size + 2), false)
    else => set_tolerance(edit world, pick(edit rng, tolerances))
  }
}

fn add_fix(edit world: World, edit rng: Rng) {
  fix = world.draw_fix(edit rng)
  _ = ok("fix {fix.stamp} {time_text(fix)}")
  world.tell(fix)
}

fn set_withdrawn(edit world: World, number: Int, is_withdrawn: Bool) {
  result = run_command("log {if is_withdrawn { "withdraw" } else { "restore" }} {number}")
  exists = 1 <= number <= world.told.size
  expect result.exit_code == if exists { 0 } else { 1 }
  if exists { world.told[number - 1].is_withdrawn = is_withdrawn }
}

fn set_tolerance(edit world: World, tolerance: Int) {
  _ = ok("tolerance {tolerance}")
  world.tolerance = tolerance
}

fn put_right(edit world: World) {
  for index in 0..world.told.size {
    set_withdrawn(edit world, index + 1, not world.is_right(world.told[index].fix))
  }

  set_tolerance(edit world, world.worst_drift())
}

fn seal(edit world: World, download: Download) {
  result = run_command("log seal", input: world.csv(download))
  if world.seal(download) is some(added) {
    readings = added.with_noun("reading", "readings")
    expect result.exit_code == 0
    expect result.stdout.lines()[0]
      == "sealed {readings}, {download.lines.size - added} already stored"
  } else {
    expect (result.exit_code, result.stdout) == (1, "")
  }
}

// Rule 1, and the order in rule 2.
fn expect_readings_kept(world: World) {
  expect_readings_listed("", world.sealed())
  expect run_command("log readings --raw")
    == CommandResult { stdout: "power_on,tick,depth_m\n{sealed_csv(world)}" }
  expect_dives_listed("", world.dives())
}

fn expect_readings_listed(options: Str, samples: [Sample]) {
  expect ask("readings {options}").lines()[1..].map(line => line.split(',').list()[..3].join(","))
    == samples.map(reading_line)
}

fn expect_dives_listed(options: Str, dives: [List<Sample>]) {
  expect rows(ask("dives {options}")).map(row => (row[0], row[2]))
    == dives.map(dive => ("{dive[0].stamp}", greatest_depth(dive)))
}

fn greatest_depth(samples: [Sample]) -> Text {
  deepest = samples.map(sample => sample.depth).max() else panic("a dive has a reading")
  "{deepest.text().without_trailing_zeros()} m"
}

// Rule 10: the model's dives take no notice of fixes.
fn expect_dives_counted(world: World, habit: Habit) {
  dives = world.counted_dives(habit)
  expect_dives_listed(habit.options(), dives)
  expect_lengths(world, habit.options(), dives, shown_readings())
  for sample in world.sealed() {
    options = "--dive {sample.stamp} {habit.options()}"
    if dives.first_where(dive => dive.has(sample)) is some(dive) {
      expect_readings_listed(options, dive)
    } else {
      expect run_command("log readings {options}").exit_code == 1
    }
  }
}

// Rule 3: every fix is kept, and one is set aside just when it conflicts with an earlier one that's
// in use. Returns the fixes that are in use.
fn expect_fixes_judged(world: World) -> List<Fix> {
  listed = rows(ok("fixes"))
  expect listed.size == world.told.size
  var in_use = List<(Fix, Text)>()
  for index, Told { fix, is_withdrawn } in world.told {
    [number, stamp, shown_time, status] = listed[index] else panic("it has four columns")
    expect (number, stamp, ms(shown_time)) == ("{index + 1}", "{fix.stamp}", fix.time)

    place = in_use.count(((other, _)) => position(other.stamp) <= position(fix.stamp))
    reasons = in_use.filter_map(((other, name)) => world.reason(fix, other, name))
    if is_withdrawn {
      expect status == "withdrawn"
    } else if reasons.is_empty() {
      expect status == "in use"
      in_use.insert(place, (fix, "fix {number} ({stamp} at {shown_time})"))
    } else {
      expect reasons.any(reason => status == "set aside: {reason}")
    }
  }

  in_use.map(((fix, _)) => fix)
}

// Rule 3: a new store that's only given the fixes that aren't withdrawn prints the same times. It
// gets its readings in one download, so the way that they arrived leaves no trace either.
fn expect_no_trace(world: World) {
  _ = ok(
    "init --ticks-per-second {world.ticks_per_second} --tolerance {world.tolerance}",
    store: "fresh",
  )
  _ = ok("seal", sealed_csv(world), store: "fresh")
  kept = world.told.filter(told => not told.is_withdrawn)
  _ = ok("add-fixes", kept.map(told => fix_line(told.fix)).join(""), store: "fresh")
  for query in ["readings", "dives", "days", "clock"] {
    expect ask(query) == ask(query, store: "fresh")
  }
}

// What a command prints about one stamp, in milliseconds.
data Printed { stamp: Stamp, status: Text, time: Int?, earliest: Int?, latest: Int? }

fn shown_readings() -> List<Printed> {
  ask("readings").lines()[1..].map(line => {
    [power_on, tick, _, status, best, earliest, latest] =
      line.split(',').list() else panic("it has seven columns")
    Printed {
      stamp: at("{power_on}:{tick}"),
      status,
      time: ms_if_any(best),
      earliest: ms_if_any(earliest),
      latest: ms_if_any(latest),
    }
  })
}

fn ms_if_any(cell: Str) -> Int? {
  if cell.is_empty() { none } else { ms(cell) }
}

// Reads the STATUS and START that end a row of `dives` or `clock`.
fn shown_start(stamp: Stamp, row: [Text]) -> Printed {
  [.., status, start] = row else panic("the row is too short")
  unknown = Printed { stamp, status, time: none, earliest: none, latest: none }
  match start.words().list() {
    ["unknown"] => unknown
    ["not", "before", earliest] => Printed { ..unknown, earliest: ms(earliest) }
    ["not", "after", latest] => Printed { ..unknown, latest: ms(latest) }
    ["between", earliest, "and", latest] => Printed {
      ..unknown,
      earliest: ms(earliest),
      latest: ms(latest),
    }
    [best, margin] => {
      seconds = margin.trim_prefix("±").trim_suffix("s").to_int() else panic("that isn't a margin")
      Printed {
        ..unknown,
        time: ms(best),
        earliest: ms(best) - seconds * 1000,
        latest: ms(best) + seconds * 1000,
      }
    }
    else => panic("that isn't a start")
  }
}

// All that's printed about times, as a list for each command.
fn all_shown(zone_name: Str) -> List<List<Printed>> {
  [
    shown_readings(),
    rows(ask("dives --zone {zone_name}")).map(row => shown_start(at(row[0]), row)),
    rows(ask("clock --zone {zone_name}"), 2).map(row => shown_start(at("{row[0]}:0"), row)),
  ]
}

// Rule 2, which holds even if the fixes are wrong.
fn expect_time_goes_forward(listed: [Printed]) {
  expect listed.filter_map(shown => shown.time).is_sorted()
  for index, shown in listed {
    latest = shown.latest else continue
    expect listed[..=index].all(earlier => (earlier.earliest else latest) <= latest)
  }
}

// Rule 4: only a fix in its own power-on gives a stamp an exact time.
fn expect_no_invented_time(shown: Printed, in_use: [Fix]) {
  sides = in_use.map(fix => (fix.stamp.power_on - shown.stamp.power_on).sign())
  expect (shown.time is not none) == sides.has(0)
  expect shown.status
    == if sides.has(0) {
      "timed"
    } else if sides.has(-1) and sides.has(1) {
      "bounded"
    } else {
      "unplaced"
    }

  expect (shown.earliest is not none) == sides.any(side => side <= 0)
  expect (shown.latest is not none) == sides.any(side => side >= 0)
}

// Rule 5, for ranges.
fn expect_truth_in_range(shown: Printed, world: World) {
  truth = world.true_time(shown.stamp)
  if shown.earliest is some(earliest) { expect earliest * ns_per_ms <= truth }
  if shown.latest is some(latest) { expect truth <= latest * ns_per_ms }
}

// Rule 5, for searches. A dive is found on the day of each of its readings.
fn expect_no_dive_missed(world: World, zone_name: Str) {
  local = zone_named(zone_name)
  var dives_on = Map<time.Date, List<Stamp>>()
  for dive in world.dives() {
    for sample in dive {
      day = local.to_local(Moment.from_ms(world.true_time(sample.stamp) / ns_per_ms)).date
      dives_on.get_or_insert(day, []).push(dive[0].stamp)
    }
  }

  for day, dives in dives_on {
    found = rows(ask("dives --on {day} --zone {zone_name}")).map(row => at(row[0]))
    expect dives.all(dive => found.has(dive))
  }
}

// Between two fixes of its power-on, a reading's time is as good as theirs, whatever the drift.
fn expect_drift_corrected(shown: Printed, world: World, in_use: [Fix]) {
  ticks =
    in_use.filter(fix => fix.stamp.power_on == shown.stamp.power_on).map(fix => fix.stamp.tick)
  if shown.time is some(best) and ticks is [first, .., last] and first <= shown.stamp.tick < last {
    expect (best * ns_per_ms - world.true_time(shown.stamp)).abs() <= 1001 * ns_per_ms
  }
}

// A dive lasts from its first reading's time to its last's, or if they have none, for its ticks.
fn expect_lengths(world: World, options: Str, dives: [List<Sample>], readings: [Printed]) {
  lengths = dives.map(dive => {
    (first, last) = (dive[0].stamp, dive[dive.size - 1].stamp)
    times = readings
      .filter(shown => shown.stamp == first or shown.stamp == last)
      .filter_map(shown => shown.time)
    if times is [start, .., end] {
      end - start
    } else {
      (last.tick - first.tick) * 1000 / world.ticks_per_second
    }
  })

  expect shown_seconds(options) == lengths.map(length => (length + 500) / 1000)
}

fn shown_seconds(options: Str) -> List<Int> {
  rows(ask("dives {options}")).map(row => {
    [hours, minutes, seconds] =
      row[1].split(':').filter_map(part => part.to_int()) else panic("that isn't a length")
    hours * 3600 + minutes * 60 + seconds
  })
}

// A run of days, as text. "" comes before any date, and "~" after.
type Span = (Text, Text)

// What's asked of `days` or `dives`.
data Query { habit: Habit, zone_name: Text, asked: Span }

fn Query.draw(edit rng: Rng) -> Query {
  [from, to] =
    List.filled_by(2, _ => "2027-01-0{5 + rng.below(5)}").sorted() else panic("it has two")
  Query {
    habit: Habit.draw(edit rng),
    zone_name: pick(edit rng, zone_names),
    asked: pick<Span>(edit rng, [("", "~"), (from, "~"), ("", to), (from, to), (from, from)]),
  }
}

fn Query.run(self, command: Str) -> Text {
  var options = "{@habit.options()} --zone {@zone_name}"
  if @asked.0 != "" { options.add(" --from {@asked.0}") }
  if @asked.1 != "~" { options.add(" --to {@asked.1}") }
  ask("{command} {options}")
}

fn Query.format(self, pattern: Str, time_ms: Int?) -> Text? {
  local = zone_named(@zone_name)
  local.format(pattern, Moment.from_ms(try time_ms))
}

// A dive that counts, with what `readings` and `dives` print about it.
data Logged { samples: List<Sample>, start: Printed, end: Printed, seconds: Int, days: Span }

// No clocks change in the made-up logger's life, so a range's days are those of its ends.
fn logged_dives(world: World, query: Query) -> List<Logged> {
  printed = Map.of(shown_readings(), shown => (shown.stamp, shown))
  seconds = shown_seconds(query.habit.options())
  var logged = List<Logged>()
  for index, samples in world.counted_dives(query.habit) {
    start = printed.get(samples[0].stamp) else panic("it's sealed")
    end = printed.get(samples[samples.size - 1].stamp) else panic("it's sealed")
    days: Span =
      (query.format("%F", start.earliest) else "", query.format("%F", start.latest) else "~")
    logged.push(Logged { samples, start, end, seconds: seconds[index], days })
  }

  logged
}

fn span_text(days: Span) -> Text {
  match days {
    ("", "~") => "unknown"
    ("", last) => "{last} or earlier"
    (first, "~") => "{first} or later"
    (first, last) => if first == last { first } else { "{first} to {last}" }
  }
}

fn time_under_water(dives: [Logged]) -> Text { duration_text(dives.sum(dive => dive.seconds)) }

fn duration_text(seconds: Int) -> Text {
  "{seconds / 3600}:{(seconds % 3600 / 60).zero_pad(2)}:{(seconds % 60).zero_pad(2)}"
}

// Rule 9: each dive is in just the row of its possible days.
fn expect_account(world: World, query: Query) {
  (from, to) = query.asked
  shown = logged_dives(world, query).filter(dive => dive.days.0 <= to and from <= dive.days.1)
  var expected = Set.of(shown.map(dive => dive.days)).keys().sorted().map(days => {
    dives = shown.filter(dive => dive.days == days)
    [
      span_text(days),
      "{dives.size}",
      time_under_water(dives),
      greatest_depth(dives.flat_map(dive => dive.samples)),
      query.format("%H:%M", dives[0].start.time) else "-",
      query.format("%H:%M", dives[dives.size - 1].end.time) else "-",
    ].join("|")
  })

  for (label, is_sure) in [("total", true), ("perhaps also", false)] {
    dives = shown.filter(dive => (from <= dive.days.0 and dive.days.1 <= to) == is_sure)
    if is_sure or not dives.is_empty() {
      expected.push("{label}: {dives.size.with_noun("dive", "dives")}, {time_under_water(dives)}")
    }
  }

  expect rows(query.run("days")).map(row => row.join("|")) == expected
}

// Rule 9, against the days on which the dives truly started.
fn expect_true_count_in_range(world: World, query: Query) {
  true_count = world.counted_dives(query.habit).count(dive => {
    day = query.format("%F", world.true_time(dive[0].stamp) / ns_per_ms) else panic("it has a time")
    query.asked.0 <= day <= query.asked.1
  })

  counts = query.run("days").lines().filter_map(line => line.cut_text(": ").1?.cut(' ').0.to_int())
  expect counts[0] <= true_count <= counts.sum()
}

// The time from one reading to a later one. Rule 4 leaves it unknown across a power loss, unless
// both have times. Rule 12 makes it only a limit, unless a reading shows the diver at the surface.
fn surface_text(world: World, from: Printed, to: Printed) -> Text {
  interval = match (from.time, to.time) {
    (some(end), some(start)) => start - end
    _ if from.stamp.power_on == to.stamp.power_on =>
      (to.stamp.tick - from.stamp.tick) * 1000 / world.ticks_per_second
    else => return "unknown"
  }

  has_surfaced = world.sealed().any(sample => {
    sample.depth < 0.5 and position(from.stamp) < position(sample.stamp) < position(to.stamp)
  })

  "{if has_surfaced { "" } else { "at most " }}{duration_text((interval + 500) / 1000)}"
}

// Rule 11: the model's intervals take no notice of dates. The rest of the table stays as it was.
fn expect_surface_intervals(world: World, query: Query) {
  dives = logged_dives(world, query)
  var expected = rows(query.run("dives"))
  for edit row in expected {
    index = dives.find_where(dive => dive.start.stamp == at(row[0])) else panic("it counts")
    previous = dives.get(index - 1)
    row.insert(3, previous.map(dive => surface_text(world, dive.end, dives[index].start)) else "-")
  }

  expect rows(query.run("dives --surface")) == expected
}

// Each command that tells of the rate goes by the one in force, and `init` accepts only that.
fn expect_rate_in_force(world: World) {
  ticks = world.ticks_per_second.with_noun("tick", "ticks")
  expect ask("clock").lines()[0] == "{ticks} a second, give or take {world.tolerance} ppm"

  in_force = "--ticks-per-second {world.ticks_per_second} --tolerance {world.tolerance}"
  refused = failed(1, "that store was already made, with {in_force}")
  before = files.all()
  for ticks_per_second in [1, world.ticks_per_second] {
    for tolerance in tolerances {
      options = "--ticks-per-second {ticks_per_second} --tolerance {tolerance}"
      expect run_command("log init {options}")
        == if options == in_force { CommandResult {} } else { refused }
    }
  }

  expect files.all() == before
}

// Returns whether rule 5 applied.
fn expect_rules_kept(world: World, zone_name: Str) -> Bool {
  expect_readings_kept(world)
  in_use = expect_fixes_judged(world)
  listings = all_shown(zone_name)
  expect_lengths(world, "", world.dives(), listings[0])
  for listed in listings {
    expect_time_goes_forward(listed)
    for shown in listed { expect_no_invented_time(shown, in_use) }
  }

  if world.worst_drift() > world.tolerance or not in_use.all(fix => world.is_right(fix)) {
    return false
  }

  for shown in listings.flat_map(listed => listed) { expect_truth_in_range(shown, world) }
  for shown in listings[0] { expect_drift_corrected(shown, world, in_use) }
  expect_no_dive_missed(world, zone_name)
  true
}

test "the same readings give the same answers, however they're split and ordered" (seed: u64)
    with scenarios {
  set_time_limit(120s)
  with_history(seed, 0, (edit world, edit rng) => {
    // Each reading is dealt to one or two of the downloads.
    var downloads = List.filled(2 + rng.below(4), Download { lines: [] })
    for index, sample in world.samples {
      chosen = Set.of(List.filled_by(pick(edit rng, [1, 1, 2]), _ => rng.below(downloads.size)))
      for number in chosen { downloads[number].lines.push((index, sample.depth)) }
    }

    rng.shuffle(edit downloads)
    for _ in 0..3 { add_fix(edit world, edit rng) }
    for download in downloads { seal(edit world, download) }
    expect world.sealed().size == world.samples.size
    expect_readings_kept(world)
    expect_no_trace(world)
    for command in ["verify", "fixes"] { expect ok(command) == ok(command, store: "fresh") }
    for dive in world.dives() {
      query = "readings --dive {dive[0].stamp}"
      expect ask(query) == ask(query, store: "fresh")
    }
  })
}

test "any history of commands keeps the rules" (seed: u64) with scenarios {
  set_time_limit(120s)
  with_history(seed, 31, (edit world, edit rng) => {
    zone_name = pick(edit rng, zone_names)
    expect_rate_in_force(world)
    _ = expect_rules_kept(world, zone_name)
    expect_no_trace(world)

    // Once the diver has put things right, rule 5 applies, with no tolerance to spare.
    put_right(edit world)
    expect expect_rules_kept(world, zone_name)
  })
}

test "whatever the fixes, the options give the model's dives" (seed: u64) with scenarios {
  set_time_limit(120s)
  with_history(
    seed,
    23,
    (edit world, edit rng) => expect_dives_counted(world, Habit.draw(edit rng)),
  )
}

test "any account agrees with the model, and with the truth once the fixes are right" (seed: u64)
    with scenarios {
  set_time_limit(120s)
  with_history(seed, 23, (edit world, edit rng) => {
    queries = List.filled_by(4, _ => Query.draw(edit rng))
    for query in queries { expect_account(world, query) }

    put_right(edit world)
    for query in queries { expect_true_count_in_range(world, query) }
  })
}

test "any search's surface intervals agree with the model" (seed: u64) with scenarios {
  set_time_limit(120s)
  with_history(seed, 23, (edit world, edit rng) => {
    for _ in 0..4 { expect_surface_intervals(world, Query.draw(edit rng)) }
  })
}
