// Runs drawn histories of commands through the real main, and checks what it prints afterward
// against the rules in NOTES.md.
import random { Rng }
import time
import server/scenarios { run_command }
import ./fixes { Fix }
import ./main
import ./stamps { Stamp }
import ./world { Sample, Told, World, pick }

fn ok(arguments: Str, input: Str = "") -> Text {
  result = run_command(arguments, input: input)
  expect (result.exit_code, result.stderr) == (0, "")
  result.stdout
}

// The cells of a table whose columns are at least two spaces apart, without its headings.
fn rows(table: Str, headings: Int = 1) -> List<List<Text>> {
  table.lines()[headings..].map(line => {
    line.split_text("  ").filter(cell => not cell.is_blank()).map(cell => "{cell.trim()}")
  })
}

fn ms(text: Str) -> Int { (time.parse(text) else panic("that isn't a time")).ms() }

fn time_text(fix: Fix) -> Text { time.format_ms(Moment.from_ms(fix.time)) }

fn fix_line(fix: Fix) -> Text { "{fix.stamp.power_on},{fix.stamp.tick},{time_text(fix)}\n" }

fn reading_line(sample: Sample) -> Text {
  "{sample.stamp.power_on},{sample.stamp.tick},{sample.depth}"
}

fn position(stamp: Stamp) -> (Int, Int) { (stamp.power_on, stamp.tick) }

fn run_any_command(edit world: World, edit rng: Rng) {
  match rng.below(12) {
    0..=4 => seal(edit world, edit rng)
    5 | 6 => {
      fix = world.draw_fix(edit rng)
      _ = ok("log fix {fix.stamp} {time_text(fix)}")
      world.tell(fix)
    }
    7 => {
      var lines = ""
      for _ in 0..rng.below(5) {
        fix = world.draw_fix(edit rng)
        lines.add(fix_line(fix))
        world.tell(fix)
      }

      _ = ok("log add-fixes", lines)
    }
    8 | 9 => set_withdrawn(edit world, rng.below(world.told.size + 2), true)
    10 => set_withdrawn(edit world, rng.below(world.told.size + 2), false)
    else => set_tolerance(edit world, pick(edit rng, [0, 100, 10_000, 500_000]))
  }
}

fn set_withdrawn(edit world: World, number: Int, is_withdrawn: Bool) {
  result = run_command("log {if is_withdrawn { "withdraw" } else { "restore" }} {number}")
  exists = 1 <= number <= world.told.size
  expect result.exit_code == if exists { 0 } else { 1 }
  if exists { world.told[number - 1].is_withdrawn = is_withdrawn }
}

fn set_tolerance(edit world: World, tolerance: Int) {
  _ = ok("log tolerance {tolerance}")
  world.tolerance = tolerance
}

fn seal(edit world: World, edit rng: Rng) {
  download = world.draw_download(edit rng)
  result = run_command("log seal", input: world.csv(download))
  if world.seal(download) is some(added) {
    readings = added.with_noun("reading", "readings")
    expect result.exit_code == 0
    expect result.stdout.lines()[0]
      == "sealed {readings}, {download.lines.size - added} already stored"
  } else {
    expect (result.exit_code, result.stdout) == (1, "")
  }
}

// Rule 1, and the order in rule 2.
fn expect_readings_kept(world: World) {
  expect ok("log readings").lines()[1..].map(line => line.split(',').list()[..3].join(","))
    == world.sealed().map(reading_line)

  expect rows(ok("log dives")).map(row => (row[0], row[2])) == world.dives().map(dive => {
    deepest = dive.map(sample => sample.depth).max() else panic("a dive has a reading")
    ("{dive[0].stamp}", "{deepest.text().without_trailing_zeros()} m")
  })
}

// Rule 3: every fix is kept, and one is set aside just when it conflicts with its nearest neighbor
// on either side, among the earlier fixes that are in use. Returns the fixes that are in use.
fn expect_fixes_judged(world: World) -> List<Fix> {
  listed = rows(ok("log fixes"))
  expect listed.size == world.told.size
  var in_use = List<(Fix, Text)>()
  for index, Told { fix, is_withdrawn } in world.told {
    [number, stamp, shown_time, status] = listed[index] else panic("it has four columns")
    expect (number, stamp, ms(shown_time)) == ("{index + 1}", "{fix.stamp}", fix.time)

    place = in_use.count(((other, _)) => position(other.stamp) <= position(fix.stamp))
    reasons = in_use[max(place - 1, 0)..min(place + 1, in_use.size)].filter_map(
      ((other, name)) => world.reason(fix, other, name)
    )
    if is_withdrawn {
      expect status == "withdrawn"
    } else if reasons.is_empty() {
      expect status == "in use"
      in_use.insert(place, (fix, "fix {number} ({stamp} at {shown_time})"))
    } else {
      expect reasons.any(reason => status == "set aside: {reason}")
    }
  }

  in_use.map(((fix, _)) => fix)
}

// Rule 3: a new store that's only given the fixes that aren't withdrawn prints the same times. It
// gets its readings in one download, so the way that they arrived leaves no trace either.
fn expect_no_trace(world: World) {
  _ = ok("fresh init --ticks-per-second {world.ticks_per_second} --tolerance {world.tolerance}")
  _ = ok("fresh seal", world.sealed().map(sample => "{reading_line(sample)}\n").join(""))
  kept = world.told.filter(told => not told.is_withdrawn)
  _ = ok("fresh add-fixes", kept.map(told => fix_line(told.fix)).join(""))
  for query in ["readings", "dives", "clock"] { expect ok("log {query}") == ok("fresh {query}") }
}

test "any history of commands keeps the rules" (seed: u64) with scenarios {
  set_time_limit(120s)
  var rng = random.new(seed), world = World.draw(edit rng)
  scenarios.run(main.main, autostart: false, () => {
    _ = ok("log init --ticks-per-second {world.ticks_per_second}")
    for _ in 0..rng.below(32) { run_any_command(edit world, edit rng) }
    expect_readings_kept(world)
    _ = expect_fixes_judged(world)
    expect_no_trace(world)
  })
}
