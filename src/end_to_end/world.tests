// A made-up logger whose true times are known, and a plain model of what its store should hold. It
// follows NOTES.md, and uses none of the program's own logic.
import random { Rng }
import /src/fixes { Fix }
import /src/readings { Depth }
import /src/stamps { Stamp }

pub const ns_per_ms = 1_000_000
const ns_per_second = 1000 * ns_per_ms
const first_start = 1_799_190_000 * ns_per_second  // 2027-01-05T23:00:00Z

pub fn pick<T: Copy>(edit rng: Rng, choices: [T]) -> T { choices[rng.below(choices.size)] }

// One power-on. `start` is in nanoseconds since 1970, and `drift` in parts per million.
pub data Run { power_on: Int, start: Int, drift: Int, ticks: Int }

// A reading that the logger took.
pub data Sample { stamp: Stamp, depth: Depth, is_sealed: Bool = false }

// A fix that the store has been told of.
pub data Told { fix: Fix, is_withdrawn: Bool = false }

pub data World {
  ticks_per_second: Int,
  tolerance: Int = 10_000,
  runs: List<Run> = [],
  samples: List<Sample> = [],
  told: List<Told> = [],
}

pub fn World.draw(edit rng: Rng) -> World {
  var world = World { ticks_per_second: pick(edit rng, [1, 4, 1000]) }
  var start = first_start, power_on = rng.below(2)
  for _ in 0..1 + rng.below(5) {
    var tick = pick(edit rng, [0, 700]) * world.ticks_per_second
    for _ in 0..rng.below(8) {
      depth = pick<Depth>(edit rng, [-0.02, 0.499, 0.5, 3, 12.125])
      world.samples.push(Sample { stamp: Stamp { power_on, tick }, depth })
      tick += pick(edit rng, [0, 20, 300, 300, 4000]) * world.ticks_per_second + rng.below(2)
      if tick == world.samples[world.samples.size - 1].stamp.tick { tick += 1 }
    }

    drift = pick(edit rng, [0, 37, -100, 4000, -10_000, 10_000])
    world.runs.push(Run { power_on, start, drift, ticks: tick })
    start = world.true_time(Stamp { power_on, tick })
      + pick(edit rng, [0, 0, 45, 30_000, 200_000]) * ns_per_second
    power_on += pick(edit rng, [1, 1, 3])
  }

  world
}

// In nanoseconds since 1970.
pub fn World.true_time(self, stamp: Stamp) -> Int {
  run = @runs.first_where(run => run.power_on == stamp.power_on) else panic("it never ran")
  run.start + stamp.tick * (1_000_000 + run.drift) * (1000 / @ticks_per_second)
}

pub fn World.sealed(self) -> List<Sample> { @samples.filter(sample => sample.is_sealed) }

// Some of the samples, by their positions, each with the depth that the download gives it.
pub data Download { lines: List<(Int, Depth)> }

// It may skip a few readings or many, and may have a wrong depth.
pub fn World.draw_download(self, edit rng: Rng) -> Download {
  first = rng.below(@samples.size + 1)
  skip_one_in = pick(edit rng, [16, 16, 2])
  var lines = List<(Int, Depth)>()
  for index in first..min(first + 1 + rng.below(14), @samples.size) {
    if rng.below(skip_one_in) == 0 { continue }
    lines.push((index, if rng.below(24) == 0 { 7 } else { @samples[index].depth }))
  }

  Download { lines }
}

pub fn World.csv(self, download: Download) -> Text {
  download.lines
    .map(((index, depth)) => {
      stamp = @samples[index].stamp
      "{stamp.power_on},{stamp.tick},{depth}\n"
    })
    .join("")
}

// Returns how many readings were new, or none if the download has to be refused.
pub fn World.seal(edit self, download: Download) -> Int? {
  for (index, depth) in download.lines {
    if @samples[index].is_sealed and @samples[index].depth != depth { return none }
  }

  new_lines = download.lines.filter(line => not @samples[line.0].is_sealed)
  for (index, depth) in new_lines {
    @samples[index] = Sample { stamp: @samples[index].stamp, depth, is_sealed: true }
  }

  new_lines.size
}

// The sealed readings of each dive.
pub fn World.dives(self) -> List<List<Sample>> {
  sealed = @sealed()
  var dives = List<List<Sample>>()
  for index, sample in sealed {
    if sample.depth < 0.5 { continue }

    goes_on = sealed.get(index - 1) is some(previous)
      and previous.depth >= 0.5
      and previous.stamp.power_on == sample.stamp.power_on
      and sample.stamp.tick - previous.stamp.tick <= 5 * 60 * @ticks_per_second
    if not goes_on { dives.push([]) }
    dives[dives.size - 1].push(sample)
  }

  dives
}

// The options that say what counts as a dive.
pub data Habit { min_depth: Depth, join: Int }

pub fn Habit.draw(edit rng: Rng) -> Habit {
  Habit {
    min_depth: pick<Depth>(edit rng, [0, 0.501, 3, 3.001]),
    join: pick(edit rng, [0, 300, 320, 600, 4000, 86_400]),
  }
}

pub fn Habit.options(self) -> Text { "--min-depth {@min_depth} --join {@join}" }

// The sealed readings of each dive that counts.
pub fn World.counted_dives(self, habit: Habit) -> List<List<Sample>> {
  sealed = @sealed()
  kept = @dives().filter(dive => dive.any(sample => sample.depth >= habit.min_depth))
  var dives = List<List<Sample>>(), first = 0
  for index, part in kept {
    end = part[part.size - 1]
    goes_on = kept.get(index + 1) is some(next)
      and next[0].stamp.power_on == end.stamp.power_on
      and next[0].stamp.tick - end.stamp.tick <= habit.join * @ticks_per_second
    if goes_on { continue }

    from = sealed.find(kept[first][0]) else panic("it's sealed")
    to = sealed.find(end) else panic("it's sealed")
    dives.push(copy sealed[from..=to])
    first = index + 1
  }

  dives
}

// Most are right to within a second. It may be at a reading or anywhere else, or repeat an old fix.
pub fn World.draw_fix(self, edit rng: Rng) -> Fix {
  if rng.below(8) == 0 and rng.choice(@told) is some(told) { return told.fix }

  run = pick(edit rng, @runs)
  anywhere = Stamp { power_on: run.power_on, tick: rng.below(run.ticks + 1) }
  stamp = pick(edit rng, [anywhere, rng.choice(@samples)?.stamp else anywhere])
  error = if rng.below(4) == 0 {
    pick(edit rng, [-200_000_000, -60_000, -5000, 5000, 60_000, 200_000_000])
  } else {
    pick(edit rng, [-999, 0, 1000])
  }

  Fix { stamp, time: @true_time(stamp) / ns_per_ms + error }
}

pub fn World.is_right(self, fix: Fix) -> Bool {
  (fix.time * ns_per_ms - @true_time(fix.stamp)).abs() <= ns_per_second
}

pub fn World.tell(edit self, fix: Fix) {
  if not @told.any(told => told.fix == fix) { @told.push(Told { fix }) }
}

// The least tolerance that the clock kept within.
pub fn World.worst_drift(self) -> Int { @runs.map(run => run.drift.abs()).max() else 0 }

// Why two fixes can't both be used, in the program's words, where `other` names the second.
pub fn World.reason(self, a: Fix, b: Fix, other: Str) -> Text? {
  if a.stamp == b.stamp { return "{other} gives that tick another time" }

  is_a_first = (a.stamp.power_on, a.stamp.tick) < (b.stamp.power_on, b.stamp.tick)
  (from, to) = if is_a_first { (a, b) } else { (b, a) }
  if to.time < from.time { return "time would run backward between it and {other}" }

  ticks = @known_ticks(from.stamp, to.stamp)
  between = "for the {ticks.with_noun("tick", "ticks")} between it and {other}"
  shortest = (ticks * (1_000_000 - @tolerance)).floor_div(@ticks_per_second * 1000)
  longest = (ticks * (1_000_000 + @tolerance)).ceil_div(@ticks_per_second * 1000)
  if to.time - from.time < shortest - 2000 { return "too little time {between}" }
  if to.time - from.time > longest + 2000 and from.stamp.power_on == to.stamp.power_on {
    return "too much time {between}"
  }

  none
}

// The ticks that the sealed readings show to have passed from one stamp to a later one.
fn World.known_ticks(self, from: Stamp, to: Stamp) -> Int {
  var ticks = 0
  for power_on in from.power_on..=to.power_on {
    last_reading = @sealed().last_where(sample => sample.stamp.power_on == power_on)?.stamp.tick
    start = if power_on == from.power_on { from.tick } else { 0 }
    end = if power_on == to.power_on { to.tick } else { last_reading else 0 }
    ticks += max(end - start, 0)
  }

  ticks
}
