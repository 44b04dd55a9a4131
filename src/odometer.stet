// Counts the ticks that the logger is known to have run, across all of its power-ons. It may have
// run on after its last reading, and lain dead for any time, so these counts are lower limits.
part proofs/odometer

import ./stamps { PowerOn, Stamp, Tick, max_ticks }

// `total` is the ticks run from the start of the first power-on to the end of this one.
data Lap { power_on: PowerOn, total: Tick }

pub type Odometer { laps: List<Lap> = [] }
  claim every j in 0..@laps.size {
    every i in 0..j {
      @laps[i].power_on < @laps[j].power_on and @laps[i].total <= @laps[j].total
    }
  }

pub type Ticks = Int where 0 <= it <= 2 * max_ticks

// The power-ons add up to more than `max_ticks`.
pub data TooManyTicks {}

// `ends` are stamps in the logger's order, and include the last reading of each power-on.
pub fn Odometer.new(ends: [Stamp]) -> Odometer {
  require every i in 1..ends.size { ends[i - 1].power_on <= ends[i].power_on }
  claim if succeeds {
    every power_on: PowerOn { result.length(power_on) == last_tick(ends, power_on) }
  }

  var laps = List<Lap>(), total: Tick = 0
  for index, end in ends {
    invariant every lap in laps {
      lap.total <= total and (index == ends.size or lap.power_on < ends[index].power_on)
    }

    invariant total == (laps.last()?.total else 0)
    invariant every power_on: PowerOn {
      lap_length(laps, power_on)
        == if ends.get(index)?.power_on == power_on {
          0
        } else {
          last_tick(ends[..index], power_on)
        }
    }

    if ends.get(index + 1)?.power_on == end.power_on { continue }
    total = Tick.of(total + end.tick) else fail TooManyTicks {}
    laps.push(Lap { power_on: end.power_on, total })
  }

  odometer = Odometer { laps }
  prove every power_on: PowerOn {
    odometer.length(power_on) == lap_length(odometer.laps, power_on)
  } by {
    length_is_lap_length(odometer, power_on)
  }

  odometer
}

// The tick of the last of these stamps that's in a power-on, or 0 if none is.
pub spec fn last_tick(stamps: [Stamp], power_on: PowerOn) -> Tick {
  last = stamps.last() else return 0
  if last.power_on == power_on { last.tick } else { last_tick(stamps[..stamps.size - 1], power_on) }
}

// The power-ons that have readings, in order.
pub fn Odometer.power_ons(self) -> List<PowerOn> { @laps.map(lap => lap.power_on) }

// The ticks run in all the power-ons whose numbers are lower than this.
fn Odometer.ticks_before(self, power_on: Int) -> Tick {
  claim never panics
  claim every lap in @laps {
    if lap.power_on < power_on { lap.total <= result }
  }

  claim result == 0 or any lap in @laps { lap.power_on < power_on and lap.total == result }

  earlier = @laps.partition_point(lap => lap.power_on < power_on)
  if earlier == 0 { 0 } else { @laps[earlier - 1].total }
}

// The tick of a power-on's last reading, or 0 if it has none.
pub fn Odometer.length(self, power_on: PowerOn) -> Tick {
  claim never panics

  @ticks_before(power_on + 1) - @ticks_before(power_on)
}

pub fn Odometer.has_reached(self, stamp: Stamp) -> Bool { stamp.tick <= @length(stamp.power_on) }

// The ticks that are known to have passed from one stamp to a later one.
pub fn Odometer.ticks_between(self, from: Stamp, to: Stamp) -> Ticks {
  require not to.is_before(from)
  claim never panics
  claim result
    == if from.power_on == to.power_on {
      to.tick - from.tick
    } else {
      max(@length(from.power_on) - from.tick, 0)
        + @total_length(from.power_on + 1, to.power_on)
        + to.tick
    }

  if from.power_on == to.power_on { return to.tick - from.tick }

  // A fix may come after its power-on's last reading.
  rest_of_first = max(@length(from.power_on) - from.tick, 0)
  whole_power_ons = @ticks_before(to.power_on) - @ticks_before(from.power_on + 1)
  rest_of_first + whole_power_ons + to.tick
}

// The lengths of the power-ons from `first` up to `end`, added one at a time.
spec fn Odometer.total_length(self, first: PowerOn, end: PowerOn) -> Int {
  decreases end
  claim if first <= end { result == @ticks_before(end) - @ticks_before(first) }

  if end <= first { 0 } else { @total_length(first, end - 1) + @length(end - 1) }
}
