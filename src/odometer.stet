// Counts the ticks that the logger is known to have run, across all of its power-ons. It may have
// run on after its last reading, and lain dead for any time, so these counts are lower limits.
import ./stamps { PowerOn, Stamp, Tick, max_ticks }

// `total` is the ticks run from the start of the first power-on to the end of this one.
data Lap { power_on: PowerOn, total: Tick }

pub type Odometer { laps: List<Lap> = [] }

pub type Ticks = Int where 0 <= it <= 2 * max_ticks

// The power-ons add up to more than `max_ticks`.
pub data TooManyTicks {}

// `ends` are stamps in the logger's order, and include the last reading of each power-on.
pub fn Odometer.new(ends: [Stamp]) -> Odometer {
  var odometer = Odometer {}, total: Tick = 0
  for stamps in ends.chunks_by(stamp => stamp.power_on) {
    last = stamps[stamps.size - 1]
    total = Tick.of(total + last.tick) else fail TooManyTicks {}
    odometer.laps.push(Lap { power_on: last.power_on, total })
  }

  odometer
}

// The power-ons that have readings, in order.
pub fn Odometer.power_ons(self) -> List<PowerOn> { @laps.map(lap => lap.power_on) }

// The ticks run in all the power-ons whose numbers are lower than this.
fn Odometer.ticks_before(self, power_on: Int) -> Tick {
  earlier = @laps.partition_point(lap => lap.power_on < power_on)
  if earlier == 0 { 0 } else { @laps[earlier - 1].total }
}

// The tick of a power-on's last reading, or 0 if it has none.
pub fn Odometer.length(self, power_on: PowerOn) -> Tick {
  @ticks_before(power_on + 1) - @ticks_before(power_on)
}

// The ticks that are known to have passed from one stamp to a later one.
pub fn Odometer.ticks_between(self, from: Stamp, to: Stamp) -> Ticks {
  require not to.is_before(from)

  if from.power_on == to.power_on { return to.tick - from.tick }

  // A fix may come after its power-on's last reading.
  rest_of_first = max(@length(from.power_on) - from.tick, 0)
  whole_power_ons = @ticks_before(to.power_on) - @ticks_before(from.power_on + 1)
  rest_of_first + whole_power_ons + to.tick
}
