// Clock fixes, and the rule for whether two of them can both be right.
import bytes { Bytes }
import time
import ./odometer { Odometer, Ticks }
import ./rates { Rate }
import ./stamps { Stamp }

// Milliseconds since 1970, in the years 0 to 9999.
pub type FixTime = Int where time.min_millis <= it <= time.max_millis

// The logger learned that it was `time` at `stamp`.
pub data Fix { stamp: Stamp, time: FixTime }

pub Fix is Bytes

// A fix is trusted to within a second either way, since it lands somewhere inside a tick and may be
// cut to a whole second. So the time between two fixes can be out by this many milliseconds.
pub const slack = 2000

pub type Conflict =
  | same_tick        // They give one tick two times.
  | backward         // The later stamp has the earlier time.
  | too_soon(Ticks)  // These ticks, which lie between them, don't fit in the time between them.
  | too_late(Ticks)  // They're in one power-on, and these ticks can't fill the time between them.

pub fn conflict(earlier: Fix, later: Fix, odometer: Odometer, rate: Rate) -> Conflict? {
  require not later.stamp.is_before(earlier.stamp)
  claim never panics
  claim (result == :backward) == (earlier.stamp != later.stamp and later.time < earlier.time)
  claim (result == :same_tick) == (earlier.stamp == later.stamp)

  // Otherwise they conflict if the clock would have had to leave its tolerance, even with each fix
  // out by a second. The extra millisecond is for rounding.
  spec between = odometer.ticks_between(earlier.stamp, later.stamp)
  spec apart = later.time - earlier.time
  claim (result is some(:too_soon(_)))
    == (apart >= 0 and rate.millionths(apart + 2001) <= between * (1_000_000 - rate.tolerance))
  claim (result is some(:too_late(_)))
    == (earlier.stamp.power_on == later.stamp.power_on
      and between > 0
      and rate.millionths(apart - 2001) >= between * (1_000_000 + rate.tolerance))
  claim if result is some(:too_soon(ticks) | :too_late(ticks)) { ticks == between }

  if earlier.stamp == later.stamp { return :same_tick }

  elapsed = later.time - earlier.time
  if elapsed < 0 { return :backward }

  ticks = odometer.ticks_between(earlier.stamp, later.stamp)
  if elapsed < rate.shortest(ticks) - slack { return :too_soon(ticks) }

  // Between power-ons, the logger may have been dead for any time.
  is_one_power_on = earlier.stamp.power_on == later.stamp.power_on
  if is_one_power_on and elapsed > rate.longest(ticks) + slack { return :too_late(ticks) }

  none
}

// Whether the time between two fixes has room for their ticks, with no help from the slack.
pub fn is_long_enough(earlier: Fix, later: Fix, odometer: Odometer, rate: Rate) -> Bool {
  require not later.stamp.is_before(earlier.stamp)
  claim never panics
  claim result
    == (rate.millionths(later.time - earlier.time)
      >= odometer.ticks_between(earlier.stamp, later.stamp) * (1_000_000 - rate.tolerance))

  ticks = odometer.ticks_between(earlier.stamp, later.stamp)
  later.time - earlier.time >= rate.elapsed(ticks, -rate.tolerance, :ceiling)
}

// Whether their ticks, or a dead battery, can fill the time between them with no help from the
// slack.
pub fn is_short_enough(earlier: Fix, later: Fix, rate: Rate) -> Bool {
  require not later.stamp.is_before(earlier.stamp)
  claim never panics
  claim result
    == (earlier.stamp.power_on != later.stamp.power_on
      or rate.millionths(later.time - earlier.time)
        <= (later.stamp.tick - earlier.stamp.tick) * (1_000_000 + rate.tolerance))

  if earlier.stamp.power_on != later.stamp.power_on { return true }
  later.time - earlier.time
    <= rate.elapsed(later.stamp.tick - earlier.stamp.tick, rate.tolerance, :floor)
}
