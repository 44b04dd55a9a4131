// How long a number of ticks can take in real time. All times are in milliseconds.
import bytes { Bytes }
import ./odometer { Ticks }

pub type TicksPerSecond = Int where 1 <= it <= 1_000_000

// How much longer or shorter a tick may be than it should, in parts per million.
pub type Tolerance = Int where 0 <= it <= 500_000

pub data Rate { ticks_per_second: TicksPerSecond, tolerance: Tolerance }

pub Rate is Bytes

pub type Elapsed = Int where 0 <= it <= 3_000_000_000_000_000_000

// How much longer a tick takes than it should, in parts per million. A slow clock's is positive.
pub type Drift = Int where -500_000 <= it <= 500_000

pub fn Rate.elapsed(self, ticks: Ticks, drift: Drift = 0, rounding: Round = :floor) -> Elapsed {
  claim never panics

  ticks.mul_div(1_000_000 + drift, @ticks_per_second * 1000, rounding)
    else panic("max_ticks keeps this in range")
}

pub fn Rate.shortest(self, ticks: Ticks) -> Elapsed { @elapsed(ticks, -@tolerance, :floor) }

pub fn Rate.longest(self, ticks: Ticks) -> Elapsed { @elapsed(ticks, @tolerance, :ceiling) }

// A tick may be far under a millisecond, so proofs measure real time in millionths of a tick.
pub spec fn Rate.millionths(self, ms: Int) -> Int { ms * (@ticks_per_second * 1000) }

pub proof fn limits_are_safe(rate: Rate, ticks: Ticks) {
  claim rate.millionths(rate.shortest(ticks)) <= ticks * (1_000_000 - rate.tolerance)
  claim rate.millionths(rate.longest(ticks)) >= ticks * (1_000_000 + rate.tolerance)
}

pub proof fn limits_add_up(rate: Rate, a: Ticks, b: Ticks, both: Ticks) {
  require both == a + b
  claim rate.shortest(a) + rate.shortest(b) <= rate.shortest(both)
  claim rate.longest(both) <= rate.longest(a) + rate.longest(b)
}

pub proof fn more_ticks_take_longer(rate: Rate, fewer: Ticks, more: Ticks, drift: Drift) {
  require fewer <= more
  claim rate.elapsed(fewer, drift) <= rate.elapsed(more, drift)
  claim rate.shortest(fewer) <= rate.shortest(more) and rate.longest(fewer) <= rate.longest(more)
}

pub proof fn limits_are_in_order(rate: Rate, ticks: Ticks) {
  claim rate.shortest(ticks) <= rate.longest(ticks)
}

// The drift within the tolerance that comes closest to making `ticks` take `elapsed`.
pub fn Rate.closest_drift(self, ticks: Ticks, elapsed: Int) -> Drift {
  claim never panics

  if elapsed <= @shortest(ticks) { return -@tolerance }
  if elapsed >= @longest(ticks) { return @tolerance }

  prove elapsed * (@ticks_per_second * 1000) >= ticks * (1_000_000 - @tolerance)
  prove elapsed * (@ticks_per_second * 1000) <= ticks * (1_000_000 + @tolerance)
  millionths = elapsed.mul_div(@ticks_per_second * 1000, ticks, :half_even)
    else panic("it's between the limits, which differ")
  millionths - 1_000_000
}

test "limits are rounded outward" {
  rate = Rate { ticks_per_second: 3, tolerance: 10_000 }
  expect (rate.shortest(300), rate.elapsed(300), rate.longest(300)) == (99_000, 100_000, 101_000)
  expect (rate.shortest(2), rate.longest(2)) == (660, 674)
}

test "any count of ticks has limits around its nominal time" (rate: Rate, ticks: Ticks) {
  expect rate.shortest(ticks) <= rate.elapsed(ticks) <= rate.longest(ticks)
}

test "the closest drift is within the tolerance" (rate: Rate, ticks: Ticks, elapsed: Int) {
  expect rate.closest_drift(ticks, elapsed).abs() <= rate.tolerance
}
