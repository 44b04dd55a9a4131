// How long a number of ticks can take in real time. All times are in milliseconds.
import bytes { Bytes }
import ./odometer { Ticks }

pub type TicksPerSecond = Int where 1 <= it <= 1_000_000

// How much longer or shorter a tick may be than it should, in parts per million.
pub type Tolerance = Int where 0 <= it <= 500_000

pub data Rate { ticks_per_second: TicksPerSecond, tolerance: Tolerance }

pub Rate is Bytes

pub type Elapsed = Int where 0 <= it <= 3_000_000_000_000_000_000

// The time that these ticks take if the clock doesn't drift.
pub fn Rate.nominal(self, ticks: Ticks) -> Elapsed { @scale(ticks, 1_000_000, :floor) }

pub fn Rate.shortest(self, ticks: Ticks) -> Elapsed {
  @scale(ticks, 1_000_000 - @tolerance, :floor)
}

pub fn Rate.longest(self, ticks: Ticks) -> Elapsed {
  @scale(ticks, 1_000_000 + @tolerance, :ceiling)
}

fn Rate.scale(self, ticks: Ticks, millionths: Int, rounding: Round) -> Elapsed {
  ticks.mul_div(millionths, @ticks_per_second * 1000, rounding)
    else panic("max_ticks keeps this in range")
}

test "limits are rounded outward" {
  rate = Rate { ticks_per_second: 3, tolerance: 10_000 }
  expect (rate.shortest(300), rate.nominal(300), rate.longest(300)) == (99_000, 100_000, 101_000)
  expect (rate.shortest(2), rate.longest(2)) == (660, 674)
}

test "any count of ticks has limits around its nominal time" (rate: Rate, ticks: Ticks) {
  expect rate.shortest(ticks) <= rate.nominal(ticks) <= rate.longest(ticks)
}
