import ./helpers { at, fix_at }

// Power-ons 1 to 4 each ran for 1,000 ticks of a second, give or take 1%.
fn timeline_with(offered: [Fix]) -> Timeline {
  odometer = Odometer([at("1:1000"), at("2:1000"), at("3:1000"), at("4:1000")])
  var timeline = Timeline(odometer, Rate { ticks_per_second: 1, tolerance: 10_000 })
  for fix in offered { expect timeline.offer(fix) is none }
  timeline
}

// Offers the two fixes in both orders, and expects the same conflict whichever comes second.
fn expect_conflict(a: Fix, b: Fix, conflict: Conflict) {
  (first, second) = each((a, b), (b, a))
  var timeline = timeline_with([first])
  expect timeline.offer(second) == Objection { other: first, conflict }
  expect timeline.fixes == [first]
}

test "fixes are kept in the logger's order, however they arrive" {
  a = fix_at("1:0", 0)
  b = fix_at("1:900", 900)
  c = fix_at("3:5", 9000)
  expect timeline_with(each([a, b, c], [c, b, a], [c, a, b])).fixes == [a, b, c]
}

test "a fix that would make time run backward is set aside" {
  expect_conflict(fix_at("1:10", 500), fix_at(each("1:11", "2:0", "9:0"), 499), :backward)
}

test "a tick can't have two times" {
  expect_conflict(fix_at("1:10", 500), fix_at("1:10", 501), :same_tick)
}

test "a fix has to leave time for the power-ons before it" {
  _ = timeline_with([fix_at("1:0", 0), fix_at("3:0", 1978)])
  expect_conflict(fix_at("1:0", 0), fix_at("3:0", 1977), :too_soon(2000))
}

test "drift is allowed up to the tolerance and the slack" {
  _ = timeline_with([fix_at("1:0", 0), fix_at("1:1000", each(988, 1012))])
  expect_conflict(fix_at("1:0", 0), fix_at("1:1000", 987), :too_soon(1000))
  expect_conflict(fix_at("1:0", 0), fix_at("1:1000", 1013), :too_late(1000))
}

test "the logger may lie dead for years" {
  expect timeline_with([fix_at("1:0", 0), fix_at("2:0", 1_000_000_000)]).fixes.size == 2
}

test "one fix times its whole power-on, with a margin that grows" {
  timeline = timeline_with([fix_at("2:500", 10_000)])
  expect timeline.place(at("2:500")) == :timed(10_000_000, 9_998_000, 10_002_000)
  expect timeline.place(at("2:0")) == :timed(9_500_000, 9_493_000, 9_507_000)
  expect timeline.place(at("2:1000")) == :timed(10_500_000, 10_493_000, 10_507_000)
}

test "drift is corrected between fixes and beyond them" {
  timeline = timeline_with([fix_at("1:100", 1000), fix_at("1:600", 1504)])
  expect timeline.drift(1) == 8000
  expect timeline.place(at("1:350")).time() == 1_252_000
  expect timeline.place(at("1:1000")).time() == 1_907_200
  expect timeline.place(at("1:0")).time() == 899_200
}

test "a second's error between close fixes isn't taken for drift" {
  timeline = timeline_with([fix_at("1:0", 0), fix_at("1:10", 11)])
  expect timeline.drift(1) == 0 and timeline.drift(2) is none
  expect timeline.place(at("1:1000")).time() == 1_001_000
}

test "a power-on with no fix is bounded by its neighbors, less the time that they ran" {
  timeline = timeline_with([fix_at("1:0", 0), fix_at("4:100", 100_000)])
  expect timeline.place(at("2:0")) == :bounded(988_000, 97_923_000)
  expect timeline.place(at("3:1000")) == :bounded(2_968_000, 99_903_000)
}

test "without a fix on both sides, a power-on is unplaced" {
  expect timeline_with([]).place(at("2:0")) == :unplaced(none, none)

  timeline = timeline_with([fix_at("2:0", 5000)])
  expect timeline.place(at("1:0")) == :unplaced(none, 4_012_000)
  expect timeline.place(at("3:0")) == :unplaced(5_988_000, none)
}

test "two power-ons don't overlap when their fixes leave little room" {
  timeline = timeline_with([fix_at("1:0", 0), fix_at("2:1000", 1990)])
  expect timeline.place(at("1:1000")).time() == 995_000
  expect timeline.place(at("2:0")).time() == 995_000
}

// A few round numbers, so that generated fixes often tie or nearly conflict.
type Small = Int where 0 <= it <= 4
type Error = Int where -4 <= it <= 4
data Guess { power_on: Small, quarter: Small, seconds_dead: Small, error: Error }

test "whatever fixes are offered, no time runs backward" (guesses: List<Guess>) {
  var timeline = timeline_with([])
  for guess in guesses {
    tick = guess.quarter * 300
    seconds = guess.power_on * (1000 + guess.seconds_dead.pow(3)) + tick + guess.error * 3
    _ = timeline.offer(fix_at("{guess.power_on}:{tick}", seconds))
  }

  var last_time = Int.min_value(), not_before = Int.min_value()
  for power_on in 1..=4 {
    for tick in [0, 1, 299, 300, 301, 599, 600, 899, 900, 999, 1000] {
      placed = timeline.place(Stamp { power_on, tick })
      expect (placed is :timed(_, _, _))
        == timeline.fixes.any(fix => fix.stamp.power_on == power_on)

      not_before = max(not_before, placed.earliest() else not_before)
      if placed.latest() is some(latest) { expect not_before <= latest }
      if placed.time() is some(time) {
        expect last_time <= time
        last_time = time
      }
    }
  }
}

// What really happened between one reading and the next.
data Step {
  ticks: u16,
  pace: Pace,
  ms_dead: u32?,         // The battery died first, for this long.
  fix_error: FixError?,  // The logger got a fix at the reading, which was out by this much.
}

type Pace = Int where -10 <= it <= 10  // A tick took 1,000 ms and this many more.
type FixError = Int where 0 <= it <= 1000

test "the true time is in every range, and true fixes are all used" (
  steps: List<Step>,
  is_newest_first: Bool,
) {
  var stamp = at("0:0"), now = 0, truth = List<(Stamp, Int)>(), offered = List<Fix>()
  for step in steps {
    if step.ms_dead is some(dead) {
      stamp = Stamp { power_on: stamp.power_on + 1, tick: 0 }
      now += dead
    }

    ticks = Int(step.ticks) + 3  // Three ticks are enough to keep the fixes' errors from crossing.
    stamp.tick += ticks
    now += ticks * (1000 + step.pace)
    truth.push((stamp, now))
    if step.fix_error is some(error) { offered.push(Fix { stamp, time: now + 2 * error - 1000 }) }
  }

  odometer = Odometer(truth.map(point => point.0))
  var timeline = Timeline(odometer, Rate { ticks_per_second: 1, tolerance: 10_000 })
  if is_newest_first { offered.reverse() }
  for fix in offered { expect timeline.offer(fix) is none }
  for (reading, true_time) in truth {
    placed = timeline.place(reading)
    expect (placed.earliest() else true_time) <= true_time <= (placed.latest() else true_time)
  }
}
