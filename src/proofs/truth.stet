// How a timeline compares with what really happened. None of this runs.
part of timeline

// A real time, in millionths of a nominal tick since 1970.
spec data Instant { millionths: Int }

// What's assumed of the logger, where `truth` gives the real time of each stamp. It counts no ticks
// across power-ons, so that a mistake in the odometer's count can't be in here too.
spec fn is_true_of(timeline: Timeline, truth: fn(Stamp) -> Instant) -> Bool {
  keeps_within_tolerance(timeline.rate, truth)
    and (every stamp: Stamp {
      if timeline.odometer.has_reached(stamp) { precedes_later_power_ons(stamp, truth) }
    })
    and every fix in timeline.fixes { is_right(fix, timeline.rate, truth) }
}

spec fn keeps_within_tolerance(rate: Rate, truth: fn(Stamp) -> Instant) -> Bool {
  every from: Stamp, to: Stamp {
    if from.power_on == to.power_on and from.tick <= to.tick {
      (to.tick - from.tick) * (1_000_000 - rate.tolerance)
        <= truth(to).millionths - truth(from).millionths
        <= (to.tick - from.tick) * (1_000_000 + rate.tolerance)
    }
  }
}

spec fn precedes_later_power_ons(stamp: Stamp, truth: fn(Stamp) -> Instant) -> Bool {
  every later: Stamp {
    if stamp.power_on < later.power_on { truth(stamp).millionths <= truth(later).millionths }
  }
}

// The logger did get to the fix's stamp, within a second of the fix's time.
spec fn is_right(fix: Fix, rate: Rate, truth: fn(Stamp) -> Instant) -> Bool {
  precedes_later_power_ons(fix.stamp, truth)
    and rate.millionths(fix.time - 1000)
      <= truth(fix.stamp).millionths
      <= rate.millionths(fix.time + 1000)
}

// If each fix in use is within a second of the truth, and the clock kept within its tolerance, then
// a stamp's true time is inside its limits. That takes every sealed tick to be one that the logger
// reached, so it says nothing once a wild tick has been sealed.
pub proof fn limits_hold_the_true_time(
  timeline: Timeline,
  stamp: Stamp,
  truth: fn(Stamp) -> Instant,
) {
  require timeline.odometer.has_reached(stamp), is_true_of(timeline, truth)
  claim is_within(
    timeline.place(stamp).earliest(),
    timeline.place(stamp).latest(),
    timeline.rate,
    truth(stamp),
  )

  (rate, index) = (timeline.rate, timeline.count_up_to(stamp))
  if timeline.fixes.get(index - 1) is some(fix) {
    takes_its_time(timeline, fix.stamp, stamp, truth)
    ticks = timeline.odometer.ticks_between(fix.stamp, stamp)
    prove rate.millionths(fix.time + rate.shortest(ticks) - slack) <= truth(stamp).millionths
    prove if fix.stamp.power_on == stamp.power_on {
      truth(stamp).millionths <= rate.millionths(fix.time + rate.longest(ticks) + slack)
    }
  }

  if timeline.fixes.get(index) is some(fix) {
    takes_its_time(timeline, stamp, fix.stamp, truth)
    ticks = timeline.odometer.ticks_between(stamp, fix.stamp)
    prove truth(stamp).millionths <= rate.millionths(fix.time - rate.shortest(ticks) + slack)
    prove if fix.stamp.power_on == stamp.power_on {
      rate.millionths(fix.time - rate.longest(ticks) - slack) <= truth(stamp).millionths
    }
  }
}

spec fn is_within(earliest: Int?, latest: Int?, rate: Rate, instant: Instant) -> Bool {
  (if earliest is some(ms) { rate.millionths(ms) <= instant.millionths })
    and (if latest is some(ms) { instant.millionths <= rate.millionths(ms) })
}

// Two fixes that are right are never blamed on the clock. They can only conflict if they're so
// close that their own errors cross.
pub proof fn right_fixes_agree(
  timeline: Timeline,
  earlier: Fix,
  later: Fix,
  truth: fn(Stamp) -> Instant,
) {
  require is_true_of(timeline, truth), earlier.stamp.is_before(later.stamp)
  require is_right(earlier, timeline.rate, truth), is_right(later, timeline.rate, truth)
  claim if timeline.conflict_between(earlier, later) is some(conflict) {
    conflict is :backward
      and truth(later.stamp).millionths - truth(earlier.stamp).millionths
        < timeline.rate.millionths(2000)
  }

  takes_its_time(timeline, earlier.stamp, later.stamp, truth)
}

// The limits on the time between two stamps are right, however many power-ons lie between them.
proof fn takes_its_time(timeline: Timeline, from: Stamp, to: Stamp, truth: fn(Stamp) -> Instant) {
  require is_true_of(timeline, truth), precedes_later_power_ons(from, truth), not to.is_before(from)

  spec ticks = timeline.odometer.ticks_between(from, to)
  spec taken = truth(to).millionths - truth(from).millionths
  claim timeline.rate.millionths(timeline.rate.shortest(ticks)) <= taken
  claim if from.power_on == to.power_on {
    taken <= timeline.rate.millionths(timeline.rate.longest(ticks))
  }

  count_is_not_too_high(timeline, from, to, truth, -timeline.rate.tolerance)

  // Turning the count into milliseconds only widens the limits.
  rates.limits_are_safe(timeline.rate, ticks)
}

spec fn is_no_faster_than(drift: Drift, truth: fn(Stamp) -> Instant) -> Bool {
  every from: Stamp, to: Stamp {
    if from.power_on == to.power_on and from.tick <= to.tick {
      (to.tick - from.tick) * (1_000_000 + drift) <= truth(to).millionths - truth(from).millionths
    }
  }
}

proof fn count_is_not_too_high(
  timeline: Timeline,
  from: Stamp,
  to: Stamp,
  truth: fn(Stamp) -> Instant,
  fastest: Drift,
) {
  require is_true_of(timeline, truth), precedes_later_power_ons(from, truth), not to.is_before(from)
  require is_no_faster_than(fastest, truth)
  decreases to.power_on
  claim timeline.odometer.ticks_between(from, to) * (1_000_000 + fastest)
    <= truth(to).millionths - truth(from).millionths

  if from.power_on < to.power_on {
    start = Stamp { power_on: to.power_on, tick: 0 }
    end = Stamp { power_on: to.power_on - 1, tick: timeline.odometer.length(to.power_on - 1) }
    prove to.tick * (1_000_000 + fastest) <= truth(to).millionths - truth(start).millionths

    // Count to the end of the power-on before, which can't be after this one's start.
    if not end.is_before(from) { count_is_not_too_high(timeline, from, end, truth, fastest) }
  }
}

// The assumptions don't contradict each other. A perfect clock meets them, if it's started afresh
// every `period` ticks.
pub proof fn a_perfect_clock_fits(timeline: Timeline, period: Int) {
  require every power_on: PowerOn { timeline.odometer.length(power_on) <= period }
  require every fix in timeline.fixes {
    fix.stamp.tick <= period
      and timeline.rate.millionths(fix.time) == perfect_clock(fix.stamp, period).millionths
  }

  claim is_true_of(timeline, stamp => perfect_clock(stamp, period))
}

spec fn perfect_clock(stamp: Stamp, period: Int) -> Instant {
  Instant { millionths: (stamp.power_on * period + stamp.tick) * 1_000_000 }
}
