// The proof that a timeline's times never run backward. None of this runs.
part of timeline

// A later stamp never gets an earlier time, and is never put wholly before an earlier stamp.
pub proof fn time_never_runs_backward(timeline: Timeline, first: Stamp, second: Stamp) {
  require timeline.odometer.has_reached(first), timeline.odometer.has_reached(second)
  require not second.is_before(first)
  claim in_order(timeline.place(first), timeline.place(second))

  (i, j) = (timeline.count_up_to(first), timeline.count_up_to(second))

  // Either the same two fixes surround both stamps, or a fix comes between them.
  if i == j {
    in_order_between_fixes(timeline, first, second)
  } else {
    stays_between_fixes(timeline, first)
    stays_between_fixes(timeline, second)
  }
}

spec fn in_order(first: Placement, second: Placement) -> Bool {
  at_most(first.time(), second.time()) and at_most(first.earliest(), second.latest())
}

// True if either is unknown.
spec fn at_most(a: Int?, b: Int?) -> Bool {
  if (a, b) is (some(low), some(high)) { low <= high }
}

proof fn stays_between_fixes(timeline: Timeline, stamp: Stamp) {
  require timeline.odometer.has_reached(stamp)
  claim at_most(timeline.before(stamp)?.time, timeline.place(stamp).time())
  claim at_most(timeline.before(stamp)?.time, timeline.place(stamp).latest())
  claim at_most(timeline.place(stamp).time(), timeline.after(stamp)?.time)
  claim at_most(timeline.place(stamp).earliest(), timeline.after(stamp)?.time)

  neighbors_agree(timeline, stamp)
}

proof fn in_order_between_fixes(timeline: Timeline, first: Stamp, second: Stamp) {
  require timeline.odometer.has_reached(first), timeline.odometer.has_reached(second)
  require not second.is_before(first), timeline.count_up_to(first) == timeline.count_up_to(second)
  claim in_order(timeline.place(first), timeline.place(second))

  neighbors_agree(timeline, first)
  neighbors_agree(timeline, second)
  (before_1, after_1) = (timeline.before(first), timeline.after(first))
  (before_2, after_2) = (timeline.before(second), timeline.after(second))
  (drift_1, drift_2) =
    (timeline.drift(first.power_on) else 0, timeline.drift(second.power_on) else 0)

  limits_move_on(before_1, after_1, before_2, after_2, timeline.rate)
  best_time_moves_on(before_1, after_1, before_2, after_2, timeline.rate, drift_1, drift_2)
}

// How the neighbors of a stamp compare with those of a later one that's between the same fixes.
spec fn moves_on(
  before_1: Neighbor?,
  after_1: Neighbor?,
  before_2: Neighbor?,
  after_2: Neighbor?,
) -> Bool {
  is_no_farther(before_1, before_2)
    and is_no_farther(after_2, after_1)
    and (if (before_1, after_1, before_2, after_2) is (some(b1), some(a1), some(b2), some(a2)) {
      b1.time <= a1.time
        and b1.ticks + a1.ticks == b2.ticks + a2.ticks
        and (b1.is_same_power_on and a1.is_same_power_on)
          == (b2.is_same_power_on and a2.is_same_power_on)
    })
}

spec fn is_no_farther(near: Neighbor?, far: Neighbor?) -> Bool {
  (some(a), some(b)) = (near, far) else return near is none and far is none
  a.time == b.time and a.ticks <= b.ticks and (a.is_same_power_on or not b.is_same_power_on)
}

proof fn limits_move_on(
  before_1: Neighbor?,
  after_1: Neighbor?,
  before_2: Neighbor?,
  after_2: Neighbor?,
  rate: Rate,
) {
  require moves_on(before_1, after_1, before_2, after_2)
  claim at_most(earliest_time(before_1, after_1, rate), earliest_time(before_2, after_2, rate))
  claim at_most(latest_time(before_1, after_1, rate), latest_time(before_2, after_2, rate))

  if (before_1, before_2) is (some(near), some(far)) {
    rates.more_ticks_take_longer(rate, near.ticks, far.ticks, 0)
  }

  if (after_2, after_1) is (some(near), some(far)) {
    rates.more_ticks_take_longer(rate, near.ticks, far.ticks, 0)
  }
}

proof fn best_time_moves_on(
  before_1: Neighbor?,
  after_1: Neighbor?,
  before_2: Neighbor?,
  after_2: Neighbor?,
  rate: Rate,
  drift_1: Drift,
  drift_2: Drift,
) {
  require moves_on(before_1, after_1, before_2, after_2)
  require if before_2?.is_same_power_on == true or after_1?.is_same_power_on == true {
    drift_1 == drift_2
  }

  claim at_most(
    best_time(before_1, after_1, rate, drift_1),
    best_time(before_2, after_2, rate, drift_2),
  )

  if (before_1, before_2) is (some(near), some(far)) {
    rates.more_ticks_take_longer(rate, near.ticks, far.ticks, drift_1)
  }

  if (after_2, after_1) is (some(near), some(far)) {
    rates.more_ticks_take_longer(rate, near.ticks, far.ticks, drift_1)
  }

  if (before_1, after_1, before_2, after_2) is (some(b1), some(a1), some(b2), some(a2)) {
    prove interpolate(b1, a1) <= interpolate(b2, a2)
  }
}

proof fn neighbors_agree(timeline: Timeline, stamp: Stamp) {
  require timeline.odometer.has_reached(stamp)
  claim agree(timeline.before(stamp), timeline.after(stamp), timeline.rate)

  index = timeline.count_up_to(stamp)
  if 0 < index < timeline.fixes.size {
    (from, to) = (timeline.fixes[index - 1].stamp, timeline.fixes[index].stamp)

    // The stamp splits the ticks that the two fixes were checked against.
    odometer.ticks_add_up(timeline.odometer, from, stamp, to)
    rates.limits_add_up(
      timeline.rate,
      timeline.odometer.ticks_between(from, stamp),
      timeline.odometer.ticks_between(stamp, to),
      timeline.odometer.ticks_between(from, to),
    )
  }
}

// A range could hold the true time and still be too wide to use. But it leaves room for the ticks
// from the fix before it and to the fix after it, and a fix in its own power-on limits it both
// ways.
pub proof fn limits_are_narrow(timeline: Timeline, stamp: Stamp, index: Size) {
  require timeline.odometer.has_reached(stamp), index <= timeline.fixes.size
  require every i, fix in timeline.fixes { (i >= index) == stamp.is_before(fix.stamp) }

  spec (placed, rate) = (timeline.place(stamp), timeline.rate)
  claim if timeline.fixes.get(index - 1) is some(fix) {
    ticks = timeline.odometer.ticks_between(fix.stamp, stamp)
    at_most(fix.time + rate.shortest(ticks) - 2000, placed.earliest())
      and (if fix.stamp.power_on == stamp.power_on {
        at_most(placed.latest(), fix.time + rate.longest(ticks) + 2000)
      })
  }

  claim if timeline.fixes.get(index) is some(fix) {
    ticks = timeline.odometer.ticks_between(stamp, fix.stamp)
    at_most(placed.latest(), fix.time - rate.shortest(ticks) + 2000)
      and (if fix.stamp.power_on == stamp.power_on {
        at_most(fix.time - rate.longest(ticks) - 2000, placed.earliest())
      })
  }
}
