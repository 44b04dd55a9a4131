// What's proved about the times that a timeline gives. None of this runs.
part of timeline

// Whether a clock that keeps within its tolerance can take `ms` from one stamp to a later one.
spec fn can_take(timeline: Timeline, from: Stamp, to: Stamp, ms: Int) -> Bool {
  ticks = timeline.odometer.ticks_between(from, to)
  millionths = ms * (timeline.rate.ticks_per_second * 1000)
  millionths >= ticks * (1_000_000 - timeline.rate.tolerance)
    and (from.power_on != to.power_on
      or millionths <= ticks * (1_000_000 + timeline.rate.tolerance))
}

// If each fix in use is within a second of the truth, and the clock kept within its tolerance, then
// a stamp's true time is inside its limits.
pub proof fn limits_hold_the_true_time(
  timeline: Timeline,
  stamp: Stamp,
  true_time: Int,
  true_fix_times: [Int],
) {
  require timeline.odometer.has_reached(stamp)
  require true_fix_times.size == timeline.fixes.size
  require every i, fix in timeline.fixes { fix.time - 1000 <= true_fix_times[i] <= fix.time + 1000 }
  require every i, fix in timeline.fixes {
    if stamp.is_before(fix.stamp) {
      can_take(timeline, stamp, fix.stamp, true_fix_times[i] - true_time)
    } else {
      can_take(timeline, fix.stamp, stamp, true_time - true_fix_times[i])
    }
  }

  claim timeline.place(stamp).allows(true_time)

  index = timeline.count_up_to(stamp)
  if timeline.before(stamp) is some(fix) {
    rates.limits_are_safe(timeline.rate, fix.ticks, true_time - true_fix_times[index - 1])
    prove fix.time + timeline.rate.shortest(fix.ticks) - slack <= true_time
    prove if fix.is_same_power_on {
      true_time <= fix.time + timeline.rate.longest(fix.ticks) + slack
    }
  }

  if timeline.after(stamp) is some(fix) {
    rates.limits_are_safe(timeline.rate, fix.ticks, true_fix_times[index] - true_time)
    prove true_time <= fix.time - timeline.rate.shortest(fix.ticks) + slack
    prove if fix.is_same_power_on {
      fix.time - timeline.rate.longest(fix.ticks) - slack <= true_time
    }
  }
}

proof fn neighbors_agree(timeline: Timeline, stamp: Stamp) {
  require timeline.odometer.has_reached(stamp)
  claim agree(timeline.before(stamp), timeline.after(stamp), timeline.rate)

  index = timeline.count_up_to(stamp)
  if 0 < index < timeline.fixes.size {
    (from, to) = (timeline.fixes[index - 1].stamp, timeline.fixes[index].stamp)
    odometer.ticks_add_up(timeline.odometer, from, stamp, to)
    rates.limits_add_up(
      timeline.rate,
      timeline.odometer.ticks_between(from, stamp),
      timeline.odometer.ticks_between(stamp, to),
      timeline.odometer.ticks_between(from, to),
    )
  }
}
