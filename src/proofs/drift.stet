// How close the best time comes to the truth, if the clock's drift is steady. None of this runs.
part of timeline

spec fn drifts_steadily(drift: Drift, truth: fn(Stamp) -> Instant) -> Bool {
  every from: Stamp, to: Stamp {
    if from.power_on == to.power_on {
      truth(to).millionths - truth(from).millionths == (to.tick - from.tick) * (1_000_000 + drift)
    }
  }
}

// How far after the truth a time is, in millionths of a tick.
spec fn error(ms: Int, instant: Instant, rate: Rate) -> Int {
  rate.millionths(ms) - instant.millionths
}

// The ticks by which a stamp lies outside the fixes of its own power-on.
spec fn ticks_beyond(before: Neighbor?, after: Neighbor?) -> Int {
  match (before, after) {
    (some(from), some(to)) if from.is_same_power_on and to.is_same_power_on => 0
    (some(from), _) if from.is_same_power_on => from.ticks
    (_, some(to)) => to.ticks
    else => 0
  }
}

// Between two fixes of its power-on, a best time is as good as they are, however much the clock
// drifts. Beyond them, it's only out by as much more as the measured drift is.
pub proof fn best_time_corrects_for_drift(
  timeline: Timeline,
  stamp: Stamp,
  truth: fn(Stamp) -> Instant,
  drift: Drift,
) {
  require timeline.odometer.has_reached(stamp),
    is_true_of(timeline, truth),
    drifts_steadily(drift, truth)

  spec measured = timeline.drift(stamp.power_on) else 0
  spec beyond = ticks_beyond(timeline.before(stamp), timeline.after(stamp))
  spec allowed = timeline.rate.millionths(1001) + beyond * (measured - drift).abs()
  claim if timeline.place(stamp).time() is some(time) {
    error(time, truth(stamp), timeline.rate).abs() <= allowed
  }

  (rate, index) = (timeline.rate, timeline.count_up_to(stamp))
  (before, after) = (timeline.before(stamp), timeline.after(stamp))
  if timeline.fixes.get(index - 1) is some(fix) {
    count_is_not_too_high(timeline, fix.stamp, stamp, truth, drift)
  }

  if timeline.fixes.get(index) is some(fix) {
    count_is_not_too_high(timeline, stamp, fix.stamp, truth, drift)
  }

  best_time_is_close(before, after, truth(stamp), rate, drift, measured)
  limits_hold_the_true_time(timeline, stamp, truth)
  if timeline.place(stamp) is :timed(time, low, high)
      and best_time(before, after, rate, measured) is some(best) {
    prove time == best.clamp(low, high)
    clamping_helps(best, low, high, truth(stamp), rate)
  }
}

proof fn clamping_helps(best: Int, low: Int, high: Int, instant: Instant, rate: Rate) {
  require is_within(low, high, rate, instant), low <= high
  claim error(best.clamp(low, high), instant, rate).abs() <= error(best, instant, rate).abs()
}

// Counting from a neighbor at the true drift is right to a second, but for any time spent dead.
spec fn fits_before(before: Neighbor?, instant: Instant, rate: Rate, drift: Drift) -> Bool {
  fix = before else return true
  counted = error(fix.time, instant, rate) + fix.ticks * (1_000_000 + drift)
  counted <= rate.millionths(1000)
    and (if fix.is_same_power_on { counted >= -rate.millionths(1000) })
}

spec fn fits_after(after: Neighbor?, instant: Instant, rate: Rate, drift: Drift) -> Bool {
  fix = after else return true
  counted = error(fix.time, instant, rate) - fix.ticks * (1_000_000 + drift)
  counted >= -rate.millionths(1000)
    and (if fix.is_same_power_on { counted <= rate.millionths(1000) })
}

proof fn best_time_is_close(
  before: Neighbor?,
  after: Neighbor?,
  instant: Instant,
  rate: Rate,
  drift: Drift,
  measured: Drift,
) {
  require fits_before(before, instant, rate, drift), fits_after(after, instant, rate, drift)

  claim if best_time(before, after, rate, measured) is some(time) {
    error(time, instant, rate).abs()
      <= rate.millionths(1001) + ticks_beyond(before, after) * (measured - drift).abs()
  }

  if (before, after) is (some(from), some(to)) { line_is_close(from, to, instant, rate, drift) }
  if before is some(from) {
    prove if from.is_same_power_on {
      error(from.time + rate.elapsed(from.ticks, measured), instant, rate).abs()
        <= rate.millionths(1001) + from.ticks * (measured - drift).abs()
    }
  }

  if after is some(to) {
    prove if to.is_same_power_on {
      error(to.time - rate.elapsed(to.ticks, measured), instant, rate).abs()
        <= rate.millionths(1001) + to.ticks * (measured - drift).abs()
    }
  }
}

proof fn line_is_close(from: Neighbor, to: Neighbor, instant: Instant, rate: Rate, drift: Drift) {
  require fits_before(from, instant, rate, drift), fits_after(to, instant, rate, drift)
  claim if from.is_same_power_on {
    error(interpolate(from, to), instant, rate) >= -rate.millionths(1001)
  }

  claim if to.is_same_power_on {
    error(interpolate(from, to), instant, rate) <= rate.millionths(1001)
  }

  if from.ticks > 0 {
    spec whole = from.ticks + to.ticks
    spec weighted =
      error(from.time, instant, rate) * to.ticks + error(to.time, instant, rate) * from.ticks
    spec share = interpolate(from, to) - from.time
    prove share * whole <= (to.time - from.time) * from.ticks < (share + 1) * whole
    prove error(interpolate(from, to), instant, rate) * whole <= weighted
    prove weighted <= (error(interpolate(from, to), instant, rate) + rate.millionths(1)) * whole
    prove if from.is_same_power_on { weighted >= -rate.millionths(1000) * whole }
    prove if to.is_same_power_on { weighted <= rate.millionths(1000) * whole }
  }
}

// The measured drift adds up to within four seconds of the true one, from a power-on's first fix to
// its last, and a part per million for rounding. Half of that is the fixes' own error, and half is
// drift that's ignored because their error could explain it.
pub proof fn measured_drift_is_close(
  timeline: Timeline,
  power_on: PowerOn,
  truth: fn(Stamp) -> Instant,
  drift: Drift,
) {
  require is_true_of(timeline, truth), drifts_steadily(drift, truth)
  claim every a in timeline.fixes {
    every b in timeline.fixes {
      if a.stamp.power_on == power_on
          and b.stamp.power_on == power_on
          and a.stamp.tick < b.stamp.tick {
        timeline.drift(power_on) is some(measured)
          and ((measured - drift).abs() - 1) * (b.stamp.tick - a.stamp.tick)
            <= timeline.rate.millionths(4001)
      }
    }
  }

  if timeline.fixes_in(power_on) is [first, .., last] {
    prove first.stamp.power_on == power_on
      and last.stamp.power_on == power_on
      and first.stamp.tick < last.stamp.tick
    ticks = last.stamp.tick - first.stamp.tick
    prove drift.abs() <= timeline.rate.tolerance
    closest_drift_is_close(timeline.rate, ticks, last.time - first.time, drift)
    measured = timeline.drift(power_on) else 0
    prove ((measured - drift).abs() - 1) * ticks <= timeline.rate.millionths(4001)
  }
}

proof fn closest_drift_is_close(rate: Rate, ticks: Ticks, elapsed: Int, drift: Drift) {
  require ticks > 0, drift.abs() <= rate.tolerance
  require (rate.millionths(elapsed) - ticks * (1_000_000 + drift)).abs() <= rate.millionths(2000)
  claim ((rate.closest_drift(ticks, elapsed) - drift).abs() - 1) * ticks <= rate.millionths(2000)
  claim if (elapsed - rate.elapsed(ticks)).abs() <= slack {
    drift.abs() * ticks <= rate.millionths(4001)
  }
}
