// The fixes that are in use, and the real times that they give to the logger's stamps. A timeline
// is worked out afresh by each command, and is never stored.
part proofs/conflicts, proofs/timeline, proofs/truth, proofs/drift

import ./fixes { Conflict, Fix, FixTime, slack }
import ./odometer { Odometer, Ticks }
import ./placement { Placement }
import ./rates { Drift, Rate }
import ./stamps { PowerOn, Stamp }

pub type Timeline {
  pub readonly odometer: Odometer,
  pub readonly rate: Rate,
  pub readonly fixes: List<Fix> = [],  // These are in the order of their stamps.
}
  // Time never runs backward from one fix in use to another.
  claim every j in 0..@fixes.size {
    every i in 0..j {
      @fixes[i].stamp.is_before(@fixes[j].stamp) and @fixes[i].time <= @fixes[j].time
    }
  }
  // No two fixes in use conflict, however many lie between them.
  claim every j in 0..@fixes.size {
    every i in 0..j {
      fixes.conflict(@fixes[i], @fixes[j], @odometer, @rate) is none
    }
  }

// Why a fix was set aside. `other` is the fix in use that it can't be reconciled with.
pub data Objection { other: Fix, conflict: Conflict }

pub fn Timeline.new(take odometer: Odometer, rate: Rate) -> Timeline { Timeline { odometer, rate } }

// Puts a fix to use, unless it conflicts with one that's in use.
pub fn Timeline.offer(edit self, fix: Fix) -> Objection? {
  claim identical(self, Timeline { ..old self, fixes: @fixes })
  claim @fixes == after_offer(old @fixes, fix, @odometer, @rate)
  claim if result is some(objection) {
    @fixes == old @fixes
      and @fixes.has(objection.other)
      and @conflict_between(fix, objection.other) == objection.conflict
  } else {
    every other: Fix {
      @fixes.has(other) == (other == fix or (old @fixes).has(other))
    }
  }

  if @objection_on(:earlier, fix) is some(objection) { return objection }
  if @objection_on(:later, fix) is some(objection) { return objection }

  @fixes.insert(@count_up_to(fix.stamp), fix)
  none
}

type Side = earlier | later

// Finds the nearest conflict on one side of a fix. Its neighbor isn't enough, since the slack would
// add up along a run of fixes. But those in use agree with each other, so the search can stop once
// each of the clock's two limits has been met without slack.
fn Timeline.objection_on(self, side: Side, fix: Fix) -> Objection? {
  claim if result is some(objection) {
    @fixes.has(objection.other) and @conflict_between(fix, objection.other) == objection.conflict
  } else {
    every i in 0..@fixes.size {
      if (i < @count_up_to(fix.stamp)) == (side is :earlier) {
        @conflict_between(fix, @fixes[i]) is none
      }
    }
  }

  index = @count_up_to(fix.stamp)
  var low = index, high = index, is_long_enough = false, is_short_enough = false
  while not (is_long_enough and is_short_enough) {
    // The fixes from `low` up to `high` have been looked at, and all agree with the new one.
    invariant 0 <= low <= index <= high <= @fixes.size
      and (if side is :earlier { high } else { low }) == index
    invariant every i in low..high { @conflict_between(fix, @fixes[i]) is none }
    invariant if is_long_enough {
      any i in low..high { @is_long_enough(fix, @fixes[i]) }
    }

    invariant if is_short_enough {
      any i in low..high { @is_short_enough(fix, @fixes[i]) }
    }

    other = @fixes.get(if side is :earlier { low - 1 } else { high }) else return none
    (first, last) = if side is :earlier { (other, fix) } else { (fix, other) }
    if fixes.conflict(first, last, @odometer, @rate) is some(conflict) {
      return Objection { other, conflict }
    }

    is_long_enough = is_long_enough or fixes.is_long_enough(first, last, @odometer, @rate)
    is_short_enough = is_short_enough or fixes.is_short_enough(first, last, @rate)
    if side is :earlier { low -= 1 } else { high += 1 }
  }

  proof farther_fixes_agree(self, fix, low, high)
  none
}

pub spec fn Timeline.conflict_between(self, a: Fix, b: Fix) -> Conflict? {
  either_way(a, b, @odometer, @rate)
}

spec fn either_way(a: Fix, b: Fix, odometer: Odometer, rate: Rate) -> Conflict? {
  if a.stamp.is_before(b.stamp) {
    fixes.conflict(a, b, odometer, rate)
  } else {
    fixes.conflict(b, a, odometer, rate)
  }
}

// The fixes that are in use once these have been offered in turn.
pub spec fn after_offers(offered: [Fix], odometer: Odometer, rate: Rate) -> [Fix] {
  last = offered.last() else return []
  after_offer(after_offers(offered[..offered.size - 1], odometer, rate), last, odometer, rate)
}

pub spec fn after_offer(in_use: [Fix], fix: Fix, odometer: Odometer, rate: Rate) -> [Fix] {
  if in_use.any(other => either_way(fix, other, odometer, rate) is not none) { return in_use }

  index = in_use.find_where(other => fix.stamp.is_before(other.stamp)) else in_use.size
  in_use[..index] + [fix] + in_use[index..]
}

// The number of fixes in use at or before a stamp.
fn Timeline.count_up_to(self, stamp: Stamp) -> Size {
  claim result <= @fixes.size
  claim every i in 0..@fixes.size { (i >= result) == stamp.is_before(@fixes[i].stamp) }

  @fixes.partition_point(fix => not stamp.is_before(fix.stamp))
}

// The fixes in use in one power-on.
pub fn Timeline.fixes_in(self, power_on: PowerOn) -> [Fix] {
  start = @fixes.partition_point(fix => fix.stamp.power_on < power_on)
  end = @fixes.partition_point(fix => fix.stamp.power_on <= power_on)
  @fixes[start..end]
}

// The drift from a power-on's first fix to its last. It's none unless there are two, and 0 if their
// own error could explain it, since that error would be magnified far from the fixes.
pub fn Timeline.drift(self, power_on: PowerOn) -> Drift? {
  claim never panics

  [first, .., last] = @fixes_in(power_on) else return none
  ticks = last.stamp.tick - first.stamp.tick
  elapsed = last.time - first.time
  if (elapsed - @rate.elapsed(ticks)).abs() <= slack { return 0 }

  @rate.closest_drift(ticks, elapsed)
}

// The nearest fix on one side of a stamp, and the ticks that separate them.
data Neighbor { time: FixTime, ticks: Ticks, is_same_power_on: Bool }

// Says when a stamp happened. The stamp can't be later than its power-on's last reading.
pub fn Timeline.place(self, stamp: Stamp) -> Placement {
  require @odometer.has_reached(stamp)
  claim never panics

  // An exact time needs a fix in the stamp's own power-on, and a range needs one on each side.
  claim (result is :timed(_, _, _)) == any fix in @fixes { fix.stamp.power_on == stamp.power_on }
  claim (result.earliest() is not none)
    == any fix in @fixes { fix.stamp.power_on <= stamp.power_on }
  claim (result.latest() is not none) == any fix in @fixes { fix.stamp.power_on >= stamp.power_on }
  claim if result is :unplaced(earliest, latest) { earliest is none or latest is none }
  claim if result.time() is some(time) { result.allows(time) }

  proof neighbors_agree(self, stamp)
  place_between(@before(stamp), @after(stamp), @rate, @drift(stamp.power_on) else 0)
}

fn Timeline.before(self, stamp: Stamp) -> Neighbor? {
  claim never panics

  fix = try @fixes.get(@count_up_to(stamp) - 1)
  ticks = @odometer.ticks_between(fix.stamp, stamp)
  Neighbor { time: fix.time, ticks, is_same_power_on: fix.stamp.power_on == stamp.power_on }
}

fn Timeline.after(self, stamp: Stamp) -> Neighbor? {
  claim never panics

  fix = try @fixes.get(@count_up_to(stamp))
  ticks = @odometer.ticks_between(stamp, fix.stamp)
  Neighbor { time: fix.time, ticks, is_same_power_on: fix.stamp.power_on == stamp.power_on }
}

// The time between two neighbors fits the ticks between them.
spec fn agree(before: Neighbor?, after: Neighbor?, rate: Rate) -> Bool {
  (some(from), some(to)) = (before, after) else return true
  elapsed = to.time - from.time
  elapsed >= 0
    and elapsed >= rate.shortest(from.ticks) + rate.shortest(to.ticks) - slack
    and (if from.is_same_power_on and to.is_same_power_on {
      elapsed <= rate.longest(from.ticks) + rate.longest(to.ticks) + slack
    })
}

fn place_between(before: Neighbor?, after: Neighbor?, rate: Rate, drift: Drift) -> Placement {
  proved require agree(before, after, rate)
  claim never panics
  claim result.earliest() == earliest_time(before, after, rate)
  claim result.latest() == latest_time(before, after, rate)

  proof rates.limits_are_in_order(rate, before?.ticks else 0)
  earliest = earliest_time(before, after, rate)
  latest = latest_time(before, after, rate)
  (some(low), some(high)) = (earliest, latest) else return :unplaced(earliest, latest)
  time = best_time(before, after, rate, drift) else return :bounded(low, high)

  // Rounding can leave the best time a millisecond outside its limits.
  :timed(time.clamp(low, high), low, high)
}

// Any earlier fix limits how early a stamp can be. A later one does so only in the same power-on.
fn earliest_time(before: Neighbor?, after: Neighbor?, rate: Rate) -> Int? {
  by_before = before.map(fix => fix.time + rate.shortest(fix.ticks) - slack)
  if after is some(fix) and fix.is_same_power_on {
    by_after = fix.time - rate.longest(fix.ticks) - slack
    return max(by_after, by_before else by_after)
  }

  by_before
}

fn latest_time(before: Neighbor?, after: Neighbor?, rate: Rate) -> Int? {
  by_after = after.map(fix => fix.time - rate.shortest(fix.ticks) + slack)
  if before is some(fix) and fix.is_same_power_on {
    by_before = fix.time + rate.longest(fix.ticks) + slack
    return min(by_before, by_after else by_before)
  }

  by_after
}

// Interpolates between two fixes of a stamp's own power-on, or else counts from the one that it
// has. Counts from two power-ons toward each other could cross, so neither may pass the straight
// line between their fixes, which is the time if the logger was never off.
fn best_time(before: Neighbor?, after: Neighbor?, rate: Rate, drift: Drift) -> Int? {
  if before is some(from) and from.is_same_power_on {
    counted = from.time + rate.elapsed(from.ticks, drift)
    to = after else return counted
    return if to.is_same_power_on {
      interpolate(from, to)
    } else {
      min(counted, interpolate(from, to))
    }
  }

  to = try after
  if not to.is_same_power_on { return none }
  counted = to.time - rate.elapsed(to.ticks, drift)
  from = before else return counted
  max(counted, interpolate(from, to))
}

fn interpolate(from: Neighbor, to: Neighbor) -> Int {
  if from.ticks == 0 { return from.time }

  share = (to.time - from.time).mul_div(from.ticks, from.ticks + to.ticks, :floor)
    else panic("a share is no more than the whole")
  from.time + share
}
