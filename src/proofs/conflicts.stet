// Why the search for a conflict can stop early. None of this runs.
part of timeline

spec fn Timeline.is_long_enough(self, a: Fix, b: Fix) -> Bool {
  (first, last) = if a.stamp.is_before(b.stamp) { (a, b) } else { (b, a) }
  fixes.is_long_enough(first, last, @odometer, @rate)
}

spec fn Timeline.is_short_enough(self, a: Fix, b: Fix) -> Bool {
  (first, last) = if a.stamp.is_before(b.stamp) { (a, b) } else { (b, a) }
  fixes.is_short_enough(first, last, @rate)
}

// A fix agrees with those in use from `low` up to `high`, which lie next to it on one side. If one
// of them needs no slack for each limit, it agrees with the rest of that side too.
proof fn farther_fixes_agree(timeline: Timeline, fix: Fix, low: Int, high: Int) {
  spec in_use = timeline.fixes
  spec index = timeline.count_up_to(fix.stamp)

  require 0 <= low < high <= timeline.fixes.size,
    low == timeline.count_up_to(fix.stamp) or high == timeline.count_up_to(fix.stamp)
  require every i in low..high { timeline.conflict_between(fix, timeline.fixes[i]) is none }
  require any i in low..high { timeline.is_long_enough(fix, timeline.fixes[i]) }
  require any i in low..high { timeline.is_short_enough(fix, timeline.fixes[i]) }

  claim if high == index {
    every far in 0..low { timeline.conflict_between(fix, in_use[far]) is none }
  }

  claim if low == index {
    every far in high..in_use.size { timeline.conflict_between(fix, in_use[far]) is none }
  }

  long = low + (in_use[low..high].find_where(other => timeline.is_long_enough(fix, other)) else 0)
  short = low + (in_use[low..high].find_where(other => timeline.is_short_enough(fix, other)) else 0)
  prove timeline.is_long_enough(fix, in_use[long])
  prove timeline.is_short_enough(fix, in_use[short])
  if high == index {
    prove every far in 0..low { timeline.conflict_between(fix, in_use[far]) is none } by {
      agrees_across(timeline, in_use[far], in_use[long], fix)
      agrees_across(timeline, in_use[far], in_use[short], fix)
    }
  } else {
    prove every far in high..in_use.size {
      timeline.conflict_between(fix, in_use[far]) is none
    } by {
      agrees_across(timeline, fix, in_use[long], in_use[far])
      agrees_across(timeline, fix, in_use[short], in_use[far])
    }
  }
}

// Two steps that are each within a limit are within it together, if one of them needs no slack.
proof fn agrees_across(timeline: Timeline, first: Fix, middle: Fix, last: Fix) {
  require first.stamp.is_before(middle.stamp), middle.stamp.is_before(last.stamp)
  require fixes.conflict(first, middle, timeline.odometer, timeline.rate) is none
  require fixes.conflict(middle, last, timeline.odometer, timeline.rate) is none

  spec (odometer, rate) = (timeline.odometer, timeline.rate)
  spec found = fixes.conflict(first, last, timeline.odometer, timeline.rate)
  claim found is not some(:same_tick | :backward)
  claim if fixes.is_long_enough(first, middle, odometer, rate)
      or fixes.is_long_enough(middle, last, odometer, rate) {
    found is not some(:too_soon(_))
  }

  claim if fixes.is_short_enough(first, middle, rate) or fixes.is_short_enough(middle, last, rate) {
    found is not some(:too_late(_))
  }

  prove odometer.ticks_between(first.stamp, last.stamp)
    <= odometer.ticks_between(first.stamp, middle.stamp)
      + odometer.ticks_between(middle.stamp, last.stamp)
}
