// What's true of the intervals that a search shows. None of this runs.
part of surface

// Whatever the period, each dive that's found has the interval since its neighbor among all the
// dives.
pub proof fn dates_never_alter_an_interval(
  period: search.Period,
  dives: [Dive],
  shallows: [Stamp],
  timeline: Timeline,
) {
  require are_in_order(dives), every dive in dives { timeline.odometer.has_reached(dive.last) }

  claim if search.dives_in(period, dives, timeline) returns found {
    if with_intervals(found, dives, shallows, timeline) returns shown {
      shown.size == found.size and every row in 0..found.size {
        shown[row].placed == found[row] and every i in 0..dives.size {
          if found[row].dive == dives[i] {
            shown[row].interval
              == if i == 0 {
                :first_dive
              } else {
                measure(dives[i - 1], dives[i], shallows, timeline)
              }
          }
        }
      }
    }
  }
}

spec fn measure(earlier: Dive, later: Dive, shallows: [Stamp], timeline: Timeline) -> Interval {
  between(PlacedDive.of(earlier, timeline), PlacedDive.of(later, timeline), shallows, timeline.rate)
}

pub proof fn no_interval_is_invented(
  earlier: Dive,
  later: Dive,
  shallows: [Stamp],
  timeline: Timeline,
) {
  require timeline.odometer.has_reached(earlier.last), timeline.odometer.has_reached(later.last)
  require earlier.last.is_before(later.first)

  spec (from, to) = (earlier.last, later.first)
  spec interval = measure(earlier, later, shallows, timeline)

  // It's the time between the two readings if both their power-ons have a fix. Otherwise it goes by
  // the ticks, and there's no figure at all if the logger lost power.
  claim if has_fix(timeline, from) and has_fix(timeline, to) {
    (timeline.place(from).time(), timeline.place(to).time()) is (some(end), some(start))
      and figure(interval) == start - end
  } else if from.power_on == to.power_on {
    figure(interval) == (to.tick - from.tick) * 1000 / timeline.rate.ticks_per_second
  } else {
    interval == :unknown
  }

  // It's never negative, even if the fixes are wrong.
  claim if figure(interval) is some(ms) { ms >= 0 }

  time_never_runs_backward(timeline, from, to)
}

// A figure is plain just when the diver is known to have come up between the two dives.
pub proof fn no_rest_is_invented(
  earlier: Dive,
  later: Dive,
  shallows: [Stamp],
  timeline: Timeline,
) {
  require timeline.odometer.has_reached(earlier.last), timeline.odometer.has_reached(later.last)
  require earlier.last.is_before(later.first)
  require every j in 0..shallows.size {
    every i in 0..j { not shallows[j].is_before(shallows[i]) }
  }

  spec interval = measure(earlier, later, shallows, timeline)
  claim if figure(interval) is not none {
    (interval is :lasted(_)) == any stamp in shallows {
      earlier.last.is_before(stamp) and stamp.is_before(later.first)
    }
  }
}

spec fn figure(interval: Interval) -> Int? {
  if interval is :lasted(ms) | :at_most(ms) { ms } else { none }
}

spec fn has_fix(timeline: Timeline, stamp: Stamp) -> Bool {
  any fix in timeline.fixes { fix.stamp.power_on == stamp.power_on }
}
