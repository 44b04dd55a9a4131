// How long the diver was at the surface before a dive.
import ./dives { Dive }
import ./search { PlacedDive }
import ./timeline { Timeline }

pub type Interval =
  | first_dive       // There's no dive before it.
  | lasted(ms: Int)  // It's measured as a dive's length is.
  | unknown          // The logger lost power in it, and a dive at one end isn't timed.

// `dives` are all those that count, in the logger's order, and not just those that a search found.
pub fn interval_before(placed: PlacedDive, dives: [Dive], timeline: Timeline) -> Interval {
  start = placed.dive.first
  earlier = dives.partition_point(dive => dive.first.is_before(start))
  end = dives.get(earlier - 1)?.last else return :first_dive
  if (timeline.place(end).time(), placed.start.time()) is (some(from), some(to)) {
    return :lasted(to - from)
  }

  // No ticks count the time that the logger lay dead.
  if end.power_on != start.power_on { return :unknown }
  :lasted(timeline.rate.elapsed(start.tick - end.tick))
}
