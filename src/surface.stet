// How long the diver was at the surface before a dive.
part proofs/surface

import ./dives { Dive, are_in_order }
import ./elapsed
import ./rates { Rate }
import ./search { PlacedDive }
import ./stamps { Stamp }
import ./timeline { Timeline, time_never_runs_backward }

pub type Interval =
  | first_dive        // There's no dive before it.
  | lasted(ms: Int)   // It's measured as a dive's length is.
  | at_most(ms: Int)  // So is this, but no reading in it shows the diver at the surface.
  | unknown           // The logger lost power in it, and a dive at one end isn't timed.

pub data DiveWithInterval { placed: PlacedDive, interval: Interval }

// Gives each dive that a search found the interval before it. `dives` are all those that count, in
// the logger's order, whatever their dates. `shallows` are from shallows.stet, in that order too.
pub fn with_intervals(
  found: [PlacedDive],
  dives: [Dive],
  shallows: [Stamp],
  timeline: Timeline,
) -> List<DiveWithInterval> {
  List.filled_by(found.size, index => {
    placed = found[index]
    previous = dive_before(placed.dive, dives)
      else return DiveWithInterval { placed, interval: :first_dive }

    // Placing a dive is the slow part, and the search has usually done it.
    earlier = if found.get(index - 1) is some(above) and above.dive == previous {
      above
    } else {
      PlacedDive.of(previous, timeline)
    }

    DiveWithInterval { placed, interval: between(earlier, placed, shallows, timeline.rate) }
  })
}

fn dive_before(dive: Dive, dives: [Dive]) -> Dive? {
  claim if are_in_order(dives) {
    every i in 0..dives.size {
      if dives[i] == dive { result == dives.get(i - 1) }
    }
  }

  dives.get(dives.partition_point(other => other.first.is_before(dive.first)) - 1)
}

fn between(earlier: PlacedDive, later: PlacedDive, shallows: [Stamp], rate: Rate) -> Interval {
  ms = elapsed.between(earlier.last(), later.first(), rate) else return :unknown
  has_surfaced = any_between(shallows, earlier.dive.last, later.dive.first)
  if has_surfaced { :lasted(ms) } else { :at_most(ms) }
}

fn any_between(stamps: [Stamp], from: Stamp, to: Stamp) -> Bool {
  next = stamps.get(stamps.partition_point(stamp => not from.is_before(stamp)))
  next is some(stamp) and stamp.is_before(to)
}
