// Picks enough of the shallow readings to tell whether the diver came up between any two dives.
//
// A dive starts and ends under water, so a run of shallow readings lies wholly between two dives or
// not at all. One stamp from each run of each segment is therefore enough.
// - If a segment has two dives or more, only its block can say whether a run or a silence parts
//   them. So that's read, and gives the start of each run.
// - Otherwise no run has a dive on both sides of it, so each reaches an end of the segment. The
//   index has those ends, and the block isn't read.
import io
import ./dives
import ./layout { Stored }
import ./readings { Reading }
import ./segments { Segment }
import ./sealed
import ./stamps { Stamp }

// The stamps come in the logger's order.
pub fn gather(folder: io.Folder, segments: [Stored]) -> List<Stamp> {
  var stamps = List<Stamp>()
  for _, in_file in segments.group_by(stored => stored.file_number) {
    file = sealed.open(folder, in_file[0].file())
    for stored in in_file {
      stamps.append(
        if stored.segment.dives.size > 1 {
          run_starts(stored.read_from(file))
        } else {
          shallow_ends(stored.segment)
        }
      )
    }
  }

  stamps.sorted_by(stamp => stamp.order())
}

// The stamp of the first in each run of shallow readings.
fn run_starts(readings: [Reading]) -> List<Stamp> {
  claim every stamp in result {
    any reading in readings { reading.stamp == stamp and reading.depth < 0.5 }
  }

  claim every i in 1..readings.size {
    if readings[i - 1].depth >= 0.5 and readings[i].depth < 0.5 { result.has(readings[i].stamp) }
  }

  var stamps = List<Stamp>(), was_shallow = false
  for reading in readings {
    is_shallow = dives.is_shallow(reading)
    if is_shallow and not was_shallow { stamps.push(reading.stamp) }
    was_shallow = is_shallow
  }

  stamps
}

fn shallow_ends(segment: Segment) -> List<Stamp> {
  [segment.first, segment.last].filter(end => not segment.dives.any(dive => dive.has(end)))
}
