// Finds the dives in readings. It goes by ticks alone, so no fix can split, join or reorder them.
import bytes { Bytes }
import ./rates { TicksPerSecond }
import ./readings { Depth, Reading }
import ./stamps { Stamp }

// Each segment stores its dives, so a change to these would only apply to new segments. The diver's
// own options are applied afterward, in counting.stet.
const under_water_from: Depth = 0.5
const max_silence_seconds = 300

pub fn is_shallow(reading: Reading) -> Bool { reading.depth < under_water_from }

// The stamps are those of its first and last readings under water.
pub data Dive { first: Stamp, last: Stamp, max_depth: Depth }
  where first.power_on == last.power_on and first.tick <= last.tick

pub Dive is Bytes

// Takes readings in the logger's order, one at a time or a segment at a time.
pub type Finder {
  ticks_per_second: TicksPerSecond,
  is_under_water: Bool = false,  // The last dive includes the last reading.
  pub readonly dives: List<Dive> = [],
}

pub fn Finder.new(ticks_per_second: TicksPerSecond) -> Finder { Finder { ticks_per_second } }

pub fn Finder.add_reading(edit self, reading: Reading) {
  is_deep = not is_shallow(reading)
  if is_deep {
    @add(Dive { first: reading.stamp, last: reading.stamp, max_depth: reading.depth })
  }

  @is_under_water = is_deep
}

// Takes the dives that were found in the readings from `first` to `last`.
pub fn Finder.add_segment(edit self, first: Stamp, last: Stamp, dives: [Dive]) {
  for dive in dives {
    if dive.first != first { @is_under_water = false }
    @add(dive)
  }

  @is_under_water = dives.last()?.last == last
}

fn Finder.add(edit self, next: Dive) {
  if @is_under_water and @dives.last() is some(dive) and @is_unbroken(dive.last, next.first) {
    @dives[@dives.size - 1] = dive.through(next)
  } else {
    @dives.push(next)
  }
}

fn Finder.is_unbroken(self, from: Stamp, to: Stamp) -> Bool {
  from.power_on == to.power_on and to.tick - from.tick <= max_silence_seconds * @ticks_per_second
}

pub fn find(readings: [Reading], ticks_per_second: TicksPerSecond) -> List<Dive> {
  var finder = Finder(ticks_per_second)
  for reading in readings { finder.add_reading(reading) }
  finder.dives
}

// Makes one dive of this and a later one in its power-on.
pub fn Dive.through(self, later: Dive) -> Dive {
  Dive { first: @first, last: later.last, max_depth: max(@max_depth, later.max_depth) }
}

pub fn Dive.has(self, stamp: Stamp) -> Bool {
  not stamp.is_before(@first) and not @last.is_before(stamp)
}

// Each dive ends before the next one starts, so none comes twice.
pub spec fn are_in_order(dives: [Dive]) -> Bool {
  every j in 0..dives.size {
    every i in 0..j { dives[i].last.is_before(dives[j].first) }
  }
}
