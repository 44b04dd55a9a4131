// A segment is a run of readings from one power-on. It holds ticks, and never a real time.
import bytes { Bytes }
import crc
import ./dives { Dive }
import ./rates { TicksPerSecond }
import ./readings { Depth, Reading }
import ./stamps { Stamp, Tick }

// Longer runs are split, so that looking at one dive reads little else.
pub const max_readings = 16_384

// What a file's index says of a segment, which is enough to find and place its dives. Its readings
// are in a block of `size` bytes, which `dives --surface` may need too.
pub data Segment { first: Stamp, last: Stamp, size: Size, checksum: u32, dives: List<Dive> }
  where first.power_on == last.power_on and first.tick <= last.tick

pub Segment is Bytes

// Each step is the ticks since the reading before, which usually fits in a byte. The first is 0.
data Block { steps: List<Tick>, depths: List<Depth> } where steps.size == depths.size

Block is Bytes { is_saved = true }

// The readings have to be from one power-on, and in order.
pub fn pack(readings: [Reading], ticks_per_second: TicksPerSecond) -> (Segment, List<u8>) {
  require not readings.is_empty()

  steps = List.filled_by(
    readings.size,
    i => Tick(readings[i].stamp.tick - readings[max(i - 1, 0)].stamp.tick),
  )
  block = bytes.encode(Block { steps, depths: readings.map(reading => reading.depth) })
  segment = Segment {
    first: readings[0].stamp,
    last: readings[readings.size - 1].stamp,
    size: block.size,
    checksum: crc.crc32(0, block),
    dives: dives.find(readings, ticks_per_second),
  }

  (segment, block)
}

// Returns none if the block is damaged.
pub fn Segment.unpack(self, block: [u8]) -> List<Reading>? {
  if crc.crc32(0, block) != @checksum { return none }

  Block { steps, depths } = try bytes.try_decode<Block>(block)
  var readings = List<Reading>(), stamp = @first
  for index, step in steps {
    stamp.tick = try Tick.of(stamp.tick + step)
    readings.push(Reading { stamp, depth: depths[index] })
  }

  if stamp != @last { return none }
  readings
}

pub fn Segment.overlaps(self, first: Stamp, last: Stamp) -> Bool {
  not @last.is_before(first) and not last.is_before(@first)
}
