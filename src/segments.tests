import ./helpers { at, reading_at }

test "readings come back exactly as they were packed" (first: Reading, rest: List<(u32, Depth)>) {
  var readings: List<Reading> = [first], stamp = first.stamp
  for (gap, depth) in rest {
    stamp.tick = Tick.of(stamp.tick + gap + 1) else break
    readings.push(Reading { stamp, depth })
  }

  (segment, block) = pack(readings, 1)
  expect segment.unpack(block) == readings
}

test "a damaged block is never read" {
  (segment, block) = pack([reading_at("2:5", 0), reading_at("2:9", 3.5)], 1)
  expect segment.dives == [Dive { first: at("2:9"), last: at("2:9"), max_depth: 3.5 }]
  for index in 0..block.size {
    var changed = copy block
    changed[index] ^= 1
    expect segment.unpack(changed) is none and segment.unpack(block[..index]) is none
  }
}
