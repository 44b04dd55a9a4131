import ./helpers { at, reading_at }

test "a dive ends at the surface, at a long silence and at a power loss" {
  readings = [
    reading_at("1:0", 0.499),
    reading_at("1:1", 0.5),
    reading_at("1:2", 7.25),
    reading_at("1:3", 2),
    reading_at("1:4", -0.02),
    reading_at("1:5", 3),
    reading_at("1:605", 4),
    reading_at("1:1206", 5),
    reading_at("2:1207", 6),
  ]
  expect find(readings, 2) == [
    Dive { first: at("1:1"), last: at("1:3"), max_depth: 7.25 },
    Dive { first: at("1:5"), last: at("1:605"), max_depth: 4 },
    Dive { first: at("1:1206"), last: at("1:1206"), max_depth: 5 },
    Dive { first: at("2:1207"), last: at("2:1207"), max_depth: 6 },
  ]
}

type Gap = short | long | power_loss

table Level | depth: Depth {
  surface   | 0
  shallow   | 1
  deep      | 9
}

data Step { gap: Gap, level: Level, starts_segment: Bool }

test "the dives are the same wherever the segments are cut" (steps: List<Step>) {
  var stamp = at("0:0"), segments = List<List<Reading>>()
  for step in steps {
    stamp = match step.gap {
      :short => Stamp { ..stamp, tick: stamp.tick + 300 }
      :long => Stamp { ..stamp, tick: stamp.tick + 301 }
      :power_loss => Stamp { power_on: stamp.power_on + 1, tick: 0 }
    }

    if step.starts_segment or segments.is_empty() { segments.push([]) }
    segments[segments.size - 1].push(Reading { stamp, depth: step.level.depth })
  }

  var finder = Finder(1)
  for segment in segments {
    finder.add_segment(segment[0].stamp, segment[segment.size - 1].stamp, find(segment, 1))
  }

  expect finder.dives == find(segments.flat_map(segment => segment), 1)
}
