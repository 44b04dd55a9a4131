import ./helpers { at }
import ./readings { Depth }

fn dive(first: Str, last: Str, max_depth: Depth) -> Dive {
  Dive { first: at(first), last: at(last), max_depth }
}

test "a dive at just the minimum depth is kept" {
  found = [dive("1:0", "1:5", 1.499), dive("1:7", "1:9", 1.5)]
  expect Counting { min_depth: 1.5, join: 0 }.apply(found, 1) == [found[1]]
  expect Counting { min_depth: 0, join: 0 }.apply(found, 1_000_000) == found
}

test "dives are joined by their ticks, and only in one power-on" {
  found = [
    dive("1:0", "1:100", 3),
    dive("1:140", "1:200", 9),
    dive("1:240", "1:240", 4),
    dive("1:281", "1:300", 5),
    dive("2:301", "2:310", 6),
  ]
  expect Counting { min_depth: 0, join: 10 }.apply(found, 4)
    == [dive("1:0", "1:240", 9), found[3], found[4]]
}

test "a dive that's dropped doesn't bridge its neighbors, or keep them apart" {
  found = [dive("1:0", "1:10", 3), dive("1:20", "1:30", 0.6), dive("1:40", "1:50", 4)]
  expect Counting { min_depth: 1, join: 29 }.apply(found, 1) == [found[0], found[2]]
  expect Counting { min_depth: 1, join: 30 }.apply(found, 1) == [dive("1:0", "1:50", 4)]
}
