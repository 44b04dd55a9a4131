import ./helpers { at, fix_at }

// Power-ons 1 to 4 each ran for 1,000 ticks of a second, give or take 1%.
fn timeline_with(offered: [Fix]) -> Timeline {
  odometer = Odometer([at("1:1000"), at("2:1000"), at("3:1000"), at("4:1000")])
  var timeline = Timeline(odometer, Rate { ticks_per_second: 1, tolerance: 10_000 })
  for fix in offered { expect timeline.offer(fix) is none }
  timeline
}

// Offers the two fixes in both orders, and expects the same conflict whichever comes second.
fn expect_conflict(a: Fix, b: Fix, conflict: Conflict) {
  (first, second) = each((a, b), (b, a))
  var timeline = timeline_with([first])
  expect timeline.offer(second) == Objection { other: first, conflict }
  expect timeline.fixes == [first]
}

test "fixes are kept in the logger's order, however they arrive" {
  a = fix_at("1:0", 0)
  b = fix_at("1:900", 900)
  c = fix_at("3:5", 9000)
  expect timeline_with(each([a, b, c], [c, b, a], [c, a, b])).fixes == [a, b, c]
}

test "a fix that would make time run backward is set aside" {
  expect_conflict(fix_at("1:10", 500), fix_at(each("1:11", "2:0", "9:0"), 499), :backward)
}

test "a tick can't have two times" {
  expect_conflict(fix_at("1:10", 500), fix_at("1:10", 501), :same_tick)
}

test "a fix has to leave time for the power-ons before it" {
  _ = timeline_with([fix_at("1:0", 0), fix_at("3:0", 1978)])
  expect_conflict(fix_at("1:0", 0), fix_at("3:0", 1977), :too_soon(2000))
}

test "drift is allowed up to the tolerance and the slack" {
  _ = timeline_with([fix_at("1:0", 0), fix_at("1:1000", each(988, 1012))])
  expect_conflict(fix_at("1:0", 0), fix_at("1:1000", 987), :too_soon(1000))
  expect_conflict(fix_at("1:0", 0), fix_at("1:1000", 1013), :too_late(1000))
}

test "the logger may lie dead for years" {
  expect timeline_with([fix_at("1:0", 0), fix_at("2:0", 1_000_000_000)]).fixes.size == 2
}
