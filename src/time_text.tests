import tzdata
import ./helpers { zone_named }

test "a time is shown in UTC if its zone's offset has seconds" {
  // It was at -00:44:30.
  monrovia = zone_named("Africa/Monrovia")
  expect placement(:timed(0, -2000, 2000), monrovia) == "1970-01-01T00:00:00Z ±2s"
}

// The years 1843 to 2096, in which zones have changed their offsets.
type Recent = Int where -4_000_000_000_000 <= it <= 4_000_000_000_000

test "a range that's shown reads back as its own limits, in any zone" (
  earliest: Recent,
  width: u32,
  pick: u16,
) {
  names = tzdata.names()
  local = zone_named(names[Int(pick) % names.size])
  latest = earliest + width
  text = placement(:bounded(earliest, latest), local)
  ["between", from, "and", to] = text.words().list() else panic("that isn't a range")
  expect time.parse(from)?.ms() == earliest.floor_div(1000) * 1000
  expect time.parse(to)?.ms() == latest.ceil_div(1000) * 1000
}

test "a time of day is local even if its zone's offset has seconds" {
  monrovia = zone_named("Africa/Monrovia")
  expect [29_999, 30_000].map(ms => local_minute(ms, monrovia)) == ["23:15", "23:16"]
}

test "a day or a time of day can be beyond the calendar" {
  expect dates(Days { first: before_calendar, last: after_calendar }) == "before-0000 to after-9999"
  expect dates(Days { first: before_calendar + 1, last: after_calendar - 1 })
    == "0000-01-01 to 9999-12-31"
  hobart = zone_named("Australia/Hobart")
  expect local_minute(time.max_millis + each(0, 1, 1 << 61), hobart) == "after-9999"
}
