// Writes times for people. Limits are rounded outward, so a range never claims more than is known.
import time
import zone { Zone }
import ./days { Day, Days, after_calendar, before_calendar }
import ./placement { Placement }

const too_early = "before-0000"
const too_late = "after-9999"

pub fn utc(ms: Int) -> Text { beyond_calendar(ms) else time.format_ms(Moment.from_ms(ms)) }

// Enough ticks can take a time out of the years that can be written.
fn beyond_calendar(ms: Int) -> Text? {
  if ms < time.min_millis { too_early } else if ms > time.max_millis { too_late } else { none }
}

fn local_second(seconds: Int, local: Zone) -> Text {
  ms = seconds * 1000
  if beyond_calendar(ms) is some(text) { return text }

  moment = Moment.from_ms(ms)
  offset = local.offset_at(moment)

  // An offset is written in whole minutes, so one that has seconds would name another instant.
  if offset.seconds == 0 or offset.seconds % 60 != 0 { return zone.format("%FT%TZ", moment) }

  beyond_calendar(ms + offset.seconds * 1000) else offset.format("%FT%T%:z", moment)
}

// Such as 08:10, with the seconds dropped.
pub fn local_minute(ms: Int, local: Zone) -> Text {
  if beyond_calendar(ms) is some(text) { return text }

  moment = Moment.from_ms(ms)
  offset = local.offset_at(moment)
  beyond_calendar(ms + offset.seconds * 1000) else offset.format("%H:%M", moment)
}

fn date(day: Day) -> Text {
  if day == before_calendar { return too_early }
  if day == after_calendar { return too_late }
  "{time.Date.from_day_number(day)}"
}

pub fn dates(possible: Days) -> Text {
  match (possible.first, possible.last) {
    (some(first), some(last)) if first == last => date(first)
    (some(first), some(last)) => "{date(first)} to {date(last)}"
    (none, some(last)) => "{date(last)} or earlier"
    (some(first), none) => "{date(first)} or later"
    (none, none) => "unknown"
  }
}

pub fn nearest_second(ms: Int) -> Int { (ms + 500) / 1000 }

pub fn length(ms: Int) -> Text { duration(nearest_second(ms)) }

// Such as 0:04:05.
pub fn duration(seconds: Int) -> Text {
  "{seconds / 3600}:{(seconds / 60 % 60).zero_pad(2)}:{(seconds % 60).zero_pad(2)}"
}

pub fn placement(placed: Placement, local: Zone) -> Text {
  match placed.in_seconds() {
    :timed(best, earliest, latest) =>
      "{local_second(best, local)} ±{max(best - earliest, latest - best)}s"
    :bounded(earliest, latest) =>
      "between {local_second(earliest, local)} and {local_second(latest, local)}"
    :unplaced(some(earliest), _) => "not before {local_second(earliest, local)}"
    :unplaced(_, some(latest)) => "not after {local_second(latest, local)}"
    :unplaced(none, none) => "unknown"
  }
}

test "limits are rounded outward" {
  local = Zone.new_utc()
  expect placement(:timed(10_400, 7_900, 12_500), local) == "1970-01-01T00:00:10Z ±3s"
  expect placement(:bounded(-1, 1), local)
    == "between 1969-12-31T23:59:59Z and 1970-01-01T00:00:01Z"
  expect placement(:unplaced(none, 1), local) == "not after 1970-01-01T00:00:01Z"
  expect placement(:unplaced(time.max_millis + 1, none), local) == "not before after-9999"
  expect utc(time.min_millis - 1) == "before-0000"
  expect length(3_844_500) == "1:04:05"
}
