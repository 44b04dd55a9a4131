// The local days on which something may have happened.
import time
import zone { Zone }
import ./placement { Placement }

const ms_per_day = 24 * 60 * 60 * 1000

// No zone is a day away from UTC, so the date is never earlier than it was this long before.
const max_setback = 2 * ms_per_day

// Enough ticks can take a time out of the years 0 to 9999. Each of these stands for all the days on
// its side of them.
pub const before_calendar = time.min_millis / ms_per_day - 1
pub const after_calendar = time.max_millis / ms_per_day + 1

// Counted from 1970-01-01.
pub type Day = Int where before_calendar <= it <= after_calendar

// The days from `first` to `last`, including both. None means that there's no limit.
pub data Days { first: Day?, last: Day? }

pub fn Days.of_dates(first: time.Date?, last: time.Date?) -> Days {
  Days { first: first?.day_number(), last: last?.day_number() }
}

// Having no first day comes before any day, and having no last day after.
pub fn Days.bounds(self) -> (Int, Int) { (@first else Int.min_value(), @last else Int.max_value()) }

pub spec fn Days.has(self, day: Day) -> Bool {
  (if @first is some(first) { first <= day }) and (if @last is some(last) { day <= last })
}

pub spec fn Days.is_empty(self) -> Bool { not @has(@first else @last else 0) }

pub fn Days.overlaps(self, other: Days) -> Bool {
  claim every day: Day {
    if @has(day) and other.has(day) { result }
  }

  claim if result and not @is_empty() and not other.is_empty() {
    any day: Day { @has(day) and other.has(day) }
  }

  ((first, last), (other_first, other_last)) = (@bounds(), other.bounds())
  first <= other_last and other_first <= last
}

pub fn Days.covers(self, other: Days) -> Bool {
  claim if not result
      and not other.is_empty()
      and @first != before_calendar
      and @last != after_calendar {
    any day: Day { other.has(day) and not @has(day) }
  }

  claim every day: Day {
    if result and other.has(day) { @has(day) }
  }

  ((first, last), (other_first, other_last)) = (@bounds(), other.bounds())

  // If any of the other's days is left out, one of its ends is.
  prove other.is_empty()
    or (other.has(other.first else before_calendar) and other.has(other.last else after_calendar))
  first <= other_first and other_last <= last
}

// From the earliest local date in a range to the latest. If the clocks go back across midnight,
// those may be on either side of that change, and not at the range's ends.
pub fn Days.possible(placed: Placement, local: Zone) -> Days {
  Days {
    first: placed.earliest().map(from => first_day(from, placed.latest(), local)),
    last: placed.latest().map(to => last_day(placed.earliest(), to, local)),
  }
}

fn first_day(from: Int, to: Int?, local: Zone) -> Day {
  reach = from + max_setback
  var day = day_of(from, local)
  for change in clock_changes(from, min(to else reach, reach), local) {
    day = min(day, day_of(change, local))
  }

  day
}

fn last_day(from: Int?, to: Int, local: Zone) -> Day {
  reach = to - max_setback
  var day = day_of(to, local)
  for change in clock_changes(max(from else reach, reach), to, local) {
    day = max(day, day_of(change - 1, local))
  }

  day
}

// The times after `from`, up to and including `to`, at which a zone's clocks change.
fn clock_changes(from: Int, to: Int, local: Zone) -> List<Int> {
  var changes = List<Int>(), after = Moment.checked_from_ms(from) else return []
  while local.next_change(after) is some(change) and change.ms() <= to {
    changes.push(change.ms())
    after = change
  }

  changes
}

fn day_of(ms: Int, local: Zone) -> Day {
  moment = Moment.checked_from_ms(ms)
    else return if ms < 0 { before_calendar } else { after_calendar }
  (ms + local.offset_at(moment).seconds * 1000).floor_div(ms_per_day)
    .clamp(before_calendar, after_calendar)
}
