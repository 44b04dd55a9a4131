// The local days on which something may have happened.
import time
import zone { Zone }
import ./placement { Placement }

const ms_per_day = 24 * 60 * 60 * 1000

// A zone's offset is under 8 days, so the date is never earlier than it was this long before.
const max_setback = 16 * ms_per_day

// Enough ticks can take a time out of the years 0 to 9999. Each of these stands for all the days on
// its side of them.
pub const before_calendar = time.min_millis / ms_per_day - 1
pub const after_calendar = time.max_millis / ms_per_day + 1

// Counted from 1970-01-01.
pub type Day = Int where before_calendar <= it <= after_calendar

// The days from `first` to `last`, including both. None means that there's no limit.
pub data Days { first: Day?, last: Day? }

pub fn Days.of_dates(first: time.Date?, last: time.Date?) -> Days {
  Days { first: first?.day_number(), last: last?.day_number() }
}

// Having no first day comes before any day, and having no last day after.
pub fn Days.bounds(self) -> (Int, Int) { (@first else Int.min_value(), @last else Int.max_value()) }

pub spec fn Days.has(self, day: Day) -> Bool {
  (if @first is some(first) { first <= day }) and (if @last is some(last) { day <= last })
}

pub spec fn Days.is_empty(self) -> Bool { not @has(@first else @last else 0) }

pub fn Days.overlaps(self, other: Days) -> Bool {
  claim every day: Day {
    if @has(day) and other.has(day) { result }
  }

  claim if result and not @is_empty() and not other.is_empty() {
    any day: Day { @has(day) and other.has(day) }
  }

  ((first, last), (other_first, other_last)) = (@bounds(), other.bounds())
  first <= other_last and other_first <= last
}

pub fn Days.covers(self, other: Days) -> Bool {
  claim if not result
      and not other.is_empty()
      and @first != before_calendar
      and @last != after_calendar {
    any day: Day { other.has(day) and not @has(day) }
  }

  claim every day: Day {
    if result and other.has(day) { @has(day) }
  }

  ((first, last), (other_first, other_last)) = (@bounds(), other.bounds())

  // If any of the other's days is left out, one of its ends is.
  prove other.is_empty()
    or (other.has(other.first else before_calendar) and other.has(other.last else after_calendar))
  first <= other_first and other_last <= last
}

// From the earliest local date in a range to the latest. If the clocks go back across midnight,
// those may be on either side of that change, and not at the range's ends.
pub fn Days.possible(placed: Placement, local: Zone) -> Days {
  claim every ms: Int {
    if placed.allows(ms) { result.has(day_of(ms, local)) }
  }

  claim if any ms: Int { placed.allows(ms) } {
    every day: Day {
      if result.first == day or result.last == day {
        any ms: Int { placed.allows(ms) and day_of(ms, local) == day }
      }
    }
  }

  claim (result.first is none) == (placed.earliest() is none)
    and (result.last is none) == (placed.latest() is none)

  Days {
    first: placed.earliest().map(from => first_day(from, placed.latest(), local)),
    last: placed.latest().map(to => last_day(placed.earliest(), to, local)),
  }
}

fn first_day(from: Int, to: Int?, local: Zone) -> Day {
  claim every ms: Int {
    if from <= ms <= (to else ms) { result <= day_of(ms, local) }
  }

  claim if from <= (to else from) {
    any ms: Int { from <= ms <= (to else ms) and result == day_of(ms, local) }
  }

  reach = from + max_setback
  var day = day_of(from, local), at = from
  while next_change(at, local) is some(change) and change <= min(to else reach, reach) {
    invariant from <= at and day <= day_of(from, local) and day <= day_of(at, local)
    invariant every ms: Int {
      if from <= ms <= at { day <= day_of(ms, local) }
    }

    day = min(day, day_of(change, local))
    at = change
  }

  day
}

fn last_day(from: Int?, to: Int, local: Zone) -> Day {
  claim every ms: Int {
    if (from else ms) <= ms <= to { day_of(ms, local) <= result }
  }

  claim if (from else to) <= to {
    any ms: Int { (from else ms) <= ms <= to and result == day_of(ms, local) }
  }

  reach = to - max_setback
  start = max(from else reach, reach)
  var day = day_of(to, local), at = start
  while next_change(at, local) is some(change) and change <= to {
    invariant start <= at and day_of(to, local) <= day
    invariant every ms: Int {
      if start <= ms < at { day_of(ms, local) <= day }
    }

    day = max(day, day_of(change - 1, local))
    at = change
  }

  day
}

// The next time that a zone's clocks change. Until then, the date only goes forward.
fn next_change(after: Int, local: Zone) -> Int? {
  claim if result is some(change) { after < change }
  claim every a: Int, b: Int {
    if after <= a <= b and (if result is some(change) { b < change }) {
      day_of(a, local) <= day_of(b, local)
    }
  }

  local.next_change(nearest_moment(after)).map(change => change.micros().ceil_div(1000))
}

fn day_of(ms: Int, local: Zone) -> Day {
  claim if time.min_millis <= ms <= time.max_millis and before_calendar < result < after_calendar {
    result == local.to_local(Moment.from_ms(ms)).date.day_number()
  }

  moment = nearest_moment(ms)
  (moment.ms() + local.offset_at(moment).seconds * 1000).floor_div(ms_per_day)
    .clamp(before_calendar, after_calendar)
}

// A time that's this far outside the calendar has the same Day as any that's farther.
fn nearest_moment(ms: Int) -> Moment {
  Moment.from_ms(ms.clamp(time.min_millis - max_setback, time.max_millis + max_setback))
}
