import tzdata
import ./helpers { ms, zone_named }

fn days(first: Str, last: Str) -> Days {
  Days.of_dates(time.Date.parse(first), time.Date.parse(last))
}

test "a range's days go by its limits, to the millisecond" {
  (hobart, midnight) = (zone_named("Australia/Hobart"), ms("2027-01-05T00:00:00+11:00"))
  expect Days.possible(:bounded(midnight - 9000, midnight - 1), hobart)
    == days("2027-01-04", "2027-01-04")
  expect Days.possible(:timed(midnight - 2000, midnight - 4000, midnight), hobart)
    == days("2027-01-04", "2027-01-05")
  expect Days.possible(:unplaced(midnight, none), hobart) == days("2027-01-05", "")
  expect Days.possible(:unplaced(none, midnight - 1), hobart) == days("", "2027-01-04")
  expect Days.possible(:unplaced(none, none), hobart) == days("", "")
}

test "a range has both days if the clocks go back across midnight in it" {
  // At a minute past midnight, the clocks there went back to 23:01.
  local = zone_named("America/St_Johns")
  (from, to) = (ms("2010-11-07T00:00:30-02:30"), ms("2010-11-06T23:30:00-03:30"))
  expect Days.possible(:bounded(from, to), local) == days("2010-11-06", "2010-11-07")
  expect Days.possible(:unplaced(from, none), local) == days("2010-11-06", "")
  expect Days.possible(:unplaced(none, to), local) == days("", "2010-11-07")
  expect Days.possible(:bounded(from, from + 29_999), local) == days("2010-11-07", "2010-11-07")
  expect Days.possible(:bounded(from + 30_000, to), local) == days("2010-11-06", "2010-11-06")
}

test "a range can reach beyond the calendar" {
  (utc, far) = (Zone.new_utc(), each(1, 1_000_000_000_000, 3_000_000_000_000_000_000))
  expect Days.possible(:bounded(time.min_millis - far, time.max_millis + far), utc)
    == Days { first: before_calendar, last: after_calendar }
  expect Days.possible(:bounded(time.min_millis, time.max_millis), utc)
    == days("0000-01-01", "9999-12-31")
}

// Between these times, the date only goes forward. So they hold the earliest and latest of any
// range from one of them to another.
fn times_around(change: Moment, local: Zone) -> List<Moment> {
  var times = [-72h, -23h, -30s, 0s, 30m, 23h, 72h].map(offset => change + offset)
  var after = change - 72h
  while local.next_change(after) is some(next) and next <= change + 72h {
    times.extend([next - 1ms, next])
    after = next
  }

  times.sorted()
}

test "a range has just the days of the times in it, around every change of the clocks in every zone" {
  set_time_limit(120s)
  for name in tzdata.names() {
    local = zone_named(name)
    var change = Moment.from_ms(ms("1800-01-01T00:00:00Z"))
    while local.next_change(change) is some(next) and time.date(next).year < 2040 {
      change = next
      times = times_around(change, local)
      dates = times.map(moment => Day(local.to_local(moment).date.day_number()))
      for end, to in times {
        for start, from in times[..=end] {
          expect Days.possible(:bounded(from.ms(), to.ms()), local)
            == Days { first: dates[start..=end].min(), last: dates[start..=end].max() }
        }
      }
    }
  }
}
