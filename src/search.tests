import tzdata
import ./helpers { ms, zone_named }

fn days_in(name: Str, first: Str, last: Str) -> Period {
  local = zone_named(name)
  Period.of_days(time.Date.parse(first), time.Date.parse(last), local)
}

test "a day includes an hour that's repeated after midnight has struck" {
  // At a minute past midnight, the clocks there went back to 23:01.
  expect days_in("America/St_Johns", "2010-11-06", "2010-11-06")
    == Period { from: ms("2010-11-06T00:00:00-02:30"), until: ms("2010-11-07T00:00:00-03:30") }
}

// Expects the period of a moment's own day to include it, and to start and end on that day.
fn expect_inside_its_day(moment: Moment, local: Zone) {
  day = local.to_local(moment).date
  Period { from: some(from), until: some(until) } =
    Period.of_days(day, day, local) else panic("a day has two ends")
  expect from <= moment.ms() < until
  expect [from, until - 1].all(edge => local.to_local(Moment.from_ms(edge)).date == day)
}

test "a moment is inside its own day, around every change of the clocks in every zone" {
  set_time_limit(120s)
  for name in tzdata.names() {
    local = zone_named(name)
    var change = Moment.from_ms(ms("1800-01-01T00:00:00Z"))
    while local.next_change(change) is some(next) and time.date(next).year < 2040 {
      change = next
      for moment in [change - 1ms, change] { expect_inside_its_day(moment, local) }
    }
  }
}
