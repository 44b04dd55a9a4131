// Finds the dives that may have happened in a period.
import time
import zone { LocalTime, Zone }
import ./dives { Dive, are_in_order }
import ./elapsed { PlacedStamp }
import ./placement { Placement }
import ./rates { Rate }
import ./timeline { Timeline }

// Milliseconds since 1970, including `from` but not `until`. None means that there's no limit.
pub data Period { from: Int?, until: Int? }

// The days from `first` to `last`, including both.
pub fn Period.of_days(first: time.Date?, last: time.Date?, local: Zone) -> Period {
  Period {
    from: first.map(day => Int(local.start_of_day(day).ms())),
    until: if last is some(day) { end_of_day(day, local) } else { none },
  }
}

// If the clocks go back across midnight, a day goes on after the next one has started.
fn end_of_day(day: time.Date, local: Zone) -> Int? {
  last_instant = time.TimeOfDay { hour: 23, minute: 59, second: 59, ms: 999 }
  if local.to_moment(LocalTime { date: day, time: last_instant }) is :ambiguous(_, later) {
    return later.ms() + 1
  }

  local.start_of_day(try day.plus_days(1)).ms()
}

spec fn Period.meets(self, start: Int, end: Int) -> Bool {
  (if @until is some(until) { start < until }) and (if @from is some(from) { from <= end })
}

// Whether it shares an instant with a range. None means that the range has no limit on that side.
spec fn Period.reaches(self, earliest: Int?, latest: Int?) -> Bool {
  (if (earliest, @until) is (some(start), some(until)) { start < until })
    and (if (@from, latest) is (some(from), some(end)) { from <= end })
}

pub data PlacedDive { dive: Dive, start: Placement, end: Placement }

pub fn PlacedDive.of(dive: Dive, timeline: Timeline) -> PlacedDive {
  PlacedDive { dive, start: timeline.place(dive.first), end: timeline.place(dive.last) }
}

pub fn PlacedDive.first(self) -> PlacedStamp { PlacedStamp { stamp: @dive.first, placed: @start } }

pub fn PlacedDive.last(self) -> PlacedStamp { PlacedStamp { stamp: @dive.last, placed: @end } }

// In milliseconds.
pub fn PlacedDive.length(self, rate: Rate) -> Int {
  elapsed.between(@first(), @last(), rate) else panic("a dive is in one power-on")
}

// A dive is only left out if its limits rule the period out, so one with no limits is always found.
fn Period.may_overlap(self, start: Placement, end: Placement) -> Bool {
  if @until is some(until) and start.earliest() is some(earliest) and earliest >= until {
    return false
  }

  if @from is some(from) and end.latest() is some(latest) and latest < from { return false }
  true
}

pub fn dives_in(period: Period, dives: [Dive], timeline: Timeline) -> List<PlacedDive> {
  // A dive that started before the period's end and ended after its start is never missed, so long
  // as its ranges hold its true times. A wrong fix or a sealed wild tick can keep them from that.
  claim every dive in dives {
    every start: Int, end: Int {
      if timeline.place(dive.first).allows(start)
          and timeline.place(dive.last).allows(end)
          and period.meets(start, end) {
        result.any(found => found.dive == dive)
      }
    }
  }

  // It lists just the dives that their limits don't rule out, once each and in the order given.
  claim result.map(found => found.dive) == dives.filter(
    dive => period.reaches(
      timeline.place(dive.first).earliest(),
      timeline.place(dive.last).latest(),
    )
  )
  claim if are_in_order(dives) { are_in_order(result.map(found => found.dive)) }

  // Each has its own times.
  claim every found in result {
    found.start == timeline.place(found.dive.first) and found.end == timeline.place(found.dive.last)
  }

  dives
    .map(dive => PlacedDive.of(dive, timeline))
    .filter(placed => period.may_overlap(placed.start, placed.end))
}

test "a period includes its first instant and not its last" {
  period = Period { from: 100, until: 200 }
  expect period.may_overlap(:bounded(0, 50), :bounded(50, 100))
  expect not period.may_overlap(:bounded(0, 49), :bounded(50, 99))
  expect period.may_overlap(:unplaced(199, none), :unplaced(300, none))
  expect not period.may_overlap(:unplaced(200, none), :unplaced(300, none))
  expect period.may_overlap(:unplaced(none, none), :unplaced(none, none))
}
