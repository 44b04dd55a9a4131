// How an account's totals compare with what really happened. None of this runs.
part of account

// If each dive truly started on one of its possible days, the true count for any dates is at least
// the total, and at most that plus the "perhaps". A sealed wild tick can give a dive the wrong
// days.
pub proof fn totals_hold_the_true_count(
  asked: Days,
  dives: [Dive],
  timeline: Timeline,
  local: Zone,
  true_day: fn(Dive) -> Day,
) {
  require every dive in dives {
    timeline.odometer.has_reached(dive.first) and days_of(dive, timeline, local).has(true_day(dive))
  }

  claim if Account.of(asked, dives, timeline, local) returns account {
    account.total.dives
      <= dives.count(dive => asked.has(true_day(dive)))
      <= account.total.dives + account.perhaps.dives
  }
}

// Adding up some of the rows counts each of their dives once.
proof fn rows_add_up(
  rows: [Row],
  dives: [Dive],
  timeline: Timeline,
  local: Zone,
  is_chosen: fn(Days) -> Bool,
) {
  require count_their_dives(rows, dives, timeline, local)
  decreases rows.size
  claim rows.filter(row => is_chosen(row.days)).sum(row => row.tally.dives) == dives.count(
    dive => is_chosen(days_of(dive, timeline, local))
      and rows.any(row => row.days == days_of(dive, timeline, local))
  )

  if rows.last() is some(last) {
    rest = rows[..rows.size - 1]
    rows_add_up(rest, dives, timeline, local, is_chosen)
    counts_add_up(
      dives,
      dive => is_chosen(days_of(dive, timeline, local))
        and rest.any(row => row.days == days_of(dive, timeline, local)),
      dive => is_chosen(last.days) and days_of(dive, timeline, local) == last.days,
      dive => is_chosen(days_of(dive, timeline, local))
        and rows.any(row => row.days == days_of(dive, timeline, local)),
    )
  }
}

proof fn counts_add_up(
  dives: [Dive],
  one: fn(Dive) -> Bool,
  other: fn(Dive) -> Bool,
  either: fn(Dive) -> Bool,
) {
  require every dive in dives { Int(either(dive)) == Int(one(dive)) + Int(other(dive)) }
  claim dives.count(either) == dives.count(one) + dives.count(other)
}
