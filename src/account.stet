// Adds up the dives by the days on which they may have started.
part proofs/account

import zone { Zone }
import ./days { Day, Days }
import ./dives { Dive }
import ./readings { Depth }
import ./search { PlacedDive }
import ./time_text
import ./timeline { Timeline }

pub data Tally { dives: Int, seconds: Int }

// The dives that have the same possible days. The times are the best ones for the start of the
// first and the end of the last, if those are timed.
pub data Row { days: Days, tally: Tally, max_depth: Depth, time_in: Int?, time_out: Int? }

// `total` is for the rows whose days were all asked for, and `perhaps` for the others.
pub data Account { rows: List<Row>, total: Tally, perhaps: Tally }

// The dives have to be in the logger's order.
pub fn Account.of(asked: Days, dives: [Dive], timeline: Timeline, local: Zone) -> Account {
  claim are_rows_for(asked, result.rows, dives, timeline, local)
  claim result.total.dives == dives.count(
    dive => asked.overlaps(days_of(dive, timeline, local))
      and asked.covers(days_of(dive, timeline, local))
  )
  claim result.perhaps.dives == dives.count(
    dive => asked.overlaps(days_of(dive, timeline, local))
      and not asked.covers(days_of(dive, timeline, local))
  )
  claim if asked.first is none and asked.last is none { result.total.dives == dives.size }

  rows = rows_for(asked, dives, timeline, local)
  proof rows_add_up(rows, dives, timeline, local, days => asked.covers(days))
  proof rows_add_up(rows, dives, timeline, local, days => not asked.covers(days))
  Account {
    total: add_up(rows.filter(row => asked.covers(row.days))),
    perhaps: add_up(rows.filter(row => not asked.covers(row.days))),
    rows,
  }
}

fn rows_for(asked: Days, dives: [Dive], timeline: Timeline, local: Zone) -> List<Row> {
  claim are_rows_for(asked, result, dives, timeline, local)

  groups = dives.group_by(dive => days_of(dive, timeline, local))
  shown = groups.keys().filter(days => asked.overlaps(days)).sorted_by(days => days.bounds())
  prove every j in 0..shown.size {
    every i in 0..j { shown[i] != shown[j] }
  }

  prove every j in 0..shown.size {
    every i in 0..j { shown[i].bounds() < shown[j].bounds() }
  }

  prove every days in shown {
    groups.get(days) is some(group)
      and 0 < group.size
      and group.size == dives.count(dive => days_of(dive, timeline, local) == days)
  }

  shown.map(days => Row.of(days, groups.get(days) else panic("it's one of the keys"), timeline))
}

// A dive has a row just when one of its days is asked for. The dates don't alter that row's count.
spec fn are_rows_for(
  asked: Days,
  rows: [Row],
  dives: [Dive],
  timeline: Timeline,
  local: Zone,
) -> Bool {
  count_their_dives(rows, dives, timeline, local)
    and (every row in rows { asked.overlaps(row.days) })
    and every dive in dives {
      if asked.overlaps(days_of(dive, timeline, local)) {
        rows.any(row => row.days == days_of(dive, timeline, local))
      }
    }
}

// The rows are in order, and no two have the same days. Each counts just the dives that have its
// days.
spec fn count_their_dives(rows: [Row], dives: [Dive], timeline: Timeline, local: Zone) -> Bool {
  (every j in 0..rows.size {
    every i in 0..j { rows[i].days.bounds() < rows[j].days.bounds() }
  })
    and every row in rows {
      0 < row.tally.dives
        and row.tally.dives == dives.count(dive => days_of(dive, timeline, local) == row.days)
    }
}

fn days_of(dive: Dive, timeline: Timeline, local: Zone) -> Days {
  Days.possible(timeline.place(dive.first), local)
}

fn Row.of(days: Days, dives: [Dive], timeline: Timeline) -> Row {
  require not dives.is_empty()

  seconds =
    dives.sum(dive => time_text.nearest_second(PlacedDive.of(dive, timeline).length(timeline.rate)))
  Row {
    days,
    tally: Tally { dives: dives.size, seconds },
    max_depth: dives.map(dive => dive.max_depth).max() else panic("there's a dive"),
    time_in: timeline.place(dives[0].first).time(),
    time_out: timeline.place(dives[dives.size - 1].last).time(),
  }
}

fn add_up(rows: [Row]) -> Tally {
  Tally { dives: rows.sum(row => row.tally.dives), seconds: rows.sum(row => row.tally.seconds) }
}
