// Adds up the dives by the days on which they may have started.
import zone { Zone }
import ./days { Days }
import ./dives { Dive }
import ./readings { Depth }
import ./search { PlacedDive }
import ./time_text
import ./timeline { Timeline }

pub data Tally { dives: Int, seconds: Int }

// The dives that have the same possible days. The times are the best ones for the start of the
// first and the end of the last, if those are timed.
pub data Row { days: Days, tally: Tally, max_depth: Depth, time_in: Int?, time_out: Int? }

// `total` is for the rows whose days were all asked for, and `perhaps` for the others.
pub data Account { rows: List<Row>, total: Tally, perhaps: Tally }

// The dives have to be in the logger's order.
pub fn Account.of(asked: Days, dives: [Dive], timeline: Timeline, local: Zone) -> Account {
  rows = dives
    .group_by(dive => Days.possible(timeline.place(dive.first), local))
    .entry_list()
    .filter(group => asked.overlaps(group.key))
    .map(group => Row.of(group.key, group.value, timeline))
    .sorted_by(row => row.days.bounds())

  Account {
    total: add_up(rows.filter(row => asked.covers(row.days))),
    perhaps: add_up(rows.filter(row => not asked.covers(row.days))),
    rows,
  }
}

fn Row.of(days: Days, dives: [Dive], timeline: Timeline) -> Row {
  require not dives.is_empty()

  seconds =
    dives.sum(dive => time_text.nearest_second(PlacedDive.of(dive, timeline).length(timeline.rate)))
  Row {
    days,
    tally: Tally { dives: dives.size, seconds },
    max_depth: dives.map(dive => dive.max_depth).max() else panic("there's a dive"),
    time_in: timeline.place(dives[0].first).time(),
    time_out: timeline.place(dives[dives.size - 1].last).time(),
  }
}

fn add_up(rows: [Row]) -> Tally {
  Tally { dives: rows.sum(row => row.tally.dives), seconds: rows.sum(row => row.tally.seconds) }
}
