// The words and tables that the commands print. It takes a few phrases from the `Problem` tables of
// input.stet and sealed.stet. The help and the rules of the command line are with main's options.
import unicode
import zone { Zone }
import ./account { Account, Tally }
import ./fixes { Conflict }
import ./input { BadLine }
import ./journal { Journal, NoSuchFix, Verdict }
import ./placement { Placement }
import ./rates { Drift, Rate }
import ./readings { ChangedDepth, Depth, Reading, WildTick, max_days }
import ./salvage { Fault }
import ./search { PlacedDive }
import ./stamps { Stamp }
import ./store { Refusal }
import ./surface { DiveWithInterval, Interval }
import ./time_text
import ./timeline { Timeline }

fn utc_text(ms: Int) -> Text { time_text.utc(ms).replace(".000Z", "Z") }

// What a command that changes the store has to tell.
pub type Outcome =
  | sealed(added: Int, repeated: Int)
  | added_fixes(added: Int, repeated: Int)
  | fix(number: Int)
  | tolerance

// Gives the outcome, and then a line for each other fix that has been set aside or come back.
pub fn change(outcome: Outcome, journal: Journal, before: [Verdict], after: [Verdict]) -> Text {
  var text: Text = match outcome {
    :sealed(added, repeated) =>
      "sealed {added.with_noun("reading", "readings")}, {repeated.with_commas()} already stored\n"
    :added_fixes(added, repeated) =>
      "added {added.with_noun("fix", "fixes")}, {repeated.with_commas()} already stored\n"
    :fix(number) => verdict_line(journal, number, after[number - 1])
    :tolerance => "the tolerance is {journal.rate.tolerance} parts per million\n"
  }

  for index, verdict in after {
    was_set_aside = before.get(index) is some(:set_aside(_))
    if was_set_aside != (verdict is :set_aside(_)) and outcome != :fix(index + 1) {
      text.add(verdict_line(journal, index + 1, verdict))
    }
  }

  text
}

fn verdict_line(journal: Journal, number: Int, verdict: Verdict) -> Text {
  "fix {number}: {describe_verdict(journal, verdict)}\n"
}

pub fn fixes_table(journal: Journal, verdicts: [Verdict]) -> Text {
  var rows: List<List<Text>> = [["FIX", "STAMP", "TIME", "STATUS"]]
  for index, filed in journal.filed {
    status = describe_verdict(journal, verdicts[index])
    rows.push(["{index + 1}", "{filed.fix.stamp}", utc_text(filed.fix.time), status])
  }

  unicode.format_table(rows, [])
}

fn describe_verdict(journal: Journal, verdict: Verdict) -> Text {
  match verdict {
    :in_use => "in use"
    :withdrawn => "withdrawn"
    :set_aside(objection) => {
      number = journal.number_of(objection.other) else panic("a fix in use has been filed")
      other = "fix {number} ({objection.other.stamp} at {utc_text(objection.other.time)})"
      "set aside: {describe_conflict(objection.conflict, other)}"
    }
  }
}

fn describe_conflict(conflict: Conflict, other: Str) -> Text {
  match conflict {
    :same_tick => "{other} gives that tick another time"
    :backward => "time would run backward between it and {other}"
    :too_soon(ticks) =>
      "too little time for the {ticks.with_noun("tick", "ticks")} between it and {other}"
    :too_late(ticks) =>
      "too much time for the {ticks.with_noun("tick", "ticks")} between it and {other}"
  }
}

pub fn dives_table(dives: [PlacedDive], rate: Rate, local: Zone) -> Text {
  var rows: List<List<Text>> = [["DIVE", "LENGTH", "DEPTH", "STATUS", "START"]]
  for placed in dives {
    DiveCells { dive, length, depth, status, start } = DiveCells.of(placed, rate, local)
    rows.push([dive, length, depth, status, start])
  }

  unicode.format_table(rows, [:left, :right, :right])
}

pub fn surface_table(dives: [DiveWithInterval], rate: Rate, local: Zone) -> Text {
  var rows: List<List<Text>> = [["DIVE", "LENGTH", "DEPTH", "SURFACE", "STATUS", "START"]]
  for DiveWithInterval { placed, interval } in dives {
    DiveCells { dive, length, depth, status, start } = DiveCells.of(placed, rate, local)
    rows.push([dive, length, depth, interval_cell(interval), status, start])
  }

  unicode.format_table(rows, [:left, :right, :right, :right])
}

data DiveCells { dive: Text, length: Text, depth: Text, status: Text, start: Text }

fn DiveCells.of(placed: PlacedDive, rate: Rate, local: Zone) -> DiveCells {
  DiveCells {
    dive: "{placed.dive.first}",
    length: time_text.length(placed.length(rate)),
    depth: depth_text(placed.dive.max_depth),
    status: placed.start.status(),
    start: time_text.placement(placed.start, local),
  }
}

fn interval_cell(interval: Interval) -> Text {
  match interval {
    :first_dive => "-"
    :lasted(ms) => time_text.length(ms)
    :at_most(ms) => "at most {time_text.length(ms)}"
    :unknown => "unknown"
  }
}

fn depth_text(depth: Depth) -> Text { "{depth.text().without_trailing_zeros()} m" }

pub fn days_table(account: Account, local: Zone) -> Text {
  var rows: List<List<Text>> = [["DAY", "DIVES", "TIME", "DEPTH", "IN", "OUT"]]
  for row in account.rows {
    rows.push([
      time_text.dates(row.days),
      "{row.tally.dives}",
      time_text.duration(row.tally.seconds),
      depth_text(row.max_depth),
      minute_cell(row.time_in, local),
      minute_cell(row.time_out, local),
    ])
  }

  var text = unicode.format_table(rows, [:left, :right, :right, :right])
  text.add(tally_line("total", account.total))
  if account.perhaps.dives > 0 { text.add(tally_line("perhaps also", account.perhaps)) }
  text
}

fn minute_cell(ms: Int?, local: Zone) -> Text {
  ms.map(known => time_text.local_minute(known, local)) else "-"
}

fn tally_line(label: Str, tally: Tally) -> Text {
  "{label}: {tally.dives.with_noun("dive", "dives")}, {time_text.duration(tally.seconds)}\n"
}

// A row for each power-on that has a reading or a fix in use.
pub fn clock_table(timeline: Timeline, local: Zone) -> Text {
  var power_ons = timeline.odometer.power_ons() + timeline.fixes.map(fix => fix.stamp.power_on)
  power_ons.sort()
  power_ons.dedup()

  var rows: List<List<Text>> = [["POWER-ON", "TICKS", "FIXES", "DRIFT", "STATUS", "START"]]
  for power_on in power_ons {
    start = timeline.place(Stamp { power_on, tick: 0 })
    rows.push([
      "{power_on}",
      "{timeline.odometer.length(power_on)}",
      "{timeline.fixes_in(power_on).size}",
      describe_drift(timeline.drift(power_on)),
      start.status(),
      time_text.placement(start, local),
    ])
  }

  ticks = timeline.rate.ticks_per_second.with_noun("tick", "ticks")
  heading = "{ticks} a second, give or take {timeline.rate.tolerance} ppm"
  "{heading}\n{unicode.format_table(rows, [:left, :right, :right])}"
}

fn describe_drift(measured: Drift?) -> Text {
  drift = measured else return "unknown"
  if drift == 0 {
    "none seen"
  } else {
    "{drift.abs()} ppm {if drift > 0 { "slow" } else { "fast" }}"
  }
}

pub const readings_header = "power_on,tick,depth_m,status,time,earliest,latest\n"

pub fn reading_row(reading: Reading, placed: Placement) -> Text {
  times = "{time_cell(placed.time())},{time_cell(placed.earliest())},{time_cell(placed.latest())}"
  "{reading.stamp.power_on},{reading.stamp.tick},{reading.depth},{placed.status()},{times}\n"
}

pub const raw_header = "power_on,tick,depth_m\n"

pub fn raw_row(reading: Reading) -> Text {
  "{reading.stamp.power_on},{reading.stamp.tick},{reading.depth}\n"
}

fn time_cell(ms: Int?) -> Text { ms.map(known => time_text.utc(known)) else "" }

pub fn intact(readings: Int, fixes: Int) -> Text {
  "{readings.with_noun("reading", "readings")} and {fixes.with_noun("fix", "fixes")} are intact\n"
}

// The rest are messages for standard error, and have no line ending.

pub fn set_aside_warning(verdicts: [Verdict]) -> Text? {
  count = verdicts.count(verdict => verdict is :set_aside(_))
  if count == 0 { return none }

  subject = count.with_noun("fix is", "fixes are")
  "{subject} set aside, so the times may be wrong. `fixes` tells why"
}

pub fn refusal(reason: Refusal) -> Text {
  match reason {
    :not_a_store => "there's no store in that folder. Make one with init"
    :already_made(rate) => "that store was already made, with --ticks-per-second {rate.ticks_per_second} --tolerance {rate.tolerance}"
    :no_dive(stamp) => "there's no dive at {stamp}"
  }
}

pub fn bad_line(bad: BadLine) -> Text { "line {bad.number}: {bad.problem.message}" }

pub fn changed_depth(changed: ChangedDepth) -> Text {
  "the reading at {changed.stamp} is already sealed with another depth"
}

pub fn wild_tick(wild: WildTick) -> Text {
  "the reading at {wild.stamp} is more than {max_days.with_commas()} days into its power-on"
}

pub const too_many_ticks = "the power-ons add up to more than 10^15 ticks"

pub fn no_such_fix(missing: NoSuchFix) -> Text { "there's no fix {missing.number}" }

pub fn fault(found: Fault) -> Text {
  match found {
    :damaged(damage) => "the store is damaged: {damage.file} {damage.problem.message}"
    :unreadable(e) => "{e}"
    :disputed(versions) => {
      depths = versions.map(held => "{held.file()} has {held.reading.depth} m")
      "the reading at {versions[0].reading.stamp} is left out, since {depths.join(" and ")}"
    }
  }
}
