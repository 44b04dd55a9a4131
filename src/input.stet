// Reads the lines that are downloaded from a logger. Blank lines and a header are skipped.
import time
import ./fixes { Fix }
import ./readings { Depth, Meters, Reading }
import ./stamps { Stamp }

pub table Problem | message: LogLine {
  reading_columns | "expected power_on,tick,depth_m"
  fix_columns     | "expected power_on,tick,time"
  time            | "the time must look like 2027-01-05T09:30:00Z or 2027-01-05T20:30:00+11:00"
  stamp           | "the power-on must be a whole number under 2^32, and the tick one up to 10^15"
  depth           | "the depth must be in meters, within 11000 of 0 and with at most 3 decimal places"
  order           | "this reading doesn't come after the one before it"
  cut_short       | "it has no line ending, so the download may have been cut short"
}

pub data BadLine { number: Int, problem: Problem }

pub fn parse_readings(text: [u8]) -> List<Reading> {
  var readings = List<Reading>()
  for_each_row(text, "depth_m", :reading_columns, (stamp, cell) => {
    depth = parse_depth(cell) else fail Problem.depth
    if readings.last() is some(last) and not last.stamp.is_before(stamp) { fail Problem.order }
    readings.push(Reading { stamp, depth })
  })

  // A depth of 12.5 that's cut to 1 still parses, and would be sealed for good.
  if not text.is_empty() and not text.ends_with("\n") { fail cut_short(text) }

  readings
}

fn parse_depth(cell: [u8]) -> Depth? { Depth.of(try Meters.read(try cell.utf8())) }

pub fn parse_fixes(text: [u8]) -> List<Fix> {
  var fixes = List<Fix>()
  for_each_row(text, "time", :fix_columns, (stamp, cell) => {
    moment = time.parse(cell) else fail Problem.time
    fixes.push(Fix { stamp, time: moment.ms() })
  })

  // An offset of +10:30 that's cut to +10 still parses. No other part of a time does.
  if text.last_items(3) is ['+' | '-', _, _] { fail cut_short(text) }

  fixes
}

fn cut_short(text: [u8]) -> BadLine {
  BadLine { number: text.split('\n').count(), problem: :cut_short }
}

// Passes on each row's stamp and its third cell.
fn for_each_row(
  text: [u8],
  third_column: Str,
  wrong_columns: Problem,
  handle: fn(Stamp, [u8]) fails Problem,
) {
  var number = 0
  for line in (text.strip_prefix("\u{feff}") else text).split('\n') {
    number += 1
    if line.trim().is_empty() { continue }

    (power_on, tick, cell) = three_cells(line) else fail BadLine { number, problem: wrong_columns }
    if power_on == "power_on" {
      if tick == "tick" and cell == third_column { continue }
      fail BadLine { number, problem: wrong_columns }
    }

    stamp = Stamp.parse(power_on, tick) else fail BadLine { number, problem: :stamp }
    handle(stamp, cell) catch problem { fail BadLine { number, problem } }
  }
}

fn three_cells(line: [u8]) -> ([u8], [u8], [u8])? {
  (first, some(rest)) = line.cut(',') else return none
  (second, some(third)) = rest.cut(',') else return none
  if third.has(',') { return none }

  (first.trim(), second.trim(), third.trim())
}
