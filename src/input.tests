import ./helpers { fix_at, reading_at }

test "reads rows, and skips a header and blank lines" {
  expect parse_readings("\u{feff}power_on,tick,depth_m\r\n1,0,-0.02\r\n\r\n1, 5, 3\n2,0,12.125\n")
    == [reading_at("1:0", -0.02), reading_at("1:5", 3), reading_at("2:0", 12.125)]
  expect parse_readings("") == []
}

test "a bad reading is refused with its line" {
  (line, problem) = each(
    ("2,6", Problem.reading_columns),
    ("2,6,1,5", Problem.reading_columns),
    ("2,-6,1", Problem.stamp),
    ("2,6,", Problem.depth),
    ("2,6,1.2345", Problem.depth),
    ("2,6,11000.001", Problem.depth),
    ("2,5,1", Problem.order),
    ("1,9,1", Problem.order),
  )
  expect parse_readings("2,5,1\n\n{line}\n") fails BadLine(bad)
    and bad == BadLine { number: 3, problem }
}

test "fixes may come in any order, and each time needs an offset" {
  expect parse_fixes("power_on,tick,time\n2,0,1970-01-01T11:00:09+11:00\n1,7,1970-01-01T00:00:01Z")
    == [fix_at("2:0", 9), fix_at("1:7", 1)]
  expect parse_fixes("1,7,2027-01-05T09:30:00") fails BadLine { number: 1, problem: :time }
}

test "a download that stops inside a line is refused" {
  expect parse_readings("2,5,12.5\n2,6,1") fails BadLine { number: 2, problem: :cut_short }
}

test "a fix that's cut inside its offset is refused" {
  // The offset was +10:30.
  expect parse_fixes("1,7,2027-01-05T09:30:00+10") fails BadLine { number: 1, problem: :cut_short }
}

test "a download that's cut anywhere is refused, or gives just its first rows" {
  offset = each("Z", "+10:30", "-03:30", "+1030", "+10")
  ending = each("\n", "\r\n")
  fixes = [
    "power_on,tick,time",
    "1,7,2027-01-05T09:30:00{offset}",
    "12,75,2027-01-06T09:30:15.25{offset}",
    "",
  ].join(ending)
  readings = ["power_on,tick,depth_m", "1,7,-0.02", "12,75,12.125", ""].join(ending)
  (all_fixes, all_readings) = (parse_fixes(fixes), parse_readings(readings))
  expect (all_fixes.size, all_readings.size) == (2, 2)

  for size in 0..fixes.size {
    read = parse_fixes(fixes[..size]) catch _ { continue }
    expect read == all_fixes.first_items(read.size)
  }

  for size in 0..readings.size {
    read = parse_readings(readings[..size]) catch _ { continue }
    expect read == all_readings.first_items(read.size)
  }
}

table Column | text: Str {
  power_on   | "power_on"
  tick       | "tick"
  meters     | " depth_m"
  feet       | "depth_ft"
  time       | "time"
  more       | "time\r1"
  blank      | ""
}

test "the only words that are skipped are the file's own column names" {
  columns = List.filled_by(each(1..=4), _ => each(Column.all))
  line = "{columns.map(column => column.text).join(",")}\r\n"
  if line.is_blank() { return }

  if columns == [:power_on, :tick, :meters] {
    expect parse_readings(line) == []
  } else {
    expect parse_readings(line) fails BadLine { number: 1, .. }
  }

  if columns == [:power_on, :tick, :time] {
    expect parse_fixes(line) == []
  } else {
    expect parse_fixes(line) fails BadLine { number: 1, .. }
  }
}
