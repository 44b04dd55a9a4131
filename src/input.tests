import ./helpers { reading_at }

test "reads rows, and skips a header and blank lines" {
  expect parse_readings("\u{feff}power_on,tick,depth_m\r\n1,0,-0.02\r\n\r\n1, 5, 3\n2,0,12.125")
    == [reading_at("1:0", -0.02), reading_at("1:5", 3), reading_at("2:0", 12.125)]
  expect parse_readings("") == []
}

test "a bad reading is refused with its line" {
  (line, problem) = each(
    ("2,6", Problem.reading_columns),
    ("2,6,1,5", Problem.reading_columns),
    ("2,-6,1", Problem.stamp),
    ("2,6,", Problem.depth),
    ("2,6,1.2345", Problem.depth),
    ("2,6,11000.001", Problem.depth),
    ("2,5,1", Problem.order),
    ("1,9,1", Problem.order),
  )
  expect parse_readings("2,5,1\n\n{line}\n") fails BadLine(bad)
    and bad == BadLine { number: 3, problem }
}
