import ./helpers { at }

test "counts the ticks within a power-on and across several" {
  odometer = Odometer([at("1:40"), at("1:100"), at("2:50"), at("5:7")])
  expect odometer.power_ons() == [1, 2, 5]
  expect odometer.length(1) == 100 and odometer.length(3) == 0 and odometer.length(5) == 7
  expect odometer.ticks_between(at("1:10"), at("1:500")) == 490
  expect odometer.ticks_between(at("1:10"), at("2:5")) == 95
  expect odometer.ticks_between(at("1:10"), at("9:1")) == 90 + 50 + 7 + 1
  expect odometer.ticks_between(at("1:500"), at("3:0")) == 50
  expect odometer.ticks_between(at("0:9"), at("1:0")) == 0
}

test "refuses more ticks than can be turned into times" {
  longest = Stamp { power_on: 1, tick: max_ticks }
  expect Odometer([longest]).length(1) == max_ticks
  expect Odometer([longest, at("2:1")]) fails TooManyTicks {}
}
