// The lemmas behind the odometer's claims. None of this runs.
part of odometer

pub proof fn ticks_add_up(odometer: Odometer, from: Stamp, via: Stamp, to: Stamp) {
  require not via.is_before(from), not to.is_before(via), odometer.has_reached(via)
  claim odometer.ticks_between(from, to)
    == odometer.ticks_between(from, via) + odometer.ticks_between(via, to)
}

// A power-on's length as `Odometer.new` sees it, while it's still adding laps.
spec fn lap_length(laps: [Lap], power_on: PowerOn) -> Int {
  claim if every lap in laps { lap.power_on != power_on } { result == 0 }

  last = laps.last() else return 0
  earlier = laps[..laps.size - 1]
  if last.power_on == power_on {
    last.total - (earlier.last()?.total else 0)
  } else {
    lap_length(earlier, power_on)
  }
}

proof fn length_is_lap_length(odometer: Odometer, power_on: PowerOn) {
  claim odometer.length(power_on) == lap_length(odometer.laps, power_on)
}
