// What's known about when something happened. Times are in milliseconds since 1970.

pub type Placement =
  | timed(time: Int, earliest: Int, latest: Int)  // Its own power-on has a fix.
  | bounded(earliest: Int, latest: Int)           // It has none, but an earlier and a later one do.
  | unplaced(earliest: Int?, latest: Int?)        // At least one of these is none.

pub fn Placement.time(self) -> Int? {
  if self is :timed(time, _, _) { time } else { none }
}

pub fn Placement.earliest(self) -> Int? {
  match self {
    :timed(_, earliest, _) | :bounded(earliest, _) => earliest
    :unplaced(earliest, _) => earliest
  }
}

pub fn Placement.latest(self) -> Int? {
  match self {
    :timed(_, _, latest) | :bounded(_, latest) => latest
    :unplaced(_, latest) => latest
  }
}

pub fn Placement.status(self) -> Str {
  match self {
    :timed(_, _, _) => "timed"
    :bounded(_, _) => "bounded"
    :unplaced(_, _) => "unplaced"
  }
}

pub spec fn Placement.allows(self, time: Int) -> Bool {
  (if @earliest() is some(earliest) { earliest <= time })
    and (if @latest() is some(latest) { time <= latest })
}

// The same in whole seconds, with the limits rounded outward.
pub fn Placement.in_seconds(self) -> Placement {
  claim result.status() == @status()
  claim if @time() is some(ms) {
    result.time() is some(seconds) and (seconds * 1000 - ms).abs() <= 500
  }

  claim if @earliest() is some(ms) {
    result.earliest() is some(seconds) and ms - 1000 < seconds * 1000 <= ms
  }

  claim if @latest() is some(ms) {
    result.latest() is some(seconds) and ms <= seconds * 1000 < ms + 1000
  }

  match self {
    :timed(time, earliest, latest) =>
      :timed((time + 500).floor_div(1000), earliest.floor_div(1000), latest.ceil_div(1000))
    :bounded(earliest, latest) => :bounded(earliest.floor_div(1000), latest.ceil_div(1000))
    :unplaced(earliest, latest) =>
      :unplaced(earliest.map(ms => ms.floor_div(1000)), latest.map(ms => ms.ceil_div(1000)))
  }
}
