// What the logger knows of time: which power-on it's in, and how many ticks that has lasted.
import bytes { Bytes }

// This keeps any count of ticks within an Int once it's in milliseconds. It's 31 years at 1 MHz.
pub const max_ticks = 1_000_000_000_000_000

pub type PowerOn = Int where 0 <= it <= 4_294_967_295
pub type Tick = Int where 0 <= it <= max_ticks

// A point in the logger's life. Stamps alone decide the order of readings.
pub data Stamp { power_on: PowerOn, tick: Tick }

pub Stamp is Bytes

pub Stamp is Shown, FromText {
  misfit = "must be POWER_ON:TICK, such as 3:1200"

  fn text(self) -> Text { "{@power_on}:{@tick}" }

  fn read(text: Str) -> Stamp? {
    (power_on, tick) = text.cut(':')
    Stamp.parse(power_on, try tick)
  }
}

pub fn Stamp.parse(power_on: [u8], tick: [u8]) -> Stamp? {
  Stamp {
    power_on: try PowerOn.of(try power_on.parse_digits(10)),
    tick: try Tick.of(try tick.parse_digits(10)),
  }
}

// The logger's order, as a key to sort by.
pub fn Stamp.order(self) -> (PowerOn, Tick) { (@power_on, @tick) }

pub fn Stamp.is_before(self, other: Stamp) -> Bool {
  claim result == ((@power_on, @tick) < (other.power_on, other.tick))

  @order() < other.order()
}

test "a stamp reads back from its text" (stamp: Stamp) { expect Stamp.read("{stamp}") == stamp }

test "other text isn't a stamp" {
  expect Stamp.read(
    each("", "3", "3:", ":5", "3:-1", "3:1.5", "4294967296:0", "0:1000000000000001")
  ) is none
}
