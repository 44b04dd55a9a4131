// The time from one reading to a later one. A dive's length and a surface interval both go by this.
import ./placement { Placement }
import ./rates { Rate }
import ./stamps { Stamp }

pub data PlacedStamp { stamp: Stamp, placed: Placement }

// In milliseconds. It goes by their times if both are timed, which corrects for drift, or else by
// the ticks. No ticks count the time that the logger lay dead, so across a power loss that's none.
pub fn between(from: PlacedStamp, to: PlacedStamp, rate: Rate) -> Int? {
  if (from.placed.time(), to.placed.time()) is (some(start), some(end)) { return end - start }
  if from.stamp.power_on != to.stamp.power_on { return none }

  Int(rate.elapsed(to.stamp.tick - from.stamp.tick))
}
