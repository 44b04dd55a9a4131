// The fixes that are in use, and the real times that they give to the logger's stamps. A timeline
// is worked out afresh by each command, and is never stored.
import ./fixes { Conflict, Fix }
import ./odometer { Odometer }
import ./rates { Rate }
import ./stamps { Stamp }

pub type Timeline {
  pub readonly odometer: Odometer,
  pub readonly rate: Rate,
  pub readonly fixes: List<Fix> = [],  // These are in the order of their stamps.
}

// Why a fix was set aside. `other` is the fix in use that it can't be reconciled with.
pub data Objection { other: Fix, conflict: Conflict }

pub fn Timeline.new(take odometer: Odometer, rate: Rate) -> Timeline { Timeline { odometer, rate } }

// Puts a fix to use, unless it conflicts with one of its neighbors.
pub fn Timeline.offer(edit self, fix: Fix) -> Objection? {
  index = @count_up_to(fix.stamp)
  if @fixes.get(index - 1) is some(other)
      and fixes.conflict(other, fix, @odometer, @rate) is some(conflict) {
    return Objection { other, conflict }
  }

  if @fixes.get(index) is some(other)
      and fixes.conflict(fix, other, @odometer, @rate) is some(conflict) {
    return Objection { other, conflict }
  }

  @fixes.insert(index, fix)
  none
}

// The number of fixes in use at or before a stamp.
fn Timeline.count_up_to(self, stamp: Stamp) -> Size {
  @fixes.partition_point(fix => not stamp.is_before(fix.stamp))
}
