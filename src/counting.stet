// What the diver counts as one dive. It goes by depths and ticks, so no fix can change that.
import ./dives { Dive }
import ./rates { TicksPerSecond }
import ./readings { Meters }

pub type MinDepth = Meters where 0 <= it <= 11_000
pub type JoinSeconds = Int where 0 <= it <= 86_400

pub data Counting { min_depth: MinDepth, join: JoinSeconds }

// Drops the shallow dives, and then joins the close ones. They have to be in the logger's order.
pub fn Counting.apply(
  self,
  take found: List<Dive>,
  ticks_per_second: TicksPerSecond,
) -> List<Dive> {
  found.retain(dive => dive.max_depth >= @min_depth)

  // No two dives share a tick, so there's no need to copy them.
  if @join == 0 { return found }

  join_close(found, @join * ticks_per_second)
}

fn join_close(parts: [Dive], max_gap: Int) -> List<Dive> {
  var joined = List<Dive>()
  for part in parts {
    if joined.last() is some(dive)
        and dive.last.power_on == part.first.power_on
        and part.first.tick - dive.last.tick <= max_gap {
      joined[joined.size - 1] = dive.through(part)
    } else {
      joined.push(part)
    }
  }

  joined
}
