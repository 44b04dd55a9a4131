// What the diver counts as one dive. It goes by depths and ticks, so no fix can change that.
import ./dives { Dive, are_in_order }
import ./rates { TicksPerSecond }
import ./readings { Meters }

pub type MinDepth = Meters where 0 <= it <= 11_000
pub type JoinSeconds = Int where 0 <= it <= 86_400

pub data Counting { min_depth: MinDepth, join: JoinSeconds }

// Drops the shallow dives, and then joins the close ones. They have to be in the logger's order.
pub fn Counting.apply(
  self,
  take found: List<Dive>,
  ticks_per_second: TicksPerSecond,
) -> List<Dive> {
  claim if are_in_order(old found) {
    is_joining(
      (old found).filter(dive => dive.max_depth >= @min_depth),
      result,
      @join * ticks_per_second,
    )
  }

  found.retain(dive => dive.max_depth >= @min_depth)

  // No two dives share a tick, so there's no need to copy them.
  if @join == 0 { return found }

  join_close(found, @join * ticks_per_second)
}

fn join_close(parts: [Dive], max_gap: Int) -> List<Dive> {
  claim if are_in_order(parts) { is_joining(parts, result, max_gap) }

  var joined = List<Dive>()
  for index, part in parts {
    invariant if are_in_order(parts) {
      is_joining(parts[..index], joined, max_gap)
        and joined.last()?.last == parts[..index].last()?.last
    }

    if joined.last() is some(dive)
        and dive.last.power_on == part.first.power_on
        and part.first.tick - dive.last.tick <= max_gap {
      joined[joined.size - 1] = dive.through(part)
    } else {
      joined.push(part)
    }
  }

  joined
}

spec fn is_joining(parts: [Dive], joined: [Dive], max_gap: Int) -> Bool {
  are_in_order(joined)
    and (every part in parts {
      any dive in joined { includes(dive, part) }
    })
    and (every dive in joined { is_made_of(dive, parts) })
    // Neighbors are in one dive if they're close, and only then.
    and (every i in 1..joined.size { not are_close(joined[i - 1], joined[i], max_gap) })
    and every i in 1..parts.size {
      are_close(parts[i - 1], parts[i], max_gap)
        or any dive in joined { dive.first == parts[i].first }
    }
}

spec fn includes(dive: Dive, part: Dive) -> Bool {
  dive.has(part.first) and dive.has(part.last) and part.max_depth <= dive.max_depth
}

spec fn is_made_of(dive: Dive, parts: [Dive]) -> Bool {
  (any part in parts { part.first == dive.first })
    and (any part in parts { part.last == dive.last })
    and any part in parts { includes(dive, part) and part.max_depth == dive.max_depth }
}

spec fn are_close(earlier: Dive, later: Dive, max_gap: Int) -> Bool {
  earlier.last.power_on == later.first.power_on and later.first.tick <= earlier.last.tick + max_gap
}
