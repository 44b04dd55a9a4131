// One sample from the depth sensor.
import ./stamps { Stamp }

pub type Meters = Decimal(3)

// No sea is deeper than this. A sensor at the surface may read below zero.
pub type Depth = Meters where -11_000 <= it <= 11_000

pub data Reading { stamp: Stamp, depth: Depth }
