// Short ways to write the values that tests use.
import ./stamps { Stamp }

pub fn at(text: Str) -> Stamp { Stamp.read(text) else panic("that isn't a stamp") }
