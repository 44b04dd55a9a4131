// Short ways to write the values that tests use.
import ./fixes { Fix }
import ./stamps { Stamp }

pub fn at(text: Str) -> Stamp { Stamp.read(text) else panic("that isn't a stamp") }

pub fn fix_at(stamp: Str, seconds: Int) -> Fix { Fix { stamp: at(stamp), time: seconds * 1000 } }
