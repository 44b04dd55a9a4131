// Short ways to write the values that tests use.
import ./fixes { Fix }
import ./readings { Depth, Reading }
import ./stamps { Stamp }

pub fn at(text: Str) -> Stamp { Stamp.read(text) else panic("that isn't a stamp") }

pub fn fix_at(stamp: Str, seconds: Int) -> Fix { Fix { stamp: at(stamp), time: seconds * 1000 } }

pub fn reading_at(stamp: Str, depth: Depth) -> Reading { Reading { stamp: at(stamp), depth } }
