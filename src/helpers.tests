// Short ways to write the values that tests use.
import time
import tzdata
import zone { Zone }
import ./fixes { Fix }
import ./readings { Depth, Reading }
import ./stamps { Stamp }

pub fn at(text: Str) -> Stamp { Stamp.read(text) else panic("that isn't a stamp") }

pub fn fix_at(stamp: Str, seconds: Int) -> Fix { Fix { stamp: at(stamp), time: seconds * 1000 } }

pub fn reading_at(stamp: Str, depth: Depth) -> Reading { Reading { stamp: at(stamp), depth } }

pub fn ms(text: Str) -> Int { (time.parse(text) else panic("that isn't a time")).ms() }

pub fn zone_named(name: Str) -> Zone { tzdata.load(name) else panic("there's such a zone") }
