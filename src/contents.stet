// Works out what a store holds from its files, and decides whether it's damaged. It is if:
// - a file is the wrong size, fails a checksum or can't be decoded (sealed.stet, segments.stet);
// - the logger file or a series' folder is missing, or a file that a later number or the newest
//   receipt shows to have been there;
// - files conflict, which takes one from another store. Segments in use may overlap, a segment may
//   replace one that isn't there, or an entry may name a fix that isn't.
//
// A command only finds the damage in what it reads, and stops at the first:
// - Most need the whole store's `Contents`. Those come from the heads of the logger file, both
//   series and the newest receipt. A block is checked when its readings are wanted.
// - A repeated `init` only needs the rate, so it leaves out segments/.
// - `verify` also reads the older receipts and every block.
//
// `readings --raw` has to go on past damage, so it also tries each file by itself (salvage.stet).
import io
import ./journal { Journal }
import ./layout { SegmentId, Series, Stored }
import ./rates { Rate }
import ./receipts { Receipt }
import ./sealed

pub type Contents {
  pub readonly journal: Journal,
  pub readonly segments: List<Stored> = [],  // These are in the logger's order, and don't overlap.
  replaced: List<Stored> = [],               // No answer needs these, but `verify` checks them.
  // This counts the files that have been read.
  pub readonly files: Receipt = Receipt { segment_files: 0, fix_files: 0 },
}

pub fn Contents.read(folder: io.Folder) -> Contents { read_series(folder, [:segments, :fixes]) }

pub fn rate_in_force(folder: io.Folder) -> Rate { read_series(folder, [:fixes]).journal.rate }

// Fails with the damage that would stop most commands.
pub fn check_heads(folder: io.Folder) { _ = Contents.read(folder) }

fn read_series(folder: io.Folder, wanted: [Series]) -> Contents {
  var contents = Contents { journal: Journal(layout.read_rate(folder)) }
  for series in wanted { contents.catch_up(folder, series) }

  // Any other loss has left a gap in the numbers, but only a receipt shows that of a last file.
  if receipts.newest(folder) is some(receipt) {
    for series in wanted {
      found = series.count_in(contents.files)
      if found < series.count_in(receipt) { fail sealed.damaged(series.file(found + 1), :missing) }
    }
  }

  contents
}

// Reads the files of a series that it hasn't yet.
pub fn Contents.catch_up(edit self, folder: io.Folder, series: Series) {
  last_number = sealed.last_number(folder, series.name)
  match series {
    :segments => @read_indexes(folder, last_number)
    :fixes => @read_entries(folder, last_number)
  }
}

fn Contents.read_entries(edit self, folder: io.Folder, last_number: Size) {
  for number in @files.fix_files + 1..=last_number {
    entry = layout.read_entry(folder, number)
    @journal.apply(entry) catch _ { fail sealed.damaged(Series.fixes.file(number), :conflict) }
  }

  @files.fix_files = last_number
}

fn Contents.read_indexes(edit self, folder: io.Folder, last_number: Size) {
  var replacing_files = Map<SegmentId, Text>()
  for number in @files.segment_files + 1..=last_number {
    (found, replaces) = layout.read_index(folder, number)
    for id in replaces { replacing_files[id] = Series.segments.file(number) }
    @segments.append(found)
  }

  @files.segment_files = last_number
  if not replacing_files.is_empty() { @retire(replacing_files) }
  @segments.sort_by(stored => stored.segment.first.order())
  for index in 1..@segments.size {
    if not @segments[index - 1].segment.last.is_before(@segments[index].segment.first) {
      fail sealed.damaged(@segments[index].file(), :conflict)
    }
  }
}

// Takes the segments that have been replaced out of use. Each has to be in the store.
fn Contents.retire(edit self, take replacing_files: Map<SegmentId, Text>) {
  var in_use = List<Stored>()
  for stored in replace(edit @segments, []) {
    if replacing_files.swap_remove(stored.id()) is none {
      in_use.push(stored)
    } else {
      @replaced.push(stored)
    }
  }

  @segments = in_use
  if replacing_files.values().first() is some(name) { fail sealed.damaged(name, :conflict) }
}

// Checks all that `Contents.read` didn't, and returns how many readings are in use.
pub fn Contents.verify(self, folder: io.Folder) -> Int {
  receipts.check_all(folder)
  for stored in @replaced { _ = stored.read(folder) }

  var count = 0
  for stored in @segments { count += stored.read(folder).size }
  count
}
