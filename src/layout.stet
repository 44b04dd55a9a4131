// A store is a folder of sealed files. A command that changes it adds one file, and then a receipt.
//
//   logger        the clock's rate
//   segments/N    the segments that one command sealed
//   fixes/N       one entry of the journal
//   receipts/N    how many of those two kinds there were after a change
//
// A reading that falls inside a segment is sealed with all of that segment's readings, in segments
// that replace it. So those in use never overlap, and their index is enough to find the dives.
import bytes { Bytes }
import io
import ./journal { Entry }
import ./rates { Rate }
import ./readings { Reading }
import ./receipts { Receipt }
import ./sealed
import ./segments { Segment }
import ./stamps { Stamp }

pub const logger_file = "logger"

// The subfolders that a receipt counts. Each has its case's name.
pub type Series = segments | fixes

pub fn Series.file(self, number: Int) -> Text { sealed.name_in(@name, number) }

pub fn Series.count_in(self, receipt: Receipt) -> Size {
  match self {
    :segments => receipt.segment_files
    :fixes => receipt.fix_files
  }
}

// A store that has lost its logger file is damaged. Making it again could give it another rate.
pub fn has_store(folder: io.Folder) -> Bool {
  folder.exists(logger_file)
    or Series.all.any(series => has_files(folder, series))
    or receipts.newest(folder) is not none
}

fn has_files(folder: io.Folder, series: Series) -> Bool {
  folder.exists(series.name) and sealed.last_number(folder, series.name) > 0
}

// It has the tolerance that the store was made with. Any entry of the journal may set another.
pub fn read_rate(folder: io.Folder) -> Rate { sealed.read_head<Rate>(folder, logger_file).value }

pub fn read_entry(folder: io.Folder, number: Size) -> Entry {
  sealed.read_head<Entry>(folder, Series.fixes.file(number)).value
}

// The head of a file in segments/. The segments' blocks follow it in the same order.
pub data SegmentIndex { segments: List<Segment>, replaces: List<SegmentId> = [] }

pub SegmentIndex is Bytes { is_saved = true }

// With the checksum in it, a file from another store can't replace other readings than its own.
pub data SegmentId { file_number: Size, first: Stamp, checksum: u32 }

// A segment, and where its block is.
pub data Stored { segment: Segment, file_number: Size, block_at: Size }

// Returns all the segments of one file, and the older ones that they replace.
pub fn read_index(folder: io.Folder, file_number: Size) -> (List<Stored>, List<SegmentId>) {
  head = sealed.read_head<SegmentIndex>(folder, Series.segments.file(file_number))
  var found = List<Stored>(), block_at = head.body_at
  for segment in head.value.segments {
    found.push(Stored { segment, file_number, block_at })
    block_at += segment.size
  }

  (found, head.value.replaces)
}

pub fn Stored.id(self) -> SegmentId {
  SegmentId { file_number: @file_number, first: @segment.first, checksum: @segment.checksum }
}

pub fn Stored.file(self) -> Text { Series.segments.file(@file_number) }

pub fn Stored.read(self, folder: io.Folder) -> List<Reading> {
  @read_from(sealed.open(folder, @file()))
}

pub fn Stored.read_from(self, file: io.File) -> List<Reading> {
  block = file.read_exact(@block_at, @segment.size) else fail sealed.damaged(@file(), :wrong_size)
  @segment.unpack(block) else fail sealed.damaged(@file(), :checksum)
}
