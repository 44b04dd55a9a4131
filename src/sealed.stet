// The one kind of file in a store. It appears whole or not at all, and is never changed or removed.
//
//   8 bytes  "DIVELOG1"
//   8 bytes  the head's size, least significant byte first
//   8 bytes  the body's size
//   4 bytes  the CRC-32 of the file's name in the store, the 24 bytes above and the head
//   head     one value, which is read and checked whole
//   body     blocks that the head lists and has checksums for, which are only read when needed
import bytes { Anywhere, Bytes }
import crc
import io

const magic = "DIVELOG1"
const checksum_at = 24
const head_at = 28

pub table Problem | message: LogLine {
  missing         | "is missing"
  wrong_size      | "is the wrong size"
  checksum        | "fails its checksum"
  conflict        | "conflicts with another file"
  unreadable      | "has contents that this version can't read"
}

pub data Damaged { file: Text, problem: Problem }

// `body_at` is where the body starts in the file.
pub data Head<T> { value: T, body_at: Size }

pub fn save<T: Bytes<Anywhere>>(folder: io.Folder, name: Str, value: T, body: [u8] = []) {
  head = bytes.encode(value)
  sizes = concat([magic, u64(head.size).le_bytes(), u64(body.size).le_bytes()])
  folder.save_new(name, concat([sizes, checksum(name, sizes, head).le_bytes(), head, body]))
}

pub fn read_head<T: Bytes<Anywhere> + Owned>(folder: io.Folder, name: Str) -> Head<T> {
  file = open(folder, name)
  header = file.read_exact(0, head_at) else fail damaged(name, :wrong_size)
  head_size = size_at(header, 8) else fail damaged(name, :wrong_size)
  body_size = size_at(header, 16) else fail damaged(name, :wrong_size)
  if head_at + head_size + body_size != file.size() { fail damaged(name, :wrong_size) }

  head = file.read_exact(head_at, head_size) else fail damaged(name, :wrong_size)
  if header.le32(checksum_at) != checksum(name, header[..checksum_at], head) {
    fail damaged(name, :checksum)
  }

  if not header.starts_with(magic) { fail damaged(name, :unreadable) }
  value = bytes.try_decode<T>(head) else fail damaged(name, :unreadable)
  Head { value, body_at: head_at + head_size }
}

// A series is a subfolder whose files are numbered from 1, so that a lost one leaves a gap.
pub fn name_in(series: Str, number: Int) -> Text { "{series}/{number.zero_pad(8)}" }

pub fn last_number(folder: io.Folder, series: Str) -> Size {
  numbers_in(folder, series).max() else 0
}

// It ignores other names, such as that of an unfinished save.
pub fn numbers_in(folder: io.Folder, series: Str) -> List<Size> {
  names = folder.list_names(series) catch io.Error { reason: :missing, .. } {
    fail damaged(series, :missing)
  }

  names.filter_map(name => Size.of(try name.parse_digits(10)))
}

pub fn open(folder: io.Folder, name: Str) -> io.File {
  folder.open(name) catch io.Error { reason: :missing, .. } { fail damaged(name, :missing) }
}

fn size_at(header: [u8], at: Int) -> Size? { Size.of(try header.le64(at)) }

// With the name in it, a file that has been put in another's place fails too.
fn checksum(name: Str, sizes: [u8], head: [u8]) -> u32 {
  crc.crc32(crc.crc32(crc.crc32(0, name), sizes), head)
}

pub fn damaged(name: Str, problem: Problem) -> Damaged { Damaged { file: name, problem } }
