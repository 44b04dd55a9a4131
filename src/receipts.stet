// A receipt says how many numbered files a store had when a change was done, so that the loss of
// the newest shows. It's saved after those files are durable, so a crash can leave a change with no
// receipt, but never a receipt with no change. No answer depends on one, so losing it isn't damage.
import bytes { Bytes }
import io
import ./sealed

const series = "receipts"

pub data Receipt { segment_files: Size, fix_files: Size }

pub Receipt is Bytes { is_saved = true }

// It's numbered by the files that it counts and the logger file. So one that's lost can only be
// replaced by the same bytes, and putting its copy back does no harm.
fn Receipt.name(self) -> Text { sealed.name_in(series, 1 + @segment_files + @fix_files) }

// The files that it counts have to be durable.
pub fn Receipt.save_if_missing(self, folder: io.Folder) {
  folder.make_folders(series)
  if folder.exists(@name()) {
    folder.sync(series)  // A run that was killed may have left it without a durable name.
  } else {
    sealed.save(folder, @name(), self)
  }
}

// A store that the first version made has none until it's changed.
pub fn newest(folder: io.Folder) -> Receipt? { read(folder, try numbers(folder).max()) }

pub fn check_all(folder: io.Folder) {
  for number in numbers(folder) { _ = read(folder, number) }
}

pub fn numbers(folder: io.Folder) -> List<Size> {
  if folder.exists(series) { sealed.numbers_in(folder, series) } else { [] }
}

pub fn read(folder: io.Folder, number: Size) -> Receipt {
  sealed.read_head<Receipt>(folder, sealed.name_in(series, number)).value
}
