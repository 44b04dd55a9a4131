// A store is a folder of sealed files. A command that changes it adds one file.
//
//   logger    the clock's rate
import io
import ./rates { Rate }
import ./sealed

const logger_file = "logger"

pub type Refusal = not_a_store | already_made(Rate)

// Making the same store again succeeds, so that a run that was cut short can be repeated.
pub fn create(dir: Path, rate: Rate) {
  folder = io.Folder.open_or_create(dir)
  _lock = folder.lock()
  if folder.exists(logger_file) {
    saved = sealed.read_head<Rate>(folder, logger_file).value
    if saved != rate { fail Refusal.already_made(saved) }
    folder.sync()
  } else {
    sealed.save(folder, logger_file, rate)
  }
}
