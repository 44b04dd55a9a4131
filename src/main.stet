// The divelog command: its options, its messages and its exit codes.
import cli
import io
import system
import ./rates { Rate, TicksPerSecond, Tolerance }
import ./sealed
import ./store

// Stores a depth logger's readings by their ticks, and works out real times from clock fixes.
data Options {
  store: cli.File,  // the store's folder
  command: Command,
}

type Command =
  | init(Init)  // make a store for one logger

data Init {
  ticks_per_second: TicksPerSecond = 1,  // how fast the logger's clock should tick
  tolerance: Tolerance = 10_000,         // how far it may drift, in parts per million
}

Options is cli.Cli { store as "STORE", command as "COMMAND" }
Init is cli.Cli { tolerance as "--tolerance PPM" }

// A wrong command line exits with 2.
const exit_refused: u8 = 1
const exit_files_failed: u8 = 3

fn run(dir: Path, command: Command) {
  match command {
    :init(Init { ticks_per_second, tolerance }) =>
      store.create(dir, Rate { ticks_per_second, tolerance })
  }
}

fn describe_refusal(refusal: store.Refusal) -> Text {
  match refusal {
    :not_a_store => "there's no store in that folder. Make one with init"
    :already_made(rate) => "that store was already made, with --ticks-per-second {rate.ticks_per_second} --tolerance {rate.tolerance}"
  }
}

fn complain(exit_code: u8, message: Str) -> u8 {
  io.report(exit_code, "divelog: {system.unquoted_line(message)}")
}

fn main() -> u8 {
  options = cli.read<Options>("divelog") catch e { return cli.report(e) }
  run(options.store.path(), options.command) catch failure {
    return match failure {
      store.Refusal(refusal) => complain(exit_refused, describe_refusal(refusal))
      sealed.Damaged(damage) =>
        complain(exit_files_failed, "the store is damaged: {damage.file} {damage.problem.message}")
      io.Error(e) => complain(exit_files_failed, "{e}")
    }
  }

  0
}
