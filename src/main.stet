// The divelog command: its options, its messages and its exit codes.
import cli
import io
import system
import ./input
import ./odometer
import ./rates { Rate, TicksPerSecond, Tolerance }
import ./sealed
import ./store { Store }

// Stores a depth logger's readings by their ticks, and works out real times from clock fixes.
data Options {
  store: cli.File,  // the store's folder
  command: Command,
}

type Command =
  | init(Init)             // make a store for one logger
  | seal(file: cli.File?)  // store lines of power_on,tick,depth_m from a file or standard input
  | readings               // print the readings as CSV

data Init {
  ticks_per_second: TicksPerSecond = 1,  // how fast the logger's clock should tick
  tolerance: Tolerance = 10_000,         // how far it may drift, in parts per million
}

Options is cli.Cli { store as "STORE", command as "COMMAND" }
Init is cli.Cli { tolerance as "--tolerance PPM" }

// A wrong command line exits with 2.
const exit_refused: u8 = 1
const exit_files_failed: u8 = 3

fn run(dir: Path, command: Command) {
  match command {
    :init(Init { ticks_per_second, tolerance }) =>
      store.create(dir, Rate { ticks_per_second, tolerance })
    :seal(file) => seal(dir, file)
    :readings => print_readings(dir)
  }
}

fn read_input(file: cli.File?) -> List<u8> { io.reader_or_stdin(file?.path()).read_all() }

fn seal(dir: Path, file: cli.File?) {
  readings = input.parse_readings(read_input(file))
  var log = Store.open_to_change(dir)
  added = log.seal(readings)
  Console.print(
    "sealed {added.with_noun("reading", "readings")}, {readings.size - added} already stored"
  )
}

fn print_readings(dir: Path) {
  log = Store.open(dir)
  io.with_stdout(print => {
    print("power_on,tick,depth_m\n")
    for stored in log.segments {
      for reading in log.readings_in(stored) {
        print("{reading.stamp.power_on},{reading.stamp.tick},{reading.depth}\n")
      }
    }
  })
}

fn describe_refusal(refusal: store.Refusal) -> Text {
  match refusal {
    :not_a_store => "there's no store in that folder. Make one with init"
    :already_made(rate) => "that store was already made, with --ticks-per-second {rate.ticks_per_second} --tolerance {rate.tolerance}"
    :changes_reading(stamp) => "the reading at {stamp} is already sealed with another depth"
    :inside_segment(stamp) => "the reading at {stamp} is new, but falls inside a sealed segment"
  }
}

fn complain(exit_code: u8, message: Str) -> u8 {
  io.report(exit_code, "divelog: {system.unquoted_line(message)}")
}

fn main() -> u8 {
  options = cli.read<Options>("divelog") catch e { return cli.report(e) }
  run(options.store.path(), options.command) catch failure {
    return match failure {
      store.Refusal(refusal) => complain(exit_refused, describe_refusal(refusal))
      input.BadLine(bad) => complain(exit_refused, "line {bad.number}: {bad.problem.message}")
      odometer.TooManyTicks(_) =>
        complain(exit_refused, "the power-ons add up to more than 10^15 ticks")
      sealed.Damaged(damage) =>
        complain(exit_files_failed, "the store is damaged: {damage.file} {damage.problem.message}")
      io.Error(e) => complain(exit_files_failed, "{e}")
    }
  }

  0
}
