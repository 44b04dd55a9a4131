// The divelog command: its options, what each command runs, and its exit codes.
import cli
import io
import system
import time
import tzdata
import zone { Zone }
import ./account { Account }
import ./counting { Counting, JoinSeconds, MinDepth }
import ./days { Days }
import ./fixes { Fix }
import ./input
import ./journal { Entry, Review }
import ./odometer
import ./rates { Rate, TicksPerSecond, Tolerance }
import ./readings { ChangedDepth, Reading, WildTick }
import ./report { Outcome }
import ./salvage { Fault, Salvage }
import ./sealed
import ./search { Period }
import ./stamps { Stamp }
import ./store { Store }

// No file is ever changed, renamed or removed. The only write is a save under a name that's free.
claim never uses files except [
  files.read,
  io.Folder.open_or_create,
  io.Folder.open_to_edit,
  io.Folder.lock,
  io.Folder.make_folders,
  io.Folder.save_new,
  io.Folder.sync,
  io.Folder.sync_all,
]

// Stores a depth logger's readings by their ticks, and works out real times from clock fixes.
data Options {
  store: cli.File,  // the store's folder
  command: Command,
}

type Command =
  | init(Init)                          // make a store for one logger
  | seal(file: cli.File?)               // store lines of power_on,tick,depth_m
  | fix(stamp: Stamp, time: FixMoment)  // say what time it was at POWER_ON:TICK
  | add_fixes(file: cli.File?)          // add lines of power_on,tick,time
  | withdraw(number: Int)               // stop using a fix
  | restore(number: Int)                // undo a fix's withdrawal
  | tolerance(ppm: Tolerance)           // change how far the clock may drift
  | fixes                               // list the fixes, and why any is set aside
  | dives(Search, Columns)              // list the dives that may have happened on some dates
  | days(Search)                        // add up the dives by the day that they started
  | clock(Display)                      // show how each power-on maps to real time
  | readings(Export)                    // print the readings and their times as CSV
  | verify                              // check every byte of the store

type FixMoment = Moment
  where time.min_millis <= it.ms() <= time.max_millis, "must be in the years 0 to 9999"

data Init {
  ticks_per_second: TicksPerSecond = 1,  // how fast the logger's clock should tick
  tolerance: Tolerance = 10_000,         // how far it may drift, in parts per million
}

data Search {
  on: time.Date?,           // one day, as YYYY-MM-DD
  from: time.Date?,         // the first day
  to: time.Date?,           // the last day
  zone: ZoneName = "UTC",   // the time zone of the days and times
  min_depth: MinDepth = 0,  // drop each dive that's shallower than this
  join: JoinSeconds = 0,    // then join those that are at most this far apart
}
  where on is none or (from is none and to is none), "--on can't be used with --from or --to",
    not (from is some(first) and to is some(last) and last < first), "--from is after --to"

data Columns {
  surface: Bool,  // show the time at the surface before each dive
}

data Display {
  zone: ZoneName = "UTC",  // the time zone of the times
}

data Export {
  dive: Stamp?,          // only the dive that has this POWER_ON:TICK
  min_depth: MinDepth?,  // drop each dive that's shallower than this
  join: JoinSeconds?,    // then join those that are at most this far apart
  raw: Bool,             // print no times, and all that's intact even if the store is damaged
}
  where not raw or (dive is none and min_depth is none and join is none),
    "--raw can't be used with another option",
    dive is not none or (min_depth is none and join is none), "--min-depth and --join need --dive"

fn Search.counting(self) -> Counting { Counting { min_depth: @min_depth, join: @join } }

fn Export.counting(self) -> Counting {
  Counting { min_depth: @min_depth else 0, join: @join else 0 }
}

type ZoneName = Text where tzdata.load(it) is not none, "must be a name such as Australia/Hobart"

Options is cli.Cli { store as "STORE", command as "COMMAND" }
Init is cli.Cli { tolerance as "--tolerance PPM" }

Columns is cli.Cli
Display is cli.Cli { zone as "--zone NAME" }

Export is cli.Cli {
  dive as "--dive STAMP", min_depth as "--min-depth METERS", join as "--join SECONDS"
}

Search is cli.Cli {
  on as "--on DATE",
  from as "--from DATE",
  to as "--to DATE",
  zone as "--zone NAME",
  min_depth as "--min-depth METERS",
  join as "--join SECONDS"
}

// A wrong command line exits with 2.
const exit_refused: u8 = 1
const exit_files_failed: u8 = 3

fn run(dir: Path, command: Command) {
  match command {
    :init(Init { ticks_per_second, tolerance }) =>
      store.create(dir, Rate { ticks_per_second, tolerance })
    :seal(file) => seal(dir, input.parse_readings(read_input(file)))
    :fix(stamp, moment) => add_fix(dir, Fix { stamp, time: moment.ms() })
    :add_fixes(file) => add_fixes(dir, input.parse_fixes(read_input(file)))
    :withdraw(number) => record(dir, :withdraw(number), :fix(number))
    :restore(number) => record(dir, :restore(number), :fix(number))
    :tolerance(ppm) => record(dir, :set_tolerance(ppm), :tolerance)
    :fixes => print_fixes(dir)
    :dives(wanted, columns) => print_dives(dir, wanted, columns)
    :days(wanted) => print_days(dir, wanted)
    :clock(display) => print_clock(dir, load_zone(display.zone))
    :readings(export) if export.raw => print_raw_readings(dir)
    :readings(export) => print_readings(dir, export.dive, export.counting())
    :verify => verify(dir)
  }
}

fn read_input(file: cli.File?) -> List<u8> { io.reader_or_stdin(file?.path()).read_all() }

// Makes a change and prints its outcome. Any change can bring other fixes into use or set them
// aside, so it prints those too.
fn change_store<E>(dir: Path, change: fn(edit Store) -> Outcome fails E) {
  // A change isn't reported as done until the loss of any of its files would be noticed.
  claim before io.with_stdout(_) { Store.finish_change returned _ }

  var log = Store.open_to_change(dir)
  before = log.review().verdicts
  outcome = change(edit log)
  text = report.change(outcome, log.contents.journal, before, log.review().verdicts)
  log.finish_change()  // This unlocks it, so a slow reader of the output holds up no other command.
  io.with_stdout(print => print(text))
}

fn seal(dir: Path, readings: [Reading]) {
  change_store(dir, (edit log) => {
    added = log.seal(readings)
    :sealed(added, readings.size - added)
  })
}

fn add_fixes(dir: Path, fixes: [Fix]) {
  change_store(dir, (edit log) => {
    had = log.contents.journal.filed.size
    log.record(:add(copy fixes))
    added = log.contents.journal.filed.size - had
    :added_fixes(added, fixes.size - added)
  })
}

fn add_fix(dir: Path, fix: Fix) {
  change_store(dir, (edit log) => {
    log.record(:add([fix]))
    :fix(log.contents.journal.number_of(fix) else panic("it has just been filed"))
  })
}

fn record(dir: Path, entry: Entry, outcome: Outcome) {
  change_store(dir, (edit log) => {
    log.record(entry)
    outcome
  })
}

fn print_fixes(dir: Path) {
  log = Store.open(dir)
  io.with_stdout(print => print(report.fixes_table(log.contents.journal, log.review().verdicts)))
}

fn load_zone(name: ZoneName) -> Zone { tzdata.load(name) else panic("its type says that it loads") }

// Each command that gives times calls this before it prints. A fix that's set aside may be the
// right one.
fn warn_of_set_aside(review: Review) {
  if report.set_aside_warning(review.verdicts) is some(warning) { warn(warning) }
}

fn print_dives(dir: Path, wanted: Search, columns: Columns) {
  local = load_zone(wanted.zone)
  period = Period.of_days(wanted.on else wanted.from, wanted.on else wanted.to, local)
  log = Store.open(dir)
  review = log.review()
  warn_of_set_aside(review)

  text = if columns.surface {
    found = log.search_with_intervals(period, wanted.counting(), review.timeline)
    report.surface_table(found, log.contents.journal.rate, local)
  } else {
    found = log.search(period, wanted.counting(), review.timeline)
    report.dives_table(found, log.contents.journal.rate, local)
  }

  io.with_stdout(print => print(text))
}

fn print_days(dir: Path, wanted: Search) {
  local = load_zone(wanted.zone)
  asked = Days.of_dates(wanted.on else wanted.from, wanted.on else wanted.to)
  log = Store.open(dir)
  review = log.review()
  warn_of_set_aside(review)

  found = Account.of(asked, log.dives(wanted.counting()), review.timeline, local)
  io.with_stdout(print => print(report.days_table(found, local)))
}

fn print_clock(dir: Path, local: Zone) {
  review = Store.open(dir).review()
  warn_of_set_aside(review)
  io.with_stdout(print => print(report.clock_table(review.timeline, local)))
}

fn print_readings(dir: Path, in_dive: Stamp?, counting: Counting) {
  log = Store.open(dir)
  review = log.review()
  warn_of_set_aside(review)

  dive = if in_dive is some(stamp) { some(log.dive_at(stamp, counting)) } else { none }
  io.with_stdout(print => {
    print(report.readings_header)
    log.each_reading(dive, reading => {
      print(report.reading_row(reading, review.timeline.place(reading.stamp)))
    })
  })
}

// All that `readings --raw` found wrong with the store.
data FaultsFound { faults: List<Fault> }

fn print_raw_readings(dir: Path) {
  claim never uses files except [files.read, io.Folder.lock]

  var remains = Salvage.open(dir)
  io.with_stdout(print => {
    print(report.raw_header)
    remains.each_reading(reading => print(report.raw_row(reading)))
  })

  if not remains.faults.is_empty() { fail FaultsFound { faults: remains.faults.keys() } }
}

fn verify(dir: Path) {
  log = Store.open(dir)
  text = report.intact(log.verify(), log.contents.journal.filed.size)
  io.with_stdout(print => print(text))
}

fn warn(message: Str) { Log.line("divelog: {system.unquoted_line(message)}") }

fn complain(exit_code: u8, message: Str) -> u8 {
  warn(message)
  exit_code
}

fn main() -> u8 {
  options = cli.read<Options>("divelog", reject_repeats: true) catch e { return cli.report(e) }
  run(options.store.path(), options.command) catch failure {
    return match failure {
      store.Refusal(reason) => complain(exit_refused, report.refusal(reason))
      input.BadLine(bad) => complain(exit_refused, report.bad_line(bad))
      ChangedDepth(changed) => complain(exit_refused, report.changed_depth(changed))
      WildTick(wild) => complain(exit_refused, report.wild_tick(wild))
      journal.NoSuchFix(missing) => complain(exit_refused, report.no_such_fix(missing))
      odometer.TooManyTicks(_) => complain(exit_refused, report.too_many_ticks)
      sealed.Damaged(damage) => complain(exit_files_failed, report.fault(:damaged(damage)))
      io.Error(e) => complain(exit_files_failed, report.fault(:unreadable(e)))
      FaultsFound(found) => {
        for fault in found.faults { warn(report.fault(fault)) }
        exit_files_failed
      }
    }
  }

  0
}
