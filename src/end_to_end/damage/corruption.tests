// A file whose bytes have changed is reported, and never read as data.
import server/scenarios { CommandResult, run_command }
import ../helpers/commands { damaged, ok }
import ../helpers/files
import ../helpers/stores { with_season, with_store, with_two_days }

table StoreFile | name: Str {
  logger        | "logger"
  segments      | "segments/00000003"
  fixes         | "fixes/00000002"
}

test "a damaged byte is reported, and never changes an answer" (
  file: StoreFile,
  position: u16,
  bit: u8,
) with scenarios {
  with_season(() => {
    expect ok("verify") == "20 readings and 3 fixes are intact\n"
    dives = ok("dives")
    readings = ok("readings")
    files.flip_bit(file.name, position, bit)

    checked = run_command("log verify")
    expect checked.exit_code == 3 and checked.stderr.contains("damaged: {file.name} ")

    // A search doesn't read the blocks, and an export stops at the one that's damaged.
    searched = run_command("log dives")
    expect searched == checked or searched == CommandResult { stdout: dives }
    exported = run_command("log readings")
    expect exported.exit_code == 3 and readings.starts_with(exported.stdout)
  })
}

test "a damaged receipt is reported" (position: u16, bit: u8) with scenarios {
  with_store(() => {
    name = "receipts/0000000{each(1..=3)}"
    files.flip_bit(name, position, bit)
    checked = run_command("log verify")
    expect checked.exit_code == 3 and checked.stderr.contains("damaged: {name} ")
  })
}

test "verify still checks a segment that has been replaced" with scenarios {
  with_store(() => {
    _ = ok("seal", "2,60,9\n")
    readings = ok("readings")
    name = "segments/00000001"
    files.damage_last_block(name)
    expect run_command("log verify") == damaged(name, "fails its checksum")
    expect ok("readings") == readings
  })
}

test "an interval isn't guessed at if the readings that it needs are damaged" with scenarios {
  with_two_days(() => {
    name = "segments/00000001"
    files.damage_last_block(name)
    expect run_command("log dives --surface") == damaged(name, "fails its checksum")
  })
}
