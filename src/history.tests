// Runs drawn histories of commands through the real main, and checks what it prints afterward
// against the rules in NOTES.md.
import random { Rng }
import server/scenarios { run_command }
import ./main
import ./world { World }

fn ok(arguments: Str, input: Str = "") -> Text {
  result = run_command(arguments, input: input)
  expect (result.exit_code, result.stderr) == (0, "")
  result.stdout
}

// The cells of a table whose columns are at least two spaces apart, without its headings.
fn rows(table: Str, headings: Int = 1) -> List<List<Text>> {
  table.lines()[headings..].map(line => {
    line.split_text("  ").filter(cell => not cell.is_blank()).map(cell => "{cell.trim()}")
  })
}

fn seal(edit world: World, edit rng: Rng) {
  download = world.draw_download(edit rng)
  result = run_command("log seal", input: world.csv(download))
  if world.seal(download) is some(added) {
    readings = added.with_noun("reading", "readings")
    expect result.exit_code == 0
    expect result.stdout.lines()[0]
      == "sealed {readings}, {download.lines.size - added} already stored"
  } else {
    expect (result.exit_code, result.stdout) == (1, "")
  }
}

// Rule 1, and the order in rule 2.
fn expect_readings_kept(world: World) {
  expect ok("log readings").lines()[1..].map(line => line.split(',').list()[..3].join(","))
    == world.sealed().map(sample => "{sample.stamp.power_on},{sample.stamp.tick},{sample.depth}")

  expect rows(ok("log dives")).map(row => (row[0], row[2])) == world.dives().map(dive => {
    deepest = dive.map(sample => sample.depth).max() else panic("a dive has a reading")
    ("{dive[0].stamp}", "{deepest.text().without_trailing_zeros()} m")
  })
}

test "any history of commands keeps the rules" (seed: u64) with scenarios {
  set_time_limit(120s)
  var rng = random.new(seed), world = World.draw(edit rng)
  scenarios.run(main.main, autostart: false, () => {
    _ = ok("log init --ticks-per-second {world.ticks_per_second}")
    for _ in 0..rng.below(12) { seal(edit world, edit rng) }
    expect_readings_kept(world)
  })
}
