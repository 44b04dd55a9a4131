// Harms any of a store's files at once, and checks what `readings --raw` gets back.
import random { Rng }
import server/scenarios { CommandResult, main_host, run_command }
import ./losses { files, succeed }
import ./main
import ./world { pick }

// A power-on and a tick. Each has its own depth, so a reading that strays shows.
type Point = (Int, Int)

fn line_of(point: Point) -> Text { "{point.0},{point.1},{point.0}.{point.1.zero_pad(3)}\n" }

fn csv(points: [Point]) -> Text { "power_on,tick,depth_m\n{points.map(line_of).join("")}" }

// Makes a store, and returns the readings that each file of segments/ holds. A download has both
// ends of each of its power-ons, so one that adds to a power-on is sealed with a copy of all of it.
fn draw_store(edit rng: Rng) -> Map<Text, List<Point>> {
  succeed("init")
  var sealed = Set<Point>(), held = Map<Text, List<Point>>()
  for step in 0..rng.below(9) {
    if rng.below(3) == 0 {
      succeed("fix 1:0 2027-01-05T10:0{step}:00Z")  // All but the first are set aside.
      continue
    }

    power_ons = [1, 2, 3].filter(_ => rng.below(2) == 0)
    download =
      power_ons.flat_map(power_on => { [0, 1 + rng.below(4), 5].map(tick => (power_on, tick)) })

    succeed("seal", csv(download))
    changed = download.filter(point => not sealed.has(point)).map(point => point.0)
    sealed.extend(download)
    if changed.is_empty() { continue }

    name = "segments/{(held.size + 1).zero_pad(8)}"
    held[name] = sealed.keys().filter(point => changed.has(point.0))
  }

  held
}

type Harm = lost | flipped | cut | denied

fn Harm.apply(self, name: Str, take contents: List<u8>, edit rng: Rng) {
  at = rng.below(contents.size)
  match self {
    :lost => scenarios.remove_file("log/{name}")
    :flipped => {
      contents[at] ^= 1 << rng.below(8)
      scenarios.write_file("log/{name}", contents)
    }
    :cut => scenarios.write_file("log/{name}", contents[..at])
    :denied => main_host().edit_disk(disk => disk.denied.push("log/{name}"))
  }
}

test "whatever is harmed, every reading of an intact file comes back, and no wrong one" (seed: u64)
    with scenarios {
  set_time_limit(120s)
  var rng = random.new(seed)
  scenarios.run(main.main, autostart: false, () => {
    held = draw_store(edit rng)
    names = files().keys()
    var harms = Map<Text, Harm>()
    one_in = pick(edit rng, [2, 4, 12])
    for name, contents in files() {
      if rng.below(one_in) > 0 { continue }
      harm = pick(edit rng, Harm.all)
      harm.apply(name, contents, edit rng)
      harms[name] = harm
    }

    before = files()
    result = run_command("log readings --raw")
    expect files() == before
    expect result.exit_code == run_command("log verify").exit_code
    if before.is_empty() { return }  // There's no store left.

    // A file with a flipped bit may still give the readings that pass their checksum.
    var intact = Set<Point>(), possible = Set<Point>()
    for name, points in held {
      if not harms.has(name) { intact.extend(points) }
      if harms.get(name) is none | some(:flipped) { possible.extend(points) }
    }

    expected = possible.filter(point => intact.has(point) or result.stdout.contains(line_of(point)))
    expect result.stdout == csv(expected.keys().sorted())

    // It has one line for each file that it names, and says nothing else.
    named = names.filter(name => result.stderr.contains(name))
    expect named.size == result.stderr.lines().size and named.all(name => harms.has(name))
    for name, harm in harms {
      if harm != :lost or leaves_a_trace(name, names, harms) { expect named.has(name) }
    }
  })
}

// Whether a file that's still intact shows that this one was there. No answer needs a receipt.
fn leaves_a_trace(name: Str, names: [Text], harms: Map<Text, Harm>) -> Bool {
  series = name.cut('/').0
  if series == "receipts" { return false }

  newest_receipt =
    names.filter(other => other.starts_with("receipts/")).max() else panic("init leaves one")
  name == "logger"
    or not harms.has(newest_receipt)
    or names.any(other => other.starts_with(series) and other > name and not harms.has(other))
}
