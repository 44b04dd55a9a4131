// Harms any of a store's files at once, and checks what `readings --raw` gets back.
import random { Rng }
import server/scenarios { CommandResult, main_host, run_command }
import /src/segments
import ../helpers/commands { damaged, failed, ok, with_tool }
import ../helpers/files
import ../helpers/old_stores
import ../helpers/stores { with_store }
import ../world { pick }

// A power-on and a tick. Its depth is made from those, so a reading that strays shows.
type Point = (Int, Int)

fn line_of(point: Point) -> Text {
  "{point.0},{point.1},{point.0}.{(point.1 % 1000).zero_pad(3)}\n"
}

fn csv(points: [Point]) -> Text { "power_on,tick,depth_m\n{points.map(line_of).join("")}" }

// Makes a store, and returns the readings that each file of segments/ holds. A download has both
// ends of each of its power-ons, so one that adds to a power-on is sealed with a copy of all of it.
fn draw_store(edit rng: Rng) -> Map<Text, List<Point>> {
  _ = ok("init")
  var sealed = Set<Point>(), held = Map<Text, List<Point>>()
  for step in 0..rng.below(9) {
    if rng.below(3) == 0 {
      _ = ok("fix 1:0 2027-01-05T10:0{step}:00Z")  // All but the first are set aside.
      continue
    }

    power_ons = [1, 2, 3].filter(_ => rng.below(2) == 0)
    download =
      power_ons.flat_map(power_on => { [0, 1 + rng.below(4), 5].map(tick => (power_on, tick)) })

    _ = ok("seal", csv(download))
    changed = download.filter(point => not sealed.has(point)).map(point => point.0)
    sealed.extend(download)
    if changed.is_empty() { continue }

    name = "segments/{(held.size + 1).zero_pad(8)}"
    held[name] = sealed.keys().filter(point => changed.has(point.0))
  }

  held
}

type Harm = lost | flipped | cut | denied

fn Harm.apply(self, name: Str, contents: [u8], edit rng: Rng) {
  at = rng.below(contents.size)
  match self {
    :lost => files.remove(name)
    :flipped => files.flip_bit(name, at, rng.below(8))
    :cut => files.write(name, contents[..at])
    :denied => main_host().edit_disk(disk => disk.denied.push("log/{name}"))
  }
}

// Whether a file that's still intact shows that this one was there. No answer needs a receipt.
fn leaves_a_trace(name: Str, names: [Text], harms: Map<Text, Harm>) -> Bool {
  series = name.cut('/').0
  if series == "receipts" { return false }

  newest_receipt =
    names.filter(other => other.starts_with("receipts/")).max() else panic("init leaves one")
  name == "logger"
    or not harms.has(newest_receipt)
    or names.any(other => other.starts_with(series) and other > name and not harms.has(other))
}

fn with_downloads(downloads: [Str], scene: fn()) {
  with_tool(() => {
    _ = ok("init")
    for download in downloads { _ = ok("seal", download) }
    scene()
  })
}

fn expect_salvaged(points: [Point], messages: [Str]) {
  stderr = messages.map(message => "divelog: {message}\n").join("")
  expect run_command("log readings --raw")
    == CommandResult { exit_code: 3, stdout: csv(points), stderr }
}

test "whatever is harmed, every reading of an intact file comes back, and no wrong one" (seed: u64)
    with scenarios {
  set_time_limit(120s)
  var rng = random.new(seed)
  with_tool(() => {
    held = draw_store(edit rng)
    names = files.all().keys()
    var harms = Map<Text, Harm>()
    one_in = pick(edit rng, [2, 4, 12])
    for name, contents in files.all() {
      if rng.below(one_in) > 0 { continue }
      harm = pick(edit rng, Harm.all)
      harm.apply(name, contents, edit rng)
      harms[name] = harm
    }

    before = files.all()
    result = run_command("log readings --raw")
    expect files.all() == before
    expect result.exit_code == run_command("log verify").exit_code
    if before.is_empty() { return }  // There's no store left.

    // A file with a flipped bit may still give the readings that pass their checksum.
    var intact = Set<Point>(), possible = Set<Point>()
    for name, points in held {
      if not harms.has(name) { intact.extend(points) }
      if harms.get(name) is none | some(:flipped) { possible.extend(points) }
    }

    expected = possible.filter(point => intact.has(point) or result.stdout.contains(line_of(point)))
    expect result.stdout == csv(expected.keys().sorted())

    // It has one line for each file that it names, and says nothing else.
    named = names.filter(name => result.stderr.contains(name))
    expect named.size == result.stderr.lines().size and named.all(name => harms.has(name))
    for name, harm in harms {
      if harm != :lost or leaves_a_trace(name, names, harms) { expect named.has(name) }
    }
  })
}

test "a long power-on comes back once, without the old segments or without their replacements"
    with scenarios {
  points = List.filled_by(2 * segments.max_readings, tick => (1, tick))
  with_hole = points[..5] + points[7..]
  with_downloads([csv(with_hole), csv(points)], () => {
    expect run_command("log readings --raw") == CommandResult { stdout: csv(points) }

    // Filling the hole only copied the first of the two old segments.
    (name, left) = each(
      ("segments/00000001", copy points[..segments.max_readings + 2]),
      ("segments/00000002", with_hole),
    )
    files.remove(name)
    expect_salvaged(left, ["the store is damaged: {name} is missing"])
  })
}

test "a damaged block only loses its own readings" with scenarios {
  with_downloads([csv([(1, 0), (3, 0)]), csv([(4, 0)])], () => {
    files.damage_last_block("segments/00000001")
    expect_salvaged(
      [(1, 0), (4, 0)],
      ["the store is damaged: segments/00000001 fails its checksum"],
    )
  })
}

test "junk in place of a fix loses no reading" with scenarios {
  points: List<Point> = [(1, 0), (1, 10), (1, 300)]
  with_downloads([csv(points)], () => {
    _ = ok("fix 1:0 2026-01-04T08:00:00Z")
    _ = ok("tolerance 50")
    files.write("fixes/00000001", "junk")
    expect_salvaged(points, ["the store is damaged: fixes/00000001 is the wrong size"])
  })
}

test "a lost folder or a stray file doesn't stop it" with scenarios {
  with_downloads([csv([(1, 0)])], () => {
    main_host().edit_disk(disk => { _ = disk.folders.swap_remove("log/fixes") })
    expect_salvaged([(1, 0)], ["the store is damaged: fixes is missing"])

    files.write("fixes/20270107000000", "")
    expect_salvaged(
      [(1, 0)],
      [
        "the store is damaged: fixes/00000001 is missing",
        "the store is damaged: fixes/20270107000000 is the wrong size",
      ],
    )
  })
}

test "a reading that another store's file disputes is told, and not printed as right"
    with scenarios {
  with_downloads([csv([(1, 0), (1, 2), (1, 5)])], () => {
    name = "segments/00000002"
    files.copy_from_other_store(name, [("seal", "0,0,0\n"), ("seal", "1,2,7\n")])
    expect_salvaged(
      [(1, 0), (1, 5)],
      [
        "the store is damaged: {name} conflicts with another file",
        "the reading at 1:2 is left out, since segments/00000001 has 1.002 m and {name} has 7.000 m",
      ],
    )

    files.remove(name)
    expect run_command("log readings --raw")
      == CommandResult { stdout: csv([(1, 0), (1, 2), (1, 5)]) }
  })
}

test "a store that the first version wrote gives all its readings, even a wild one" with scenarios {
  with_tool(() => {
    old_stores.write_two_downloads()
    files.remove("segments/00000001")
    expect run_command("log readings --raw") == CommandResult {
      ..damaged("segments/00000001", "is missing"),
      stdout: "power_on,tick,depth_m\n2,0,0.000\n2,10,7.000\n2,4294967295,0.000\n",
    }
  })
}

test "--raw takes no other option, and needs a store" with scenarios {
  with_downloads([csv([(1, 0)])], () => {
    for option in ["--dive 1:0", "--min-depth 0", "--join 0", "--dive 1:0 --join 5"] {
      expect run_command("log readings --raw {option}")
        == failed(2, "--raw can't be used with another option (see --help)")
    }

    for dir in [".", "nowhere"] {
      expect run_command("{dir} readings --raw") == run_command("{dir} verify")
    }
  })
}

test "a lost fix doesn't lock away the readings, and they can start a new store" with scenarios {
  with_store(() => {
    files.remove("fixes/00000001")
    expect run_command("log readings") == damaged("fixes/00000001", "is missing")
    rescued = run_command("log readings --raw")
    expect rescued == CommandResult {
      ..damaged("fixes/00000001", "is missing"),
      stdout: "power_on,tick,depth_m\n1,0,0.000\n1,50,4.000\n1,100,0.000\n2,0,0.000\n2,50,6.000\n2,100,0.000\n",
    }

    expect run_command("new init").exit_code == 0
    expect run_command("new seal", input: rescued.stdout).exit_code == 0
    expect run_command("new readings --raw") == CommandResult { stdout: rescued.stdout }
  })
}
