import system { FakeDisk }
import ./stamps { Stamp }

with Fs, Disk, FileInfo, FileControl = FakeDisk.new()

const sample = Stamp { power_on: 3, tick: 1200 }

fn folder_with_sample() -> io.Folder {
  folder = io.Folder.open_or_create("log")
  save(folder, "a", sample, "body")
  folder
}

test "a file reads back, and can't be saved over" {
  folder = folder_with_sample()
  expect save(folder, "a", Stamp { power_on: 0, tick: 0 }) fails io.Error { reason: :exists, .. }

  head = read_head<Stamp>(folder, "a")
  expect head.value == sample
  expect folder.read("a")[head.body_at..] == "body".bytes
}

test "any changed bit before the body is noticed, and so is any cut" {
  folder = folder_with_sample()
  saved = folder.read("a")
  for index in 0..saved.size - 4 {
    for bit in 0..8 {
      var changed = copy saved
      changed[index] ^= 1 << bit
      folder.save("a", changed)
      expect read_head<Stamp>(folder, "a") fails Damaged { .. }
    }
  }

  for size in 0..saved.size {
    folder.save("a", saved[..size])
    expect read_head<Stamp>(folder, "a") fails Damaged { problem: :wrong_size, .. }
  }
}

test "a renamed file is noticed" {
  folder = folder_with_sample()
  folder.rename("a", "b")
  expect read_head<Stamp>(folder, "a") fails Damaged { problem: :missing, .. }
  expect read_head<Stamp>(folder, "b") fails Damaged { problem: :checksum, .. }
}
