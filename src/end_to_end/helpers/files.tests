// Looks at the files of the store in log/, and harms them. Each goes by its name in the store.
import server/scenarios { main_host }
import ./commands { ok }

// The contents of each file.
pub fn all() -> Map<Text, List<u8>> {
  main_host().edit_disk(disk => {
    var found = Map<Text, List<u8>>()
    for path, contents in disk.files {
      if path.cut_text("log/").1 is some(name) { found[name] = contents }
    }

    found
  })
}

pub fn read(name: Str, store: Str = "log") -> List<u8> {
  scenarios.read_file_bytes("{store}/{name}") else panic("the store has it")
}

pub fn write(name: Str, contents: [u8]) { scenarios.write_file("log/{name}", contents) }

pub fn remove(name: Str) { scenarios.remove_file("log/{name}") }

// The position and the bit wrap around, so any numbers will do.
pub fn flip_bit(name: Str, position: Int, bit: Int) {
  var contents = read(name)
  contents[position.floor_mod(contents.size)] ^= 1 << bit.floor_mod(8)
  write(name, contents)
}

// A file of segments/ ends with the block of its last segment, so this leaves its index intact.
pub fn damage_last_block(name: Str) { flip_bit(name, -1, 0) }

// Makes another store by these commands, each with its input, and copies one of its files in.
pub fn copy_from_other_store(name: Str, commands: [(Str, Str)]) {
  _ = ok("init", store: "other")
  for (arguments, input) in commands { _ = ok(arguments, input, store: "other") }
  write(name, read(name, store: "other"))
}
