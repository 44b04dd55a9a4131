// Stores that the tests of several subjects start from.
import ./commands { ok, with_tool }
import ./old_stores

// A store with two power-ons of 100 ticks, and a fix at the start of the first.
pub fn with_store(scene: fn()) {
  with_tool(() => {
    _ = ok("init")
    _ = ok("seal", "1,0,0\n1,50,4\n1,100,0\n2,0,0\n2,50,6\n2,100,0\n")
    expect ok("fix 1:0 2027-01-05T10:00:00Z") == "fix 1: in use\n"
    scene()
  })
}

pub type Origin = this_version | first_version

// Either store has power-ons 1 and 2, the reading 1,0,0 and fix 1.
pub fn with_store_from(origin: Origin, scene: fn()) {
  match origin {
    :this_version => with_store(scene)
    :first_version => with_tool(() => {
      old_stores.write_two_downloads()
      scene()
    })
  }
}
