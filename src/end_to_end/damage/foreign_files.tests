// A file from another store passes its checksums, so it's only noticed if it clashes with this
// one's.
import server/scenarios { run_command }
import ../helpers/commands { damaged }
import ../helpers/files
import ../helpers/stores { with_store }

test "a file from another store is reported if it doesn't fit this one" with scenarios {
  with_store(() => {
    // Its second segment overlaps this store's first, and it withdraws a fix that this store lacks.
    name = each("segments/00000002", "fixes/00000002")
    files.copy_from_other_store(name, [
      ("seal", "0,0,0\n"),
      ("seal", "2,100,0\n"),
      ("add-fixes", "1,0,2027-01-05T10:00:00Z\n2,0,2027-01-06T10:00:00Z\n"),
      ("withdraw 2", ""),
    ])
    expect run_command("log dives") == damaged(name, "conflicts with another file")
  })
}

test "another store's filled hole doesn't replace this one's readings" with scenarios {
  with_store(() => {
    name = "segments/00000002"
    files.copy_from_other_store(name, [("seal", "1,0,0\n1,100,0\n"), ("seal", "1,50,7\n")])
    expect run_command("log dives") == damaged(name, "conflicts with another file")
  })
}
