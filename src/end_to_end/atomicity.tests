// A command makes all of its change or none, whatever fails and whatever else is running.
import server/scenarios { check_all_or_nothing, check_concurrent }
import ./helpers/changes { Change }
import ./helpers/commands { ok, with_tool }
import ./helpers/files
import ./helpers/stores { with_store }

// These print all that a change can alter.
const state: List<Text> = ["log readings", "log fixes"]

test "whatever fails, init can be run again" with scenarios {
  with_tool(() => check_all_or_nothing("log init", ignored_files: ["log/receipts/00000001"]))
}

// The folder is there already, or else `clock` would tell an empty one from none.
test "whatever fails, init makes a whole store or none, and ends with a receipt" with scenarios {
  with_tool(() => {
    files.write("notes.txt", "")
    check_all_or_nothing("log init", reads: ["log clock"])
  })
}

test "whatever fails, a download is sealed whole or not at all" with scenarios {
  with_tool(() => {
    _ = ok("init")
    _ = ok("seal", "2,10,1\n")
    check_all_or_nothing("log seal", input: "1,0,0\n2,10,1\n3,0,4\n", reads: ["log readings"])
  })
}

test "whatever fails, a change is made whole or not at all" (change: Change) with scenarios {
  set_time_limit(120s)
  with_store(() => { check_all_or_nothing(change.prepare(), reads: state) })
}

test "of two different inits at once, one wins" with scenarios {
  with_tool(() => check_concurrent("log init", "log init --tolerance 50"))
}

test "two commands at once act as if one ran after the other" (first: Change, second: Change?)
    with scenarios {
  set_time_limit(120s)
  with_store(() => {
    check_concurrent(first.prepare(), second?.prepare() else "log readings", reads: state)
  })
}

test "of two downloads at once that give a reading different depths, one wins" with scenarios {
  with_store(() => {
    (first, second) =
      each((Change.extend.prepare(), "log seal"), ("log seal", Change.extend.prepare()))
    clashing = "3,0,2\n4,0,2\n"
    check_concurrent(first, second, reads: state, first_input: clashing, second_input: clashing)
  })
}

test "two commands that fill one segment at once both keep their readings" with scenarios {
  with_store(() => {
    check_concurrent(
      "log seal",
      "log seal",
      reads: state,
      first_input: "1,20,3\n",
      second_input: "1,70,5\n",
    )
  })
}

test "a change at the same time is never taken for damage by --raw" with scenarios {
  with_store(() => {
    check_concurrent(
      each(Change.fill_hole, Change.withdraw).prepare(),
      "log readings --raw",
      reads: state,
    )
  })
}
