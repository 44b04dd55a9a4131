// Each kind of change to a store. They succeed in any order, on either store of `with_store_from`.
import server/scenarios

pub table Change | arguments: Str                 | download: Str {
  seal           | "seal"                         | "3,0,9\n4,0,2\n"
  extend         | "seal"                         | "1,200,1\n3,0,9\n"
  fill_hole      | "seal"                         | "1,20,18\n2,60,0\n"
  seal_again     | "seal"                         | "1,0,0\n"
  fix            | "fix 2:0 2027-01-05T10:02:00Z" | ""
  add_fixes      | "add-fixes"                    | "2,0,2027-01-06T00:00:00Z\n3,0,2027-01-07T00:00:00Z\n"
  withdraw       | "withdraw 1"                   | ""
  restore        | "restore 1"                    | ""
  tolerance      | "tolerance 50"                 | ""
}

// Saves the download that it needs, and returns its command line.
pub fn Change.prepare(self) -> Text {
  if @download.is_empty() { return "log {@arguments}" }

  scenarios.write_file("{@name}.csv", @download)
  "log {@arguments} {@name}.csv"
}
