// Stores as the first version of the program wrote them. Each file is given in base64.
import codec
import server/scenarios { main_host }

fn write_store(files: [(Str, Str)]) {
  for (name, contents) in files {
    scenarios.write_file("log/{name}", codec.from_base64(contents) else panic("that isn't base64"))
  }
}

// It was made in log/ by:
//   init
//   seal  1,0,0  1,10,4  1,60,4  1,70,0
//   seal  2,0,0  2,10,7  2,4294967295,0
//   fix 1:0 2027-01-05T10:00:00Z
//   withdraw 1
pub fn write_two_downloads() {
  write_store([
    ("logger", "RElWRUxPRzEJAAAAAAAAAAAAAAAAAAAA5YM1CoJRAzpeARkQJw=="),
    (
      "segments/00000001",
      "RElWRUxPRzEzAAAAAAAAABQAAAAAAAAA70XQlIHugaEFwJCHq0m7+Lv8+kMxOjAbD8iWiKEDlzDAkPi7GaAPRDE6MTBEMTo2MEQxOjcwFILzhgGd6QQAAKAPoA8AAEQACjIK",
    ),
    (
      "segments/00000002",
      "RElWRUxPRzE8AAAAAAAAABsAAAAAAAAAL+Ow0YHugaEFwJCHq0m7+Lv8+kMyOjAbGixHd6EDlzDAkPi7GVgbRDI6MTBEMjoxMEwyOjQyOTQ5NjcyOTUYG4LzhgGd6QMAAFgbAADqAwAAAAAKAAAA9f///w==",
    ),
    ("fixes/00000001", "RElWRUxPRzEUAAAAAAAAAAAAAAAAAAAAX880ZsFNKaECxg3YxkMxOjAdAJVK5aIB"),
    ("fixes/00000002", "RElWRUxPRzEEAAAAAAAAAAAAAAAAAAAALjVw0sE5nAE="),
  ])
}

// It was made in log/ by:
//   init --tolerance 500000
//   seal  1,0,5  1,1000000000000000,5  4294967295,0,5
pub fn write_largest_ticks() {
  write_store([
    ("logger", "RElWRUxPRzEKAAAAAAAAAAAAAAAAAAAAEcFcNYJRAzpeARogoQc="),
    (
      "segments/00000001",
      "RElWRUxPRzGuAAAAAAAAACgAAAAAAAAAvfcssoHugaIFwJCHq0m7+Lv8+kMxOjAbEQr4sqIDlzDAkPi7GYgTQzE6MEMxOjAZiBNSMToxMDAwMDAwMDAwMDAwMDAwUjE6MTAwMDAwMDAwMDAwMDAwMFIxOjEwMDAwMDAwMDAwMDAwMDAYHUw0Mjk0OTY3Mjk1OjAbzPpPO6EDlzDAkPi7GYgTTDQyOTQ5NjcyOTU6MEw0Mjk0OTY3Mjk1OjBMNDI5NDk2NzI5NTowC4LzhgGd6QKIE4gT6wIAAAAAAAAAAACAxqR+jQMAgvOGAZ3pAYgTQQA=",
    ),
  ])
  main_host().edit_disk(disk => { disk.folders["log/fixes"] = true })
}
