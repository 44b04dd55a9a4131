import ./helpers { at, fix_at }

fn journal_with(entries: [Entry]) -> Journal {
  var journal = Journal(Rate { ticks_per_second: 1, tolerance: 10_000 })
  for entry in entries {
    if journal.new_part(entry) is some(part) { journal.apply(part) }
  }

  journal
}

fn review_of(entries: [Entry]) -> Review {
  journal_with(entries).review(Odometer([at("1:100"), at("2:100")]))
}

test "withdrawing a wrong fix brings back the one that it kept out" {
  wrong = fix_at("1:0", 9000)
  added = Entry.add([wrong, fix_at("2:0", 500)])
  kept_out: List<Verdict> = [:in_use, :set_aside(Objection { other: wrong, conflict: :backward })]
  expect review_of([added]).verdicts == kept_out
  expect review_of([added, :withdraw(1)]).verdicts == [:withdrawn, :in_use]
  expect review_of([added, :withdraw(1), added]).verdicts == [:withdrawn, :in_use]
  expect review_of([added, :withdraw(1), :restore(1)]).verdicts == kept_out
}

test "a wider tolerance lets in a fix that drifted too far" {
  added = Entry.add([fix_at("1:0", 0), fix_at("1:100", 110)])
  expect review_of([added]).verdicts[1] is :set_aside(_)
  expect review_of([added, :set_tolerance(100_000)]).verdicts[1] == :in_use
}

test "only a filed fix can be withdrawn or restored" {
  journal = journal_with([:add([fix_at("1:0", 0), fix_at("1:0", 0)])])
  number = each(Int.min_value(), 0, 2)
  expect journal.new_part(each(Entry.withdraw(number), Entry.restore(number))) fails NoSuchFix {
    ..,
  }
}

type Small = Int where 0 <= it <= 3

test "a withdrawn fix might never have been added" (
  guesses: List<(Small, Small, Small)>,
  pick: u8,
) {
  fixes = Set.of(
    guesses.map(((power_on, tick, time)) => fix_at("{power_on}:{tick * 50}", time * 50))
  ).keys()
  if fixes.is_empty() { return }

  index = Int(pick) % fixes.size
  without = fixes[..index] + fixes[index + 1..]
  expect review_of([:add(fixes), :withdraw(index + 1)]).timeline.fixes
    == review_of([:add(without)]).timeline.fixes
}
