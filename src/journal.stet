// Everything that has been said about the clock, in the order that it was said. Which fixes are in
// use is never stored. It's worked out from this, so a withdrawn fix leaves no trace in any time.
import bytes { Bytes }
import ./fixes { Fix }
import ./odometer { Odometer }
import ./rates { Rate, Tolerance }
import ./timeline { Objection, Timeline, after_offers }

// Fixes are numbered from 1 as they arrive.
pub type Entry =
  | add(List<Fix>)
  | withdraw(number: Int)
  | restore(number: Int)
  | set_tolerance(Tolerance)

pub Entry is Bytes { is_saved = true }

pub data Filed { fix: Fix, is_withdrawn: Bool = false }

pub type Journal {
  pub readonly rate: Rate,
  pub readonly filed: List<Filed> = [],
  numbers: Map<Fix, Int> = Map(),
}
  claim every fix, number in @numbers {
    1 <= number <= @filed.size and @filed[number - 1].fix == fix
  }
  claim every filed in @filed { @numbers.has(filed.fix) }

pub data NoSuchFix { number: Int }

pub fn Journal.new(rate: Rate) -> Journal { Journal { rate } }

pub fn Journal.number_of(self, fix: Fix) -> Int? {
  claim (result is not none) == @filed.any(filed => filed.fix == fix)
  claim if result is some(number) { @filed.get(number - 1)?.fix == fix }

  @numbers.get(fix)
}

// The part of an entry that would change something, or none. A fix that's already filed isn't added
// again, so that loading the logger's fixes once more doesn't bring back one that was withdrawn.
pub fn Journal.new_part(self, entry: Entry) -> Entry? {
  claim fails
    == (entry is :withdraw(number) | :restore(number) and not (1 <= number <= @filed.size))

  // It keeps each fix that's new and no other, and only leaves out what's already so.
  claim if succeeds and entry is :add(fixes) {
    (result is none or result is some(:add(_))) and every fix: Fix {
      (result is some(:add(part)) and part.has(fix))
        == (fixes.has(fix) and not @filed.any(filed => filed.fix == fix))
    }
  }

  claim if succeeds and entry is not :add(_) {
    result == entry
      or (result is none and match entry {
        :withdraw(number) => @filed.get(number - 1)?.is_withdrawn == true
        :restore(number) => @filed.get(number - 1)?.is_withdrawn == false
        else => entry == :set_tolerance(@rate.tolerance)
      })
  }

  match entry {
    :add(fixes) => {
      unseen = Set.of(fixes.filter(fix => not @numbers.has(fix))).keys()
      if unseen.is_empty() { none } else { :add(unseen) }
    }
    :withdraw(number) => if @filed[@index_of(number)].is_withdrawn { none } else { entry }
    :restore(number) => if @filed[@index_of(number)].is_withdrawn { entry } else { none }
    :set_tolerance(tolerance) => if tolerance == @rate.tolerance { none } else { entry }
  }
}

pub fn Journal.apply(edit self, entry: Entry) {
  // An entry changes only what it names, so no fix is ever lost, altered or renumbered.
  claim fails
    == (entry is :withdraw(number) | :restore(number) and not (1 <= number <= (old @filed).size))
  claim if succeeds {
    @filed == match entry {
      :add(fixes) => old @filed + fixes.map(fix => Filed { fix })
      :withdraw(number) => marked(old @filed, number, true)
      :restore(number) => marked(old @filed, number, false)
      :set_tolerance(_) => old @filed
    }
  }

  claim @rate
    == if entry is :set_tolerance(tolerance) { Rate { ..old @rate, tolerance } } else { old @rate }

  match entry {
    :add(fixes) => for fix in fixes {
      @filed.push(Filed { fix })
      @numbers[fix] = @filed.size
    }
    :withdraw(number) => @filed[@index_of(number)].is_withdrawn = true
    :restore(number) => @filed[@index_of(number)].is_withdrawn = false
    :set_tolerance(tolerance) => @rate.tolerance = tolerance
  }
}

spec fn marked(filed: [Filed], number: Int, is_withdrawn: Bool) -> [Filed] {
  named = filed.get(number - 1) else return filed
  filed.with_item_at(number - 1, Filed { ..named, is_withdrawn })
}

fn Journal.index_of(self, number: Int) -> Size {
  if not (1 <= number <= @filed.size) { fail NoSuchFix { number } }
  number - 1
}

pub type Verdict = in_use | withdrawn | set_aside(Objection)

// There's a verdict for each filed fix.
pub data Review { timeline: Timeline, verdicts: List<Verdict> }

// Judges the fixes in the order that they arrived, so a new one never displaces one that's in use.
pub fn Journal.review(self, take odometer: Odometer) -> Review {
  // No time rests on a withdrawn fix, and each fix that's said to be in use is.
  claim every fix in result.timeline.fixes { @filed.has(Filed { fix, is_withdrawn: false }) }
  claim result.verdicts.size == @filed.size
  claim every i, filed in @filed {
    (result.verdicts[i] is :withdrawn) == filed.is_withdrawn
      and (if result.verdicts[i] is :in_use { result.timeline.fixes.has(filed.fix) })
  }

  // No time rests on a fix that's set aside, and the times use this rate and these readings.
  claim every fix in result.timeline.fixes { is_in_use(fix, @filed, result.verdicts) }
  claim result.timeline.rate == @rate and identical(result.timeline.odometer, old odometer)

  // A fix is only set aside for a conflict with an earlier one that's in use, and its reason says
  // which conflict and which fix.
  claim every i, verdict in result.verdicts {
    if verdict is :set_aside(objection) {
      is_in_use(objection.other, @filed, result.verdicts[..i])
        and result.timeline.conflict_between(@filed[i].fix, objection.other) == objection.conflict
    }
  }

  // The fixes in use are those that there would be if the withdrawn ones had never been added.
  claim result.timeline.fixes == after_offers(not_withdrawn(@filed), old odometer, @rate)

  var timeline = Timeline(odometer, @rate), verdicts = List<Verdict>()
  for index, filed in @filed {
    invariant timeline.fixes == after_offers(not_withdrawn(@filed[..index]), old odometer, @rate)

    if filed.is_withdrawn {
      verdicts.push(:withdrawn)
    } else if timeline.offer(filed.fix) is some(objection) {
      verdicts.push(:set_aside(objection))
    } else {
      verdicts.push(:in_use)
    }
  }

  Review { timeline, verdicts }
}

// Whether one of these verdicts, which are for the first of `filed`, puts a fix in use.
spec fn is_in_use(fix: Fix, filed: [Filed], verdicts: [Verdict]) -> Bool {
  any i in 0..verdicts.size { verdicts[i] is :in_use and filed.get(i)?.fix == fix }
}

spec fn not_withdrawn(filed: [Filed]) -> [Fix] {
  filed.filter(item => not item.is_withdrawn).map(item => item.fix)
}

// Withdrawing a fix gives the same timeline as a journal that never had it.
pub proof fn withdrawal_leaves_no_trace(
  withdrawn: Journal,
  without: Journal,
  index: Size,
  odometer: Odometer,
) {
  require withdrawn.filed.get(index)?.is_withdrawn == true
  require without.filed == withdrawn.filed.without(index), without.rate == withdrawn.rate
  claim identical(withdrawn.review(odometer).timeline, without.review(odometer).timeline)
}
