// Everything that has been said about the clock, in the order that it was said. Which fixes are in
// use is never stored. It's worked out from this, so a withdrawn fix leaves no trace in any time.
import bytes { Bytes }
import ./fixes { Fix }
import ./odometer { Odometer }
import ./rates { Rate, Tolerance }
import ./timeline { Objection, Timeline }

// Fixes are numbered from 1 as they arrive.
pub type Entry =
  | add(List<Fix>)
  | withdraw(number: Int)
  | restore(number: Int)
  | set_tolerance(Tolerance)

pub Entry is Bytes { is_saved = true }

pub data Filed { fix: Fix, is_withdrawn: Bool = false }

pub type Journal {
  pub readonly rate: Rate,
  pub readonly filed: List<Filed> = [],
  numbers: Map<Fix, Int> = Map(),
}

pub data NoSuchFix { number: Int }

pub fn Journal.new(rate: Rate) -> Journal { Journal { rate } }

pub fn Journal.number_of(self, fix: Fix) -> Int? { @numbers.get(fix) }

// The part of an entry that would change something, or none. A fix that's already filed isn't added
// again, so that loading the logger's fixes once more doesn't bring back one that was withdrawn.
pub fn Journal.new_part(self, entry: Entry) -> Entry? {
  match entry {
    :add(fixes) => {
      unseen = Set.of(fixes.filter(fix => not @numbers.has(fix))).keys()
      if unseen.is_empty() { none } else { :add(unseen) }
    }
    :withdraw(number) => if @filed[@index_of(number)].is_withdrawn { none } else { entry }
    :restore(number) => if @filed[@index_of(number)].is_withdrawn { entry } else { none }
    :set_tolerance(tolerance) => if tolerance == @rate.tolerance { none } else { entry }
  }
}

pub fn Journal.apply(edit self, entry: Entry) {
  match entry {
    :add(fixes) => for fix in fixes {
      @filed.push(Filed { fix })
      @numbers[fix] = @filed.size
    }
    :withdraw(number) => @filed[@index_of(number)].is_withdrawn = true
    :restore(number) => @filed[@index_of(number)].is_withdrawn = false
    :set_tolerance(tolerance) => @rate.tolerance = tolerance
  }
}

fn Journal.index_of(self, number: Int) -> Size {
  if not (1 <= number <= @filed.size) { fail NoSuchFix { number } }
  number - 1
}

pub type Verdict = in_use | withdrawn | set_aside(Objection)

// There's a verdict for each filed fix.
pub data Review { timeline: Timeline, verdicts: List<Verdict> }

// Judges the fixes in the order that they arrived, so a new one never displaces one that's in use.
pub fn Journal.review(self, take odometer: Odometer) -> Review {
  // No time rests on a withdrawn fix, and each fix that's said to be in use is.
  claim every fix in result.timeline.fixes { @filed.has(Filed { fix, is_withdrawn: false }) }
  claim result.verdicts.size == @filed.size
  claim every i, filed in @filed {
    (result.verdicts[i] is :withdrawn) == filed.is_withdrawn
      and (if result.verdicts[i] is :in_use { result.timeline.fixes.has(filed.fix) })
  }

  // No time rests on a fix that's set aside, and the times use this rate and these readings.
  claim every fix in result.timeline.fixes { is_in_use(fix, @filed, result.verdicts) }
  claim result.timeline.rate == @rate and identical(result.timeline.odometer, old odometer)

  // A fix is only set aside for a conflict with an earlier one that's in use, and its reason says
  // which conflict and which fix.
  claim every i, verdict in result.verdicts {
    if verdict is :set_aside(objection) {
      is_in_use(objection.other, @filed, result.verdicts[..i])
        and result.timeline.conflict_between(@filed[i].fix, objection.other) == objection.conflict
    }
  }

  var timeline = Timeline(odometer, @rate), verdicts = List<Verdict>()
  for filed in @filed {
    if filed.is_withdrawn {
      verdicts.push(:withdrawn)
    } else if timeline.offer(filed.fix) is some(objection) {
      verdicts.push(:set_aside(objection))
    } else {
      verdicts.push(:in_use)
    }
  }

  Review { timeline, verdicts }
}

// Whether one of these verdicts, which are for the first of `filed`, puts a fix in use.
spec fn is_in_use(fix: Fix, filed: [Filed], verdicts: [Verdict]) -> Bool {
  any i in 0..verdicts.size { verdicts[i] is :in_use and filed.get(i)?.fix == fix }
}
