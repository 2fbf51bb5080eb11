// The forks that he has taken wrongly, and how far he has got with drilling each.
import json { Json }
import ./fork { Branch, Fork, parting_word }
import ./passage { Passage }
import ./report { Report }
import ./revision { Revision }
import ./words

pub const drills_needed = 3

// `streak` counts right answers in a row.
pub data Join { key fork: Fork, streak: Size = 0 }
pub Join is Json

pub type Answer = right | other_way | wrong

pub fn Join.is_drilled(self) -> Bool { @streak >= drills_needed }

// Similar phrases are drilled from both sides, so that he learns to tell them apart.
pub fn Join.question(self, text: Passage) -> Fork {
  lure = @fork.lure else return @fork
  is_twins_turn = @streak == 1 and @fork.kind(text) == :similar_phrases
  if is_twins_turn { Fork { at: lure, lure: @fork.at } } else { @fork }
}

pub fn judge(question: Fork, text: Passage, typed: Str) -> Answer {
  if question.right_way(text).is_answered_by(text, typed) { return :right }
  other: Branch = question.other_way(text) else return :wrong
  if other.is_answered_by(text, typed) { :other_way } else { :wrong }
}

// The joins take turns, so that he seldom types an answer that he has only just seen.
pub fn next_to_drill(all: [Join], last: Fork?) -> Join? {
  start = (all.find_where(join => join.fork == last) else -1) + 1
  all[start..].first_where(it => not it.is_drilled())
    else all.first_where(it => not it.is_drilled())
}

// The joins that are left after a recital or a run, and its new ones.
pub fn after_recital(all: [Join], text: Passage, report: Report) -> List<Join> {
  require report.verdicts.size == text.words.size
  spec prompted = report.prompted.meant + report.prompted.copied

  // Every wrong turn gets its own practice, from the beginning.
  claim every taken in report.forks { result.has(Join { fork: taken }) }
  claim follow_recital(all, text, report, prompted, result)

  var kept = List<Join>()
  for i, join in all {
    invariant every it in kept { has_fork(all, it.fork) }
    invariant every it in all[..i] {
      has_fork(kept, it.fork)
        or report.forks.has(it.fork)
        or got_through(it.fork, text, report, prompted)
    }

    if not is_cleared(join.fork, text, report) and not report.forks.has(join.fork) {
      kept.push(join)
    }
  }

  kept.extend(report.forks.map(taken => Join { fork: taken }))
  kept.sorted_by(join => join.fork.at)
}

// Drilling alone doesn't clear a join. He has to recite through it with no prompt, get it right
// where it begins and where its ways part, and add no word there, as that may start the wrong turn.
//
// The last two look at different words if the ways share only their first. One word in common is
// mostly chance, so he needn't get the next one right. But if he starts down the wrong way, that
// word is credited to the right one, and the extra words only show after it.
fn is_cleared(taken: Fork, text: Passage, report: Report) -> Bool {
  proved require report.verdicts.size == text.words.size
  claim if result {
    got_through(taken, text, report, report.prompted.meant + report.prompted.copied)
  }

  if not crosses(report, taken.at) or has_extra_before(report, taken.at, text) { return false }
  parting = taken.parting(text)
  crosses(report, parting.word)
    and not has_extra_before(report, parting.first_difference, text)
    and report.prompted.count_in(taken.right_way(text).answer) == 0
}

// Whether he came up to a word, and went on with it as he should.
fn crosses(report: Report, at: Int) -> Bool {
  has_arrived = at == 0 or (report.span.has(at - 1) and report.verdicts[at - 1] != :skipped)
  has_arrived
    and report.span.has(at)
    and report.verdicts[at] == :right
    and not report.forks.any(it => it.at == at)
}

// If he says some words twice, it's the second time that's marked as extra. It might as well be the
// first, so that counts too.
fn has_extra_before(report: Report, at: Int, text: Passage) -> Bool {
  claim result or not report.extras.has(at)

  report.extras.has(at) or report.extras.any((place, added) => {
    at < place <= at + added.size
      and added[added.size - (place - at)..].map(it => words.sound(it))
        == text.words[at..place].map(it => words.sound(it.letters))
  })
}

// Cutting words can bring two joins together, and then only the first is kept.
pub fn after_edit(all: [Join], changes: Revision) -> List<Join> {
  claim every later, join in result { not has_fork(result[..later], join.fork) }
  claim follow_edit(all, changes, result)

  var kept = List<Join>()
  for join in all {
    moved = changes.follow(join.fork) else continue
    if not kept.any(it => it.fork == moved) { kept.push(Join { ..join, fork: moved }) }
  }

  kept
}

// Each fork becomes a join, nothing else does, and a join only goes once he has recited through it.
pub spec fn follow_recital(
  before: [Join],
  text: Passage,
  report: Report,
  prompted: [Int],
  after: [Join],
) -> Bool {
  (every taken in report.forks { has_fork(after, taken) })
    and (every join in after { report.forks.has(join.fork) or has_fork(before, join.fork) })
    and every join in before {
      has_fork(after, join.fork) or got_through(join.fork, text, report, prompted)
    }
}

// Each join that an edit can follow is kept, and each that's kept has the streak that it had.
pub spec fn follow_edit(before: [Join], changes: Revision, after: [Join]) -> Bool {
  (every join in before {
    if changes.follow(join.fork) is some(moved) { has_fork(after, moved) }
  })
    and every join in after {
      any it in before {
        changes.follow(it.fork) == join.fork and it.streak == join.streak
      }
    }
}

pub spec fn has_fork(all: [Join], taken: Fork) -> Bool {
  any join in all { join.fork == taken }
}

// He took the right way by himself, both where it begins and where it parts from the other.
pub spec fn got_through(it: Fork, text: Passage, report: Report, prompted: [Int]) -> Bool {
  got_word(it.at, report, prompted) and got_word(parting_word(it, text), report, prompted)
}

pub spec fn got_word(at: Int, report: Report, prompted: [Int]) -> Bool {
  report.verdicts.get(at) is some(:right)
    and not prompted.has(at)
    and not report.extras.has(at)
    and every taken in report.forks { taken.at != at }
}
