// Carries the record over to an edited text. revision.stet says where each word has gone.
part of study

// The words that are still there keep their records, hints and joins. New ones start afresh.
// A run that's under way is finished first, and so counts toward those records.
pub fn Study.revised(self, title: Str, text: Passage) -> Study {
  spec settled = @after_run()
  spec before = @passage.sounds()
  spec after = text.sounds()
  spec moves = Revision(@passage, text).moves
  claim result.passage == text and result.aloud is none
  claim result.draft == @draft and result.whispers == @whispers
  claim result.full_run_time == if before == after { settled.full_run_time } else { none }

  // As many words as possible are paired with one that sounds the same, and each takes its record.
  claim pairing.are_pairs(before, after, moves) and pairing.is_complete(before, after, moves)
  claim every from, to in moves { has_same_record(settled, from, result, to) }

  // So wherever an edit puts a word that the passage had once, it doesn't lose a hint or a prompt.
  claim every from, sound in before {
    if after.has(sound) and (every at, other in before { at == from or other != sound }) {
      any to, other in after {
        other == sound and has_same_record(settled, from, result, to)
      }
    }
  }

  // An edit that leaves the words alone, as one to the directions does, costs him nothing.
  claim if before == after {
    (every at in 0..text.words.size { has_same_record(settled, at, result, at) })
      and every join in settled.joins {
        not join.fork.is_in(text) or joins.has_fork(result.joins, join.fork)
      }
  }

  claim every to in 0..text.words.size { pairing.is_paired(moves, to) or is_new(result, to) }
  claim joins.follow_edit(settled.joins, Revision(@passage, text), result.joins)

  (copy self).after_run().carried_over(title, text, Revision(@passage, text))
}

fn Study.carried_over(self, title: Str, text: Passage, changes: Revision) -> Study {
  proved require pairing.are_pairs(@passage.sounds(), text.sounds(), changes.moves)
  claim result.passage == text and result.aloud is none
  claim result.draft == @draft and result.whispers == @whispers
  claim result.full_run_time
    == if @passage.sounds() == text.sounds() { @full_run_time } else { none }
  claim joins.follow_edit(@joins, changes, result.joins)
  claim every from, to in changes.moves { has_same_record(self, from, result, to) }
  claim every to in 0..text.words.size {
    pairing.is_paired(changes.moves, to) or is_new(result, to)
  }

  follows_opening =
    title == @title and @is_named_by_opening() and text.opening() != @passage.opening()
  var next = Study(if follows_opening { text.opening() } else { title }, text)
  for from, to in changes.moves {
    // No two words move to one place, so a record is never overwritten.
    invariant every done, place in changes.moves {
      _rest.has(done) or has_same_record(self, done, next, place)
    }

    invariant every at in next.prompted {
      any done, place in changes.moves { place == at and not _rest.has(done) }
    }

    next.memories[to] = @memories[from]
    next.turns[to] = @turns[from]
    if @prompted.has(from) { next.prompted.push(to) }
  }

  next.joins = joins.after_edit(@joins, changes)
  next.draft = @draft
  next.whispers = @whispers
  if @passage.sounds() == text.sounds() { next.full_run_time = @full_run_time }
  if @chosen != @passage.whole() and changes.follow_part(@chosen, text.parts()) is some(part) {
    next.choose(part)
  }

  next
}

pub spec fn has_same_record(before: Study, from: Int, after: Study, to: Int) -> Bool {
  after.memories.get(to) == before.memories.get(from)
    and after.turns.get(to) == before.turns.get(from)
    and after.prompted.has(to) == before.prompted.has(from)
}

pub spec fn is_new(learning: Study, at: Size) -> Bool {
  require at < learning.memories.size

  learning.memories[at] == Memory(at)
    and learning.memories[at].stage == :shown
    and learning.turns[at] == Turn {}
    and not learning.prompted.has(at)
}
