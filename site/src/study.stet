// A passage, and all that's known of how well the speaker has it. This is what's saved.
import json { Json }
import ./fork { Fork }
import ./joins { Join }
import ./memory { Memory, Outcome }
import ./pairing
import ./passage { Passage, Span }
import ./report { Report, Verdict }
import ./revision { Revision }
import ./turn { Turn }
import ./words

// `prompted` has the words that he has been given during the recital that's in `draft`.
// They and the turns are saved with the rest, so that a reload doesn't forget a hint.
pub type Study {
  pub title: Text,
  pub readonly passage: Passage,
  pub readonly memories: List<Memory>,
  pub readonly turns: List<Turn>,
  pub readonly chosen: Span,
  pub draft: Text = "",
  pub readonly prompted: List<Int> = [],
  pub readonly joins: List<Join> = [],
}
  claim @chosen.start < @chosen.end <= @passage.words.size
  claim @memories.size == @passage.words.size and @turns.size == @passage.words.size

pub Study is Json

pub fn Study.new(title: Str, take text: Passage) -> Study {
  memories = List.filled_by(text.size(), at => Memory(at))
  turns = List.filled(text.size(), Turn {})
  Study { title, chosen: text.whole(), passage: text, memories, turns }
}

// Whether the title is just the passage's first words, and so would give them away.
pub fn Study.is_named_by_opening(self) -> Bool {
  words.sounds(@title) == words.sounds(@passage.opening())
}

// The words that are still there keep their records, hints and joins. New ones start afresh.
pub fn Study.revised(self, title: Str, text: Passage) -> Study {
  spec before = @passage.sounds()
  spec after = text.sounds()
  spec moves = Revision(@passage, text).moves
  claim result.passage == text and result.draft == @draft

  // As many words as possible are paired with one that sounds the same, and each takes its record.
  claim pairing.are_pairs(before, after, moves) and pairing.is_complete(before, after, moves)
  claim every from, to in moves { has_same_record(self, from, result, to) }

  // So wherever an edit puts a word that the passage had once, it doesn't lose a hint or a prompt.
  claim every from, sound in before {
    if after.has(sound) and (every at, other in before { at == from or other != sound }) {
      any to, other in after { other == sound and has_same_record(self, from, result, to) }
    }
  }

  claim every to in 0..text.words.size { pairing.is_paired(moves, to) or is_new(result, to) }
  claim joins.follow_edit(@joins, Revision(@passage, text), result.joins)

  @carried_over(title, text, Revision(@passage, text))
}

// A passage that was saved while "&" was punctuation has to be cut into words again. This is none
// if there's no need, or if it would then be too long.
pub fn Study.cut_afresh(self) -> Study? {
  claim if result is some(fresh) {
    words.restored(fresh.passage.words) == words.restored(@passage.words)
      and every from, to in Revision.of_new_cut(@passage, fresh.passage).moves {
        has_same_record(self, from, fresh, to)
      }
  }

  if not @passage.words.any(word => word.before.has('&') or word.after.has('&')) { return none }
  text = Passage(@passage.text(@passage.whole())) catch _ { return none }
  @carried_over(@title, text, Revision.of_new_cut(@passage, text))
}

fn Study.carried_over(self, title: Str, text: Passage, changes: Revision) -> Study {
  proved require pairing.are_pairs(@passage.sounds(), text.sounds(), changes.moves)
  claim result.passage == text and result.draft == @draft
  claim joins.follow_edit(@joins, changes, result.joins)
  claim every from, to in changes.moves { has_same_record(self, from, result, to) }
  claim every to in 0..text.words.size {
    pairing.is_paired(changes.moves, to) or is_new(result, to)
  }

  follows_opening =
    title == @title and @is_named_by_opening() and text.opening() != @passage.opening()
  var next = Study(if follows_opening { text.opening() } else { title }, text)
  for from, to in changes.moves {
    // No two words move to one place, so a record is never overwritten.
    invariant every done, place in changes.moves {
      _rest.has(done) or has_same_record(self, done, next, place)
    }

    invariant every at in next.prompted {
      any done, place in changes.moves { place == at and not _rest.has(done) }
    }

    next.memories[to] = @memories[from]
    next.turns[to] = @turns[from]
    if @prompted.has(from) { next.prompted.push(to) }
  }

  next.joins = joins.after_edit(@joins, changes)
  next.draft = @draft
  if @chosen != @passage.whole() and changes.follow_part(@chosen, text.parts()) is some(part) {
    next.choose(part)
  }

  next
}

// Picks the stretch to work on.
pub fn Study.choose(edit self, span: Span) {
  require span.start < span.end <= @passage.words.size
  claim keeps_hints(old self, self)

  @chosen = span
}

pub fn Study.is_blank(self, at: Int) -> Bool {
  @memories[at].stage != :shown and not @turns[at].is_filled
}

// The words of a span that he has still to type in this round.
pub fn Study.blanks(self, span: Span) -> List<Int> {
  claim every at in result { span.has(at) and @is_blank(at) }
  claim every at in span.start..span.end {
    not @is_blank(at) or (result.has(at) and result[0] <= at)
  }

  var found = List<Int>()
  for at in span.start..span.end {
    if @is_blank(at) { found.push(at) }
  }

  found
}

pub fn Study.visible(self, at: Int) -> Text {
  claim if not @is_blank(at) { result == @passage.words[at].letters }

  @turns[at].visible(@memories[at].stage, @passage.words[at].letters)
}

pub fn Study.outcome(self, at: Int) -> Outcome { @turns[at].outcome(@memories[at].stage) }

// It's only 100 when every word is known by heart.
pub fn Study.percent_faded(self, span: Span) -> Int {
  100 * @memories[span.start..span.end].sum(it => it.depth()) / (memory.deepest * span.size())
}

pub fn Study.fill(edit self, at: Int) {
  claim keeps_hints(old self, self)

  @turns[at].is_filled = true
}

pub fn Study.stumble(edit self, at: Int) {
  claim @memories[at].is_shaky and keeps_hints(old self, self)

  @turns[at].has_erred = true
  @memories[at].is_shaky = true
}

pub fn Study.hint(edit self, at: Int) {
  claim @turns[at].help != :unaided and @memories[at].is_shaky and keeps_hints(old self, self)

  @turns[at].help = if @turns[at].help == :unaided { :one_letter } else { :whole_word }
  @memories[at].is_shaky = true
}

pub fn Study.finish_round(edit self, span: Span) {
  require span.end <= @memories.size

  // A word that needed a hint doesn't fade further on that attempt.
  claim every at, before in old @memories {
    if (old @turns)[at].help != :unaided {
      @memories[at].depth() <= before.depth() and not @memories[at].is_ahead_of(before)
    }
  }

  // Each word fades by its own record, and by nothing else.
  claim every at, before in old @memories {
    @memories[at] == if span.has(at) { before.after((old self).outcome(at)) } else { before }
  }

  // A word that tripped him up is left shaky, for the card. Another part's round keeps its hints.
  claim every at, before in old @turns {
    has_tripped = before.has_erred or before.help != :unaided
    if span.has(at) { @memories[at].is_shaky or not has_tripped } else { @turns[at] == before }
  }

  @memories = List.filled_by(@memories.size, at => {
    @memories[at].after(if span.has(at) { @outcome(at) } else { :untried })
  })

  @turns[span.start..span.end].fill(Turn {})
}

pub fn Study.prompt(edit self, at: Int) {
  claim @prompted.has(at) and @memories[at].is_shaky and keeps_hints(old self, self)

  if not @prompted.has(at) { @prompted.push(at) }
  @memories[at].is_shaky = true
}

// A skipped word tells nothing about whether he knows it, since the fault was at the join.
table recital_outcome(verdict: Verdict, was_prompted: Bool) -> Outcome {
  :wrong(_) or :dropped | _     => :missed
  _                     | true  => :hinted
  :right                | false => :recalled
  :skipped              | false => :untried
}

pub fn Study.finish_recital(edit self, heard: Report) {
  require heard.verdicts.size == @memories.size

  // A word that needed a hint doesn't fade further on that attempt.
  claim every at, before in old @memories {
    if (old @prompted).has(at) {
      @memories[at].depth() <= before.depth() and not @memories[at].is_ahead_of(before)
    }
  }

  // Only a word that he said fades, and neither saying a word nor skipping it sets it back.
  claim every at, before in old @memories {
    is_blameless = heard.verdicts[at] is :right | :skipped and not (old @prompted).has(at)
    (heard.verdicts[at] == :right or @memories[at].depth() <= before.depth())
      and (not is_blameless or @memories[at].depth() >= before.depth())
  }

  claim every at, before in old @turns { @turns[at].help == before.help }

  // What tripped him up is kept for the card until he gets it right, and nothing else is added.
  claim every at, before in old @memories {
    has_tripped = heard.verdicts[at] is :wrong(_) | :dropped or (old @prompted).has(at)
    if has_tripped and heard.span.has(at) {
      @memories[at].is_shaky
    } else {
      @memories[at].is_shaky
        == (before.is_shaky and not (heard.span.has(at) and heard.verdicts[at] == :right))
    }
  }

  claim joins.follow_recital(old @joins, @passage, heard, old @prompted, @joins)

  @memories = List.filled_by(@memories.size, at => {
    outcome = recital_outcome(heard.verdicts[at], @prompted.has(at))
    @memories[at].after(if heard.span.has(at) { outcome } else { :untried })
  })

  // The blanks have changed, so a round that was under way there starts again, but with its hints.
  @turns = List.filled_by(@turns.size, at => {
    Turn { ..@turns[at], is_filled: @turns[at].is_filled and not heard.span.has(at) }
  })

  @joins = joins.after_recital(@joins, @passage, heard, @prompted)
  @draft = ""
  @prompted = []
}

pub fn Study.drill(edit self, at: Fork, is_right: Bool) {
  claim keeps_hints(old self, self)
  claim @joins.size == (old @joins).size
    and every i, join in old @joins { @joins[i].fork == join.fork }

  i = @joins.find_where(join => join.fork == at) else return
  @joins[i].streak = if is_right { min(@joins[i].streak + 1, joins.drills_needed) } else { 0 }
}

// In the middle of an attempt, nothing fades and no hint is forgotten.
pub spec fn keeps_hints(before: Study, after: Study) -> Bool {
  notes_trouble(before, after)
    and (every at in before.prompted { after.prompted.has(at) })
    and every at, it in before.turns { it.help == :unaided or after.turns[at].help != :unaided }
}

// A word is shaky as soon as it trips him up, since he may take the card and never end the attempt.
// Nothing else about its memory changes.
pub spec fn notes_trouble(before: Study, after: Study) -> Bool {
  after.memories.size == before.memories.size and every at, it in before.memories {
    is_new_trouble = has_trouble(after, at) and not has_trouble(before, at)
    (after.memories[at] == it and not is_new_trouble)
      or (after.memories[at] == Memory { ..it, is_shaky: true } and has_trouble(after, at))
  }
}

pub spec fn has_trouble(learning: Study, at: Int) -> Bool {
  learning.prompted.has(at)
    or (learning.turns.get(at) is some(it) and (it.has_erred or it.help != :unaided))
}

pub spec fn has_same_record(before: Study, from: Int, after: Study, to: Int) -> Bool {
  after.memories.get(to) == before.memories.get(from)
    and after.turns.get(to) == before.turns.get(from)
    and after.prompted.has(to) == before.prompted.has(from)
}

pub spec fn is_new(learning: Study, at: Size) -> Bool {
  require at < learning.memories.size

  learning.memories[at] == Memory(at)
    and learning.memories[at].stage == :shown
    and learning.turns[at] == Turn {}
    and not learning.prompted.has(at)
}
