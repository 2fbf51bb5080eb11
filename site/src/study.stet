// A passage, and all that's known of how well the speaker has it. This is what's saved.
import json { Json }
import time { Milliseconds }
import ./fork { Fork }
import ./joins { Join }
import ./memory { Memory, Outcome }
import ./old_cut { OldCut }
import ./pairing
import ./passage { Passage, Span }
import ./prompter { Prompted }
import ./report { Report, Verdict }
import ./revision { Revision }
import ./run { Run, Step }
import ./turn { Turn }
import ./whisper { Whisper }
import ./words

// `draft` is the recital that he's typing. `prompted` has the words that the prompter meant during
// it, and `whispers` has where in it he was given them. Checking it turns those two into its
// report's `Prompted`. They and the turns are saved with the rest, so that a reload doesn't forget
// a hint. `aloud` is the run that's under way, and `full_run_time` is that of his latest full one.
pub type Study {
  pub title: Text,
  pub readonly passage: Passage,
  pub readonly memories: List<Memory>,
  pub readonly turns: List<Turn>,
  pub readonly chosen: Span,
  pub readonly draft: Text = "",
  pub readonly prompted: List<Int> = [],
  pub readonly whispers: List<Whisper> = [],
  pub readonly joins: List<Join> = [],
  pub readonly aloud: Run? = none,
  pub readonly full_run_time: Milliseconds? = none,
}
  claim @chosen.start < @chosen.end <= @passage.words.size
  claim @memories.size == @passage.words.size and @turns.size == @passage.words.size

pub Study is Json

pub fn Study.new(title: Str, take text: Passage) -> Study {
  memories = List.filled_by(text.size(), at => Memory(at))
  turns = List.filled(text.size(), Turn {})
  Study { title, chosen: text.whole(), passage: text, memories, turns }
}

// Whether the title is just the passage's first words, and so would give them away.
pub fn Study.is_named_by_opening(self) -> Bool {
  words.sounds(@title) == words.sounds(@passage.opening())
}

// The words that are still there keep their records, hints and joins. New ones start afresh.
// A run that's under way is finished first, and so counts toward those records.
pub fn Study.revised(self, title: Str, text: Passage) -> Study {
  spec settled = @after_run()
  spec before = @passage.sounds()
  spec after = text.sounds()
  spec moves = Revision(@passage, text).moves
  claim result.passage == text and result.aloud is none
  claim result.draft == @draft and result.whispers == @whispers
  claim result.full_run_time == if before == after { settled.full_run_time } else { none }

  // As many words as possible are paired with one that sounds the same, and each takes its record.
  claim pairing.are_pairs(before, after, moves) and pairing.is_complete(before, after, moves)
  claim every from, to in moves { has_same_record(settled, from, result, to) }

  // So wherever an edit puts a word that the passage had once, it doesn't lose a hint or a prompt.
  claim every from, sound in before {
    if after.has(sound) and (every at, other in before { at == from or other != sound }) {
      any to, other in after {
        other == sound and has_same_record(settled, from, result, to)
      }
    }
  }

  // An edit that leaves the words alone, as one to the directions does, costs him nothing.
  claim if before == after {
    (every at in 0..text.words.size { has_same_record(settled, at, result, at) })
      and every join in settled.joins {
        not join.fork.is_in(text) or joins.has_fork(result.joins, join.fork)
      }
  }

  claim every to in 0..text.words.size { pairing.is_paired(moves, to) or is_new(result, to) }
  claim joins.follow_edit(settled.joins, Revision(@passage, text), result.joins)

  (copy self).after_run().carried_over(title, text, Revision(@passage, text))
}

// A passage that was saved while "&" was punctuation, or directions were words, has to be cut into
// words again. This is none if there's no need, or if it would then have too many words or none.
// The lines may change, so a run that's under way is finished first.
pub fn Study.cut_afresh(self) -> Study? {
  spec settled = @after_run()
  claim if result is some(fresh) {
    words.restored(fresh.passage.words) == words.restored(@passage.words)
      and fresh.full_run_time == settled.full_run_time
      and every from, to in Revision.of_new_cut(@passage, fresh.passage).moves {
        has_same_record(settled, from, fresh, to)
      }
  }

  pasted = @passage.text(@passage.whole())
  if not pasted.has('&') and not pasted.has('[') { return none }
  text = Passage(pasted) catch _ { return none }
  if text == @passage { return none }
  changes = Revision.of_new_cut(@passage, text)
  var earlier = (copy self).after_run()
  earlier.joins = @old_cut(changes).move_joins(earlier.joins)
  Study { ..earlier.carried_over(@title, text, changes), full_run_time: earlier.full_run_time }
}

// A join doesn't say what he was reciting when he stopped. So the end of a part is only taken for
// the end if he's working on parts.
fn Study.old_cut(self, changes: Revision) -> OldCut {
  var ends = List<Int>()
  if @chosen != @passage.whole() { ends = @passage.parts().map(part => Int(part.end)) }
  if @aloud is some(going) { ends.push(going.ended().report(@passage).span.end) }
  is_said = List.filled_by(@passage.size(), at => changes.moves.has(at))
  OldCut { sounds: @passage.sounds(), is_said, ends }
}

fn Study.carried_over(self, title: Str, text: Passage, changes: Revision) -> Study {
  proved require pairing.are_pairs(@passage.sounds(), text.sounds(), changes.moves)
  claim result.passage == text and result.aloud is none
  claim result.draft == @draft and result.whispers == @whispers
  claim result.full_run_time
    == if @passage.sounds() == text.sounds() { @full_run_time } else { none }
  claim joins.follow_edit(@joins, changes, result.joins)
  claim every from, to in changes.moves { has_same_record(self, from, result, to) }
  claim every to in 0..text.words.size {
    pairing.is_paired(changes.moves, to) or is_new(result, to)
  }

  follows_opening =
    title == @title and @is_named_by_opening() and text.opening() != @passage.opening()
  var next = Study(if follows_opening { text.opening() } else { title }, text)
  for from, to in changes.moves {
    // No two words move to one place, so a record is never overwritten.
    invariant every done, place in changes.moves {
      _rest.has(done) or has_same_record(self, done, next, place)
    }

    invariant every at in next.prompted {
      any done, place in changes.moves { place == at and not _rest.has(done) }
    }

    next.memories[to] = @memories[from]
    next.turns[to] = @turns[from]
    if @prompted.has(from) { next.prompted.push(to) }
  }

  next.joins = joins.after_edit(@joins, changes)
  next.draft = @draft
  next.whispers = @whispers
  if @passage.sounds() == text.sounds() { next.full_run_time = @full_run_time }
  if @chosen != @passage.whole() and changes.follow_part(@chosen, text.parts()) is some(part) {
    next.choose(part)
  }

  next
}

// Picks the stretch to work on. A run through another one is finished first.
pub fn Study.choose(edit self, span: Span) {
  require span.start < span.end <= @passage.words.size
  claim if span == old @chosen or old @aloud is none {
    keeps_hints(old self, self)
  } else {
    self == Study { ..(old self).after_run(), chosen: span }
  }

  if span != @chosen and @aloud is not none { self = @after_run() }
  @chosen = span
}

pub fn Study.is_blank(self, at: Int) -> Bool {
  @memories[at].stage != :shown and not @turns[at].is_filled
}

// The words of a span that he has still to type in this round.
pub fn Study.blanks(self, span: Span) -> List<Int> {
  claim every at in result { span.has(at) and @is_blank(at) }
  claim every at in span.start..span.end {
    not @is_blank(at) or (result.has(at) and result[0] <= at)
  }

  var found = List<Int>()
  for at in span.start..span.end {
    if @is_blank(at) { found.push(at) }
  }

  found
}

pub fn Study.visible(self, at: Int) -> Text {
  claim if not @is_blank(at) { result == @passage.words[at].letters }

  @turns[at].visible(@memories[at].stage, @passage.words[at].letters)
}

pub fn Study.outcome(self, at: Int) -> Outcome { @turns[at].outcome(@memories[at].stage) }

// It's only 100 when every word is known by heart.
pub fn Study.percent_faded(self, span: Span) -> Int {
  100 * @memories[span.start..span.end].sum(it => it.depth()) / (memory.deepest * span.size())
}

pub fn Study.fill(edit self, at: Int) {
  claim keeps_hints(old self, self)

  @turns[at].is_filled = true
}

pub fn Study.stumble(edit self, at: Int) {
  claim @memories[at].is_shaky and keeps_hints(old self, self)

  @turns[at].has_erred = true
  @memories[at].is_shaky = true
}

pub fn Study.hint(edit self, at: Int) {
  claim @turns[at].help != :unaided and @memories[at].is_shaky and keeps_hints(old self, self)

  @turns[at].help = if @turns[at].help == :unaided { :one_letter } else { :whole_word }
  @memories[at].is_shaky = true
}

pub fn Study.finish_round(edit self, span: Span) {
  require span.end <= @memories.size
  claim @aloud == old @aloud

  // A word that needed a hint doesn't fade further on that attempt.
  claim every at, before in old @memories {
    if (old @turns)[at].help != :unaided {
      @memories[at].depth() <= before.depth() and not @memories[at].is_ahead_of(before)
    }
  }

  // Each word fades by its own record, and by nothing else.
  claim every at, before in old @memories {
    @memories[at] == if span.has(at) { before.after((old self).outcome(at)) } else { before }
  }

  // A word that tripped him up is left shaky, for the card. Another part's round keeps its hints.
  claim every at, before in old @turns {
    has_tripped = before.has_erred or before.help != :unaided
    if span.has(at) { @memories[at].is_shaky or not has_tripped } else { @turns[at] == before }
  }

  @memories = List.filled_by(@memories.size, at => {
    @memories[at].after(if span.has(at) { @outcome(at) } else { :untried })
  })

  @turns[span.start..span.end].fill(Turn {})
}

pub fn Study.set_draft(edit self, typed: Str) {
  claim self == Study { ..old self, draft: typed, whispers: @whispers }

  whisper.follow(edit @whispers, @draft, typed)
  @draft = typed
}

// `given` is what the prompter has shown him since he last typed, if anything.
pub fn Study.next_prompt(self, given: Span?) -> Span? {
  prompter.next_words(@passage, @chosen, @draft, given)
}

// The prompter has shown him `given`, of which only the last word is new.
pub fn Study.prompt(edit self, given: Span) {
  require given.size() > 0
  spec at = given.end - 1
  claim @prompted.has(at) and @memories[at].is_shaky and keeps_hints(old self, self)

  at = given.end - 1
  if not @prompted.has(at) { @prompted.push(at) }
  @memories[at].is_shaky = true
  sounds = @passage.words[given.start..given.end].map(word => words.sound(word.letters))
  whisper.add(edit @whispers, sounds, @draft)
}

pub fn Study.check_draft(self) -> Report {
  Report(@passage, @chosen, @draft, meant: @prompted, whispers: @whispers)
}

pub fn Study.finish_recital(edit self, report: Report) {
  require report.verdicts.size == @memories.size
  spec given = old @prompted + report.prompted.copied
  claim @aloud == old @aloud

  // A word that needed a hint doesn't fade further on that attempt. That goes for the one that the
  // prompter meant, and for the one that he typed.
  claim every at, before in old @memories {
    if (old @prompted).has(at) or report.prompted.copied.has(at) {
      @memories[at].depth() <= before.depth() and not @memories[at].is_ahead_of(before)
    }
  }

  // Only a word that he said fades, and neither saying a word nor skipping it sets it back.
  claim every at, before in old @memories {
    is_blameless = report.verdicts[at] is :right | :skipped and not given.has(at)
    (report.verdicts[at] == :right or @memories[at].depth() <= before.depth())
      and (not is_blameless or @memories[at].depth() >= before.depth())
  }

  claim every at, before in old @turns { @turns[at].help == before.help }

  // What tripped him up is kept for the card until he gets it right, and nothing else is added.
  claim every at, before in old @memories {
    has_tripped = report.verdicts[at] is :wrong(_) | :dropped or given.has(at)
    if has_tripped and report.span.has(at) {
      @memories[at].is_shaky
    } else {
      @memories[at].is_shaky
        == (before.is_shaky and not (report.span.has(at) and report.verdicts[at] == :right))
    }
  }

  claim joins.follow_recital(old @joins, @passage, report, given, @joins)

  // Another tab may have prompted him since the draft was checked.
  latest = Report { ..report, prompted: Prompted { ..report.prompted, meant: @prompted } }
  @memories = List.filled_by(@memories.size, at => {
    @memories[at].after(if latest.span.has(at) { latest.outcome(at) } else { :untried })
  })

  @turns = restarted(@turns, latest.span)
  @joins = joins.after_recital(@joins, @passage, latest)
  @draft = ""
  @prompted = []
  @whispers = []
}

// The blanks have changed, so a round that was under way there starts again, but with its hints.
fn restarted(turns: [Turn], span: Span) -> List<Turn> {
  List.filled_by(turns.size, at => {
    Turn { ..turns[at], is_filled: turns[at].is_filled and not span.has(at) }
  })
}

pub fn Study.start_run(edit self) {
  claim @aloud is not none and self == Study { ..old self, aloud: @aloud }
  claim old @aloud is none or @aloud == old @aloud

  if @aloud is none { @aloud = Run(@passage, @chosen) }
}

// Returns the run, if this step ends it.
pub fn Study.advance_run(edit self, step: Step) -> Run? {
  claim if result is some(ended) { self == Study { ..old self, aloud: ended }.after_run() }

  // Until then nothing fades, and no prompt is forgotten. A new one goes on the card at once.
  claim if result is none and old @aloud is some(before) {
    @aloud is some(going)
      and (every at in before.prompted { going.prompted.has(at) })
      and self == Study { ..old self, aloud: @aloud, memories: @memories }
      and every at, it in old @memories {
        is_new_prompt = going.prompted.has(at) and not before.prompted.has(at)
        if @memories[at] == it {
          it.is_shaky or not is_new_prompt
        } else {
          @memories[at] == Memory { ..it, is_shaky: true } and going.prompted.has(at)
        }
      }
  }

  var going = try @aloud.take()
  given = going.prompted.size
  is_over = going.advance(step)
  if going.prompted.get(given) is some(at) { @memories[at].is_shaky = true }
  @aloud = if is_over { going.ended() } else { going }
  if not is_over { return none }
  over = copy @aloud
  self = @after_run()
  over
}

// What's known once the run that's under way, if there is one, has been finished where it stands.
pub fn Study.after_run(take self) -> Study {
  claim result.aloud is none and result.passage == @passage and result.chosen == @chosen
  claim if @aloud is none { result == self }

  // A run leaves a typed recital and its prompts alone, and the hints of a round.
  claim result.draft == @draft and result.prompted == @prompted and result.whispers == @whispers
  claim every at, it in @turns { result.turns[at].help == it.help }

  // A run never makes a word known by heart.
  claim every at, it in @memories { it.is_by_heart() or not result.memories[at].is_by_heart() }

  claim if @aloud is some(ended) {
    every at, it in @memories { counts_aloud(ended, at, it, result.memories[at]) }
  }

  claim if @aloud is some(going) {
    joins.follow_recital(
      @joins,
      @passage,
      going.ended().report(@passage),
      going.prompted,
      result.joins,
    )
  }

  ended = @aloud?.ended() else return self
  report = ended.report(@passage)
  Study {
    ..self,
    memories: List.filled_by(@memories.size, at => @memories[at].after_aloud(report.outcome(at))),
    turns: restarted(@turns, report.span),
    joins: joins.after_recital(@joins, @passage, report),
    aloud: none,
    full_run_time: if ended.is_full(@passage) { ended.time() } else { @full_run_time },
  }
}

// What a run may do to the record of the word `at`.
pub spec fn counts_aloud(ended: Run, at: Int, before: Memory, after: Memory) -> Bool {
  was_said = any line in ended.lines {
    has_tap = any word in ended.tapped { line.span.has(word) }
    line.span.has(at) and (line.status == :said or (line.status == :shown and has_tap))
  }

  was_tapped = was_said and ended.tapped.has(at)

  // A word that needed a prompt, or was wrong, doesn't fade further, and is left for the card.
  if was_tapped or ended.prompted.has(at) {
    return after.depth() <= before.depth()
      and not after.is_ahead_of(before)
      and after.is_shaky
      and (not was_tapped or after.stage != :blank)
  }

  // A line that he skipped, or neither marked nor tapped, gets no credit, and no blame.
  if not was_said { return after == before }

  // Whatever he skipped, a word that he said comes off the card, and gets nearer to being blank.
  after.depth() >= before.depth()
    and not after.is_shaky
    and (after.stage == :blank or after.is_ahead_of(before))
}

pub fn Study.drill(edit self, at: Fork, is_right: Bool) {
  claim keeps_hints(old self, self)
  claim @joins.size == (old @joins).size
    and every i, join in old @joins { @joins[i].fork == join.fork }

  i = @joins.find_where(join => join.fork == at) else return
  @joins[i].streak = if is_right { min(@joins[i].streak + 1, joins.drills_needed) } else { 0 }
}

// In the middle of an attempt, nothing fades and no hint is forgotten.
pub spec fn keeps_hints(before: Study, after: Study) -> Bool {
  notes_trouble(before, after)
    and after.aloud == before.aloud
    and (every at in before.prompted { after.prompted.has(at) })
    and every at, it in before.turns { it.help == :unaided or after.turns[at].help != :unaided }
}

// A word is shaky as soon as it trips him up, since he may take the card and never end the attempt.
// Nothing else about its memory changes.
pub spec fn notes_trouble(before: Study, after: Study) -> Bool {
  after.memories.size == before.memories.size and every at, it in before.memories {
    is_new_trouble = has_trouble(after, at) and not has_trouble(before, at)
    (after.memories[at] == it and not is_new_trouble)
      or (after.memories[at] == Memory { ..it, is_shaky: true } and has_trouble(after, at))
  }
}

pub spec fn has_trouble(learning: Study, at: Int) -> Bool {
  learning.prompted.has(at)
    or (learning.turns.get(at) is some(it) and (it.has_erred or it.help != :unaided))
}

pub spec fn has_same_record(before: Study, from: Int, after: Study, to: Int) -> Bool {
  after.memories.get(to) == before.memories.get(from)
    and after.turns.get(to) == before.turns.get(from)
    and after.prompted.has(to) == before.prompted.has(from)
}

pub spec fn is_new(learning: Study, at: Size) -> Bool {
  require at < learning.memories.size

  learning.memories[at] == Memory(at)
    and learning.memories[at].stage == :shown
    and learning.turns[at] == Turn {}
    and not learning.prompted.has(at)
}
