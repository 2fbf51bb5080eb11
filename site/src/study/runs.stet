// A run aloud, and what it does to the record. run.stet has the run itself.
part of study

pub fn Study.start_run(edit self) {
  claim @aloud is not none and self == Study { ..old self, aloud: @aloud }
  claim old @aloud is none or @aloud == old @aloud

  if @aloud is none { @aloud = Run(@passage, @chosen) }
}

// Returns the run, if this step ends it.
pub fn Study.advance_run(edit self, step: Step) -> Run? {
  claim if result is some(ended) { self == Study { ..old self, aloud: ended }.after_run() }

  // Until then nothing fades, and no prompt is forgotten. A new one goes on the card at once.
  claim if result is none and old @aloud is some(before) {
    @aloud is some(going)
      and (every at in before.prompted { going.prompted.has(at) })
      and self == Study { ..old self, aloud: @aloud, memories: @memories }
      and every at, it in old @memories {
        is_new_prompt = going.prompted.has(at) and not before.prompted.has(at)
        if @memories[at] == it {
          it.is_shaky or not is_new_prompt
        } else {
          @memories[at] == Memory { ..it, is_shaky: true } and going.prompted.has(at)
        }
      }
  }

  var going = try @aloud.take()
  given = going.prompted.size
  is_over = going.advance(step)
  if going.prompted.get(given) is some(at) { @memories[at].is_shaky = true }
  @aloud = if is_over { going.ended() } else { going }
  if not is_over { return none }
  over = copy @aloud
  self = @after_run()
  over
}

// What's known once the run that's under way, if there is one, has been finished where it stands.
pub fn Study.after_run(take self) -> Study {
  claim result.aloud is none and result.passage == @passage and result.chosen == @chosen
  claim if @aloud is none { result == self }

  // A run leaves a typed recital and its prompts alone, and the hints of a round.
  claim result.draft == @draft and result.prompted == @prompted and result.whispers == @whispers
  claim every at, it in @turns { result.turns[at].help == it.help }

  // A run never makes a word known by heart.
  claim every at, it in @memories { it.is_by_heart() or not result.memories[at].is_by_heart() }

  claim if @aloud is some(ended) {
    every at, it in @memories { counts_aloud(ended, at, it, result.memories[at]) }
  }

  claim if @aloud is some(going) {
    joins.follow_recital(
      @joins,
      @passage,
      going.ended().report(@passage),
      going.prompted,
      result.joins,
    )
  }

  ended = @aloud?.ended() else return self
  report = ended.report(@passage)
  Study {
    ..self,
    memories: List.filled_by(@memories.size, at => @memories[at].after_aloud(report.outcome(at))),
    turns: restarted(@turns, report.span),
    joins: joins.after_recital(@joins, @passage, report),
    aloud: none,
    full_run_time: if ended.is_full(@passage) { ended.time() } else { @full_run_time },
  }
}

// What a run may do to the record of the word `at`.
pub spec fn counts_aloud(ended: Run, at: Int, before: Memory, after: Memory) -> Bool {
  was_said = any line in ended.lines {
    has_tap = any word in ended.tapped { line.span.has(word) }
    line.span.has(at) and (line.status == :said or (line.status == :shown and has_tap))
  }

  was_tapped = was_said and ended.tapped.has(at)

  // A word that needed a prompt, or was wrong, doesn't fade further, and is left for the card.
  if was_tapped or ended.prompted.has(at) {
    return after.depth() <= before.depth()
      and not after.is_ahead_of(before)
      and after.is_shaky
      and (not was_tapped or after.stage != :blank)
  }

  // A line that he skipped, or neither marked nor tapped, gets no credit, and no blame.
  if not was_said { return after == before }

  // Whatever he skipped, a word that he said comes off the card, and gets nearer to being blank.
  after.depth() >= before.depth()
    and not after.is_shaky
    and (after.stage == :blank or after.is_ahead_of(before))
}
