// A typed recital, from its draft and its prompts to what it does to the record.
part of study

pub fn Study.set_draft(edit self, typed: Str) {
  claim self == Study { ..old self, draft: typed, whispers: @whispers }

  whisper.follow(edit @whispers, @draft, typed)
  @draft = typed
}

// `given` is what the prompter has shown him since he last typed, if anything.
pub fn Study.next_prompt(self, given: Span?) -> Span? {
  prompter.next_words(@passage, @chosen, @draft, given)
}

// The prompter has shown him `given`, of which only the last word is new.
pub fn Study.prompt(edit self, given: Span) {
  require given.size() > 0
  spec at = given.end - 1
  claim @prompted.has(at) and @memories[at].is_shaky and keeps_hints(old self, self)

  at = given.end - 1
  if not @prompted.has(at) { @prompted.push(at) }
  @memories[at].is_shaky = true
  sounds = @passage.words[given.start..given.end].map(word => words.sound(word.letters))
  whisper.add(edit @whispers, sounds, @draft)
}

pub fn Study.check_draft(self) -> Report {
  Report(@passage, @chosen, @draft, meant: @prompted, whispers: @whispers)
}

pub fn Study.finish_recital(edit self, report: Report) {
  require report.verdicts.size == @memories.size
  spec given = old @prompted + report.prompted.copied
  claim @aloud == old @aloud

  // A word that needed a hint doesn't fade further on that attempt. That goes for the one that the
  // prompter meant, and for the one that he typed.
  claim every at, before in old @memories {
    if (old @prompted).has(at) or report.prompted.copied.has(at) {
      @memories[at].depth() <= before.depth() and not @memories[at].is_ahead_of(before)
    }
  }

  // Only a word that he said fades, and neither saying a word nor skipping it sets it back.
  claim every at, before in old @memories {
    is_blameless = report.verdicts[at] is :right | :skipped and not given.has(at)
    (report.verdicts[at] == :right or @memories[at].depth() <= before.depth())
      and (not is_blameless or @memories[at].depth() >= before.depth())
  }

  claim every at, before in old @turns { @turns[at].help == before.help }

  // What tripped him up is kept for the card until he gets it right, and nothing else is added.
  claim every at, before in old @memories {
    has_tripped = report.verdicts[at] is :wrong(_) | :dropped or given.has(at)
    if has_tripped and report.span.has(at) {
      @memories[at].is_shaky
    } else {
      @memories[at].is_shaky
        == (before.is_shaky and not (report.span.has(at) and report.verdicts[at] == :right))
    }
  }

  claim joins.follow_recital(old @joins, @passage, report, given, @joins)

  // Another tab may have prompted him since the draft was checked.
  latest = Report { ..report, prompted: Prompted { ..report.prompted, meant: @prompted } }
  @memories = List.filled_by(@memories.size, at => {
    @memories[at].after(if latest.span.has(at) { latest.outcome(at) } else { :untried })
  })

  @turns = restarted(@turns, latest.span)
  @joins = joins.after_recital(@joins, @passage, latest)
  @draft = ""
  @prompted = []
  @whispers = []
}
