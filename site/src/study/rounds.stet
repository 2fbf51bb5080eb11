// A round of practice, in which he types the missing words.
part of study

pub fn Study.is_blank(self, at: Int) -> Bool {
  @memories[at].stage != :shown and not @turns[at].is_filled
}

// The words of a span that he has still to type in this round.
pub fn Study.blanks(self, span: Span) -> List<Int> {
  claim every at in result { span.has(at) and @is_blank(at) }
  claim every at in span.start..span.end {
    not @is_blank(at) or (result.has(at) and result[0] <= at)
  }

  var found = List<Int>()
  for at in span.start..span.end {
    if @is_blank(at) { found.push(at) }
  }

  found
}

pub fn Study.visible(self, at: Int) -> Text {
  claim if not @is_blank(at) { result == @passage.words[at].letters }

  @turns[at].visible(@memories[at].stage, @passage.words[at].letters)
}

pub fn Study.outcome(self, at: Int) -> Outcome { @turns[at].outcome(@memories[at].stage) }

pub fn Study.fill(edit self, at: Int) {
  claim keeps_hints(old self, self)

  @turns[at].is_filled = true
}

pub fn Study.stumble(edit self, at: Int) {
  claim @memories[at].is_shaky and keeps_hints(old self, self)

  @turns[at].has_erred = true
  @memories[at].is_shaky = true
}

pub fn Study.hint(edit self, at: Int) {
  claim @turns[at].help != :unaided and @memories[at].is_shaky and keeps_hints(old self, self)

  @turns[at].help = if @turns[at].help == :unaided { :one_letter } else { :whole_word }
  @memories[at].is_shaky = true
}

pub fn Study.finish_round(edit self, span: Span) {
  require span.end <= @memories.size
  claim @aloud == old @aloud

  // A word that needed a hint doesn't fade further on that attempt.
  claim every at, before in old @memories {
    if (old @turns)[at].help != :unaided {
      @memories[at].depth() <= before.depth() and not @memories[at].is_ahead_of(before)
    }
  }

  // Each word fades by its own record, and by nothing else.
  claim every at, before in old @memories {
    @memories[at] == if span.has(at) { before.after((old self).outcome(at)) } else { before }
  }

  // A word that tripped him up is left shaky, for the card. Another part's round keeps its hints.
  claim every at, before in old @turns {
    has_tripped = before.has_erred or before.help != :unaided
    if span.has(at) { @memories[at].is_shaky or not has_tripped } else { @turns[at] == before }
  }

  @memories = List.filled_by(@memories.size, at => {
    @memories[at].after(if span.has(at) { @outcome(at) } else { :untried })
  })

  @turns[span.start..span.end].fill(Turn {})
}

// The blanks have changed, so a round that was under way there starts again, but with its hints.
fn restarted(turns: [Turn], span: Span) -> List<Turn> {
  List.filled_by(turns.size, at => {
    Turn { ..turns[at], is_filled: turns[at].is_filled and not span.has(at) }
  })
}
