// Picks the prompts for the card that he takes with him.
import ./fork { Fork }
import ./passage { Passage, Span }
import ./study { Study }

// This many fit on an index card in type that can be read at a glance.
const most_words = 80

const words_in_cue = 3
const longest_phrase = 8

// A `needed` word is one that he has had trouble with, and a `cue` leads up to it.
pub type Ink = absent | cue | needed

// `inks` has an entry for each word of the passage. `left_off` counts the needs that didn't fit.
pub data Card { inks: List<Ink>, left_off: Int }

data Need { cue_start: Size, words: Span } where cue_start <= words.start

pub fn Card.new(learning: Study) -> Card { fit(learning.passage.size(), find_needs(learning)) }

// Losing his place is worse than losing a word, so the joins come first.
fn find_needs(learning: Study) -> List<Need> {
  text = learning.passage
  shaky = text.whole().positions().filter(at => learning.memories[at].is_shaky)
  worst_first = shaky.sorted_by(at => -learning.memories[at].slips)
  learning.joins.map(join => need_at_fork(join.fork, text))
    + worst_first.map(at => need_at_word(at, text))
}

// A line's first word is often just "And" or "The", so it takes a few more to get him going.
fn need_at_word(at: Int, text: Passage) -> Need {
  line = text.line_around(at)
  end = if at == line.start { min(at + words_in_cue, line.end) } else { at + 1 }
  Need { cue_start: max(at - words_in_cue, 0), words: Span { start: at, end } }
}

// The cue reaches back past a shared phrase, so that he can tell which of the two it's for.
fn need_at_fork(at: Fork, text: Passage) -> Need {
  way = at.right_way(text)
  words = Span {
    start: max(way.answer.start, way.answer.end - longest_phrase),
    end: way.answer.end,
  }

  distinct = max(way.lead.start, way.shares.start - words_in_cue)
  Need { cue_start: max(distinct, words.start - longest_phrase), words }
}

fn fit(size: Size, needs: [Need]) -> Card {
  claim result.inks.size == size and result.inks.count(ink => ink != :absent) <= most_words

  // Nothing is on the card but what he needs, and its cues.
  claim every at, ink in result.inks {
    ink == :absent or any need in needs { need.cue_start <= at < need.words.end }
  }

  // Nothing that he needs is left off without being counted.
  claim result.left_off > 0 or every need in needs { is_met(need, result.inks) }

  var inks = List.filled(size, Ink.absent), left_off = 0
  for need in needs {
    fuller = List.filled_by(size, at => ink_with(need, at, inks[at]))
    if fuller.count(ink => ink != :absent) <= most_words { inks = fuller } else { left_off += 1 }
  }

  Card { inks, left_off }
}

spec fn is_met(need: Need, inks: [Ink]) -> Bool {
  every at, ink in inks { ink == :needed or not need.words.has(at) }
}

fn ink_with(need: Need, at: Int, ink: Ink) -> Ink {
  if need.words.has(at) { return :needed }
  if ink == :absent and need.cue_start <= at < need.words.start { :cue } else { ink }
}

// Each unbroken run of words on the card is one prompt.
pub fn Card.prompts(self) -> List<Span> {
  var prompts = List<Span>(), start = 0
  for at in 0..=@inks.size {
    if at < @inks.size and @inks[at] != :absent { continue }
    if start < at { prompts.push(Span { start, end: at }) }
    start = at + 1
  }

  prompts
}
