// Picks the prompts for the card that he takes with him.
import ./directions
import ./fork { Fork, parting_word }
import ./passage { Passage, Span }
import ./study { Study }
import ./words

// This many fit on an index card in type that can be read at a glance.
const most_words = 80

const words_in_cue = 3
const longest_phrase = 8
const longest_direction = 6

// A `needed` word is one that he has had trouble with, and a `cue` leads up to it.
pub type Ink = absent | cue | needed

// `inks` has an entry for each word of the passage. `left_off` counts the needs that didn't fit.
// `pieces` is all that's written in the prompts, whether they're shown, printed or copied.
pub data Card { inks: List<Ink>, left_off: Int, pieces: List<Piece> = [] }

// The word `at` with its punctuation, or a direction beside it.
pub data Piece { at: Int, text: Text, is_direction: Bool }

type Need { cue_start: Size, words: Span } where cue_start <= words.start
  claim @words.end - @cue_start <= 2 * longest_phrase
    and (@cue_start < @words.start or @words.start == 0)

// The claims' numbers are README.md's, and not the constants above, so that they can't change
// together.
pub fn Card.new(learning: Study) -> Card {
  spec text = learning.passage
  claim result.inks.size == text.words.size and word_count(result.inks) <= 80

  // That limit holds with the directions' words too, and nothing is written for a word that's
  // absent.
  claim word_count(result.inks) + result.pieces.sum(direction_words) <= 80
  claim every piece in result.pieces { is_present(result.inks, piece.at) }

  // It has every join and shaky word, unless the passage's own words nearly fill it, and it says
  // that some were left off. So no direction is to blame for that.
  claim result.left_off >= 0
  claim if result.left_off > 0 {
    word_count(result.inks) > 64
  } else {
    (every join in learning.joins { shows(result.inks, parting_word(join.fork, text)) })
      and every at, it in learning.memories { not it.is_shaky or shows(result.inks, at) }
  }

  // No number of shaky words can crowd out his first five joins.
  claim every i, join in learning.joins {
    i >= 5 or shows(result.inks, parting_word(join.fork, text))
  }

  // Nothing is on it but the words around a trouble spot, and those that he needs have a cue.
  claim every at, ink in result.inks { ink == :absent or is_near_trouble(learning, at) }
  claim are_cued(result.inks)

  made = fit(learning.passage.size(), find_needs(learning))
  room = most_words - made.inks.count(ink => ink != :absent)
  Card { ..made, pieces: write_out(made.inks, learning.passage, room) }
}

pub spec fn direction_words(piece: Piece) -> Int {
  if piece.is_direction { words.sounds(piece.text).size } else { 0 }
}

pub spec fn is_present(inks: [Ink], at: Int) -> Bool {
  inks.get(at) is some(ink) and ink != :absent
}

pub spec fn word_count(inks: [Ink]) -> Int { inks.count(ink => ink != :absent) }

pub spec fn shows(inks: [Ink], word: Int) -> Bool {
  every at, ink in inks { at != word or ink == :needed }
}

pub spec fn are_cued(inks: [Ink]) -> Bool {
  every at in 1..inks.size { inks[at] != :needed or inks[at - 1] != :absent }
}

pub spec fn is_near_trouble(learning: Study, at: Int) -> Bool {
  (any word, it in learning.memories { it.is_shaky and -3 <= at - word <= 2 })
    or any join in learning.joins { -15 <= at - parting_word(join.fork, learning.passage) <= 3 }
}

// Losing his place is worse than losing a word, so the joins come first.
fn find_needs(learning: Study) -> List<Need> {
  claim result.size >= learning.joins.size
  claim every i, join in learning.joins {
    covers(result[i], parting_word(join.fork, learning.passage), learning.passage)
  }

  claim every at, it in learning.memories {
    not it.is_shaky or any need in result { need.words.has(at) }
  }

  claim every need in result {
    every at in need.cue_start..min(need.words.end, learning.memories.size) {
      is_near_trouble(learning, at)
    }
  }

  text = learning.passage
  shaky = text.whole().positions().filter(at => learning.memories[at].is_shaky)
  worst_first = shaky.sorted_by(at => -learning.memories[at].slips)
  learning.joins.map(join => need_at_fork(join.fork, text))
    + worst_first.map(at => need_at_word(at, text))
}

// A line's first word is often just "And" or "The", so it takes a few more to get him going.
fn need_at_word(at: Int, text: Passage) -> Need {
  claim covers(result, at, text) and at - 3 <= result.cue_start and result.words.end <= at + 3

  line = text.line_around(at)
  end = if at == line.start { min(at + words_in_cue, line.end) } else { at + 1 }
  Need { cue_start: max(at - words_in_cue, 0), words: Span { start: at, end } }
}

// The cue reaches back past a shared phrase, so that he can tell which of the two it's for.
fn need_at_fork(at: Fork, text: Passage) -> Need {
  spec word = parting_word(at, text)
  claim covers(result, word, text)
    and word - 15 <= result.cue_start
    and min(result.words.end, text.words.size) <= word + 4

  way = at.right_way(text)
  words = Span {
    start: max(way.answer.start, way.answer.end - longest_phrase),
    end: way.answer.end,
  }

  distinct = max(way.lead.start, way.shares.start - words_in_cue)
  Need { cue_start: max(distinct, words.start - longest_phrase), words }
}

fn fit(size: Size, needs: [Need]) -> Card {
  claim result.inks.size == size and result.inks.count(ink => ink != :absent) <= most_words

  // Nothing is on the card but what he needs, and its cues.
  claim every at, ink in result.inks {
    ink == :absent or any need in needs { need.cue_start <= at < need.words.end }
  }

  // Nothing that he needs is left off without being counted.
  claim result.left_off > 0 or every need in needs { is_met(need, result.inks) }
  claim result.left_off >= 0 and are_cued(result.inks)
  claim result.left_off == 0 or word_count(result.inks) > most_words - 2 * longest_phrase
  claim every i, need in needs { i >= 5 or is_met(need, result.inks) }

  var inks = List.filled(size, Ink.absent), left_off = 0
  for i, need in needs {
    invariant word_count(inks) <= i * 2 * longest_phrase

    fuller = with_need(inks, need)
    if fuller.count(ink => ink != :absent) <= most_words { inks = fuller } else { left_off += 1 }
  }

  Card { inks, left_off }
}

spec fn covers(need: Need, word: Int, text: Passage) -> Bool {
  word >= text.words.size or need.words.start <= word < need.words.end
}

spec fn is_met(need: Need, inks: [Ink]) -> Bool {
  every at, ink in inks { ink == :needed or not need.words.has(at) }
}

fn with_need(inks: [Ink], need: Need) -> List<Ink> {
  claim result.size == inks.size and every at, ink in inks { result[at] == ink_with(need, at, ink) }
  claim word_count(result) <= word_count(inks) + need.words.end - need.cue_start

  var fuller: List<Ink> = inks
  for at in need.cue_start..need.words.end { fuller[at] = ink_with(need, at, inks[at]) }
  fuller
}

fn ink_with(need: Need, at: Int, ink: Ink) -> Ink {
  if need.words.has(at) { return :needed }
  if ink == :absent and need.cue_start <= at < need.words.start { :cue } else { ink }
}

// Each unbroken run of words on the card is one prompt.
pub fn Card.prompts(self) -> List<Span> {
  claim every at, ink in @inks {
    (ink != :absent) == any span in result { span.has(at) }
  }

  claim every i in 1..result.size { result[i - 1].end < result[i].start }

  var prompts = List<Span>(), start = 0
  for at in 0..@inks.size + 1 {
    invariant 0 <= start <= at and (at <= @inks.size or start == at)
    invariant every span in prompts { span.end < start }
    invariant every i, ink in @inks {
      if i < start {
        (ink != :absent) == any span in prompts { span.has(i) }
      } else {
        i >= at or ink != :absent
      }
    }

    if at < @inks.size and @inks[at] != :absent { continue }
    if start < at { prompts.push(Span { start, end: at }) }
    start = at + 1
  }

  prompts
}

pub fn Card.pieces_in(self, prompt: Span) -> List<Piece> { @pieces.filter(it => prompt.has(it.at)) }

pub fn Card.is_stressed(self, piece: Piece) -> Bool {
  @inks[piece.at] == :needed and not piece.is_direction
}

// The directions have `room` words between them, which goes to the earliest.
fn write_out(inks: [Ink], text: Passage, room: Size) -> List<Piece> {
  claim result.sum(direction_words) <= room
  claim every piece in result { is_present(inks, piece.at) }

  var pieces = List<Piece>(), left: Int = room
  for at, ink in inks {
    invariant 0 <= left and pieces.sum(direction_words) + left == room

    if ink == :absent { continue }

    // What's around a direction that's left off stays in one piece.
    var plain = ""
    for it in directions.cut(written(inks, at, text)) {
      invariant 0 <= left and pieces.sum(direction_words) + left == room

      if not it.is_direction {
        plain = rejoined(plain, it.text)
      } else if abridged(it.text, left) is some(short) {
        if not plain.is_empty() { pieces.push(Piece { at, text: plain, is_direction: false }) }
        plain = ""
        left -= words.sounds(short).size
        pieces.push(Piece { at, text: short, is_direction: true })
      }
    }

    if not plain.is_empty() { pieces.push(Piece { at, text: plain, is_direction: false }) }
  }

  pieces
}

// The spaces before a direction go with it, but it still keeps two words apart.
fn rejoined(first: Str, second: Str) -> Text {
  if first.is_empty() { return second }
  first.trim_end() + if second.is_empty() { " " } else { second }
}

// A prompt only has the directions between its words.
fn written(inks: [Ink], at: Int, text: Passage) -> Text {
  word = text.words[at]
  is_first = at == 0 or inks[at - 1] == :absent
  is_last = at + 1 == inks.size or inks[at + 1] == :absent
  before = if is_first { directions.without(word.before) } else { copy word.before }
  after = if is_last { directions.without(word.after) } else { copy word.after }
  before + word.letters + after
}

// As much of a direction as fits, if any of its words do.
fn abridged(direction: Str, room: Int) -> Text? {
  claim if result is some(short) { words.sounds(short).size <= room }

  parts = direction.words().list()
  for count in reverse 1..=min(parts.size, longest_direction) {
    is_whole = count == parts.size
    short: Text = if is_whole { direction } else { "{parts[..count].join(" ")} …]" }
    size = words.sounds(short).size
    if size <= room and (size > 0 or count == min(parts.size, longest_direction)) { return short }
  }

  none
}
