// A passage is its words, and the lines and parts that they fall into.
import json { Json }
import ./directions
import ./words { Word }

// That's some twenty minutes of speech. Aligning a recital takes time by the square of the length.
pub const max_words = 2500

// A pasted line that's longer than this is prose, and each of its sentences counts as a line.
const longest_verse = 14

// A part ends at a paragraph break once it has the fewest words, and at any line once it has
// plenty.
const fewest_in_part = 16
const plenty_in_part = 60

const words_in_opening = 5

const titles: List<Text> = ["Mr", "Mrs", "Ms", "Dr", "St", "Prof", "Rev", "Jr", "Sr", "vs"]

// The words from `start` up to, but not including, `end`.
pub data Span { start: Size, end: Size } where start <= end

pub fn Span.size(self) -> Int { @end - @start }
pub fn Span.has(self, at: Int) -> Bool { @start <= at < @end }
pub fn Span.positions(self) -> List<Int> { List.filled_by(@size(), i => @start + i) }

pub type Refusal = no_words | too_long(count: Int)

pub type Passage { pub readonly words: List<Word>, line_starts: List<Int> }
  claim 1 <= @words.size <= max_words

pub Passage is Json

pub fn Passage.new(text: Str) -> Passage fails Refusal {
  // With every blank restored, the passage is exactly what was pasted.
  claim if succeeds { words.restored(result.words) == text.bytes }

  // Every line that was pasted is a line, or for prose, several.
  claim if succeeds {
    result.is_edge(0)
      and every at, word in result.words { not word.after.has('\n') or result.is_edge(at + 1) }
  }

  found = words.split(text)
  if found.is_empty() { fail Refusal.no_words }
  if found.size > max_words { fail Refusal.too_long(found.size) }
  Passage { line_starts: find_line_starts(found), words: found }
}

fn find_line_starts(all: [Word]) -> List<Int> {
  claim every at in 0..all.size {
    result.has(at) or (at > 0 and not all[at - 1].after.has('\n'))
  }

  var starts = List<Int>(), start = 0
  for last, word in all {
    invariant every at in 0..min(last + 1, all.size) {
      at == start or starts.has(at) or (at > 0 and not all[at - 1].after.has('\n'))
    }

    if not word.after.has('\n') and last + 1 < all.size { continue }
    starts.push(start)
    if last - start >= longest_verse {
      for at in start..last {
        if ends_sentence(all[at]) { starts.push(at + 1) }
      }
    }

    start = last + 1
  }

  starts
}

fn ends_sentence(word: Word) -> Bool {
  is_abbreviation = titles.has(word.letters) or (word.letters.size == 1 and word.letters != "I")
  marks = directions.without(word.after).char_list()
  marks.has(' ') and marks.any(c => c is '!' | '?' | ';' or (c == '.' and not is_abbreviation))
}

// A line with no words comes next, and isn't just a direction.
fn ends_paragraph(word: Word) -> Bool {
  lines = word.after.split('\n').list()
  lines.size > 2 and not lines[1..lines.size - 1].all(directions.is_all_directions)
}

pub fn Passage.size(self) -> Int { @words.size }
pub fn Passage.whole(self) -> Span { Span { start: 0, end: @words.size } }
pub fn Passage.sounds(self) -> List<Text> { @words.map(word => words.sound(word.letters)) }

pub fn Passage.has_directions(self) -> Bool {
  @words.any(word => directions.are_in(word.before) or directions.are_in(word.after))
}

// Whether a line begins or ends just before the word `place`.
pub spec fn Passage.is_edge(self, place: Int) -> Bool {
  place == @words.size or any start in @line_starts { start == place }
}

pub fn Passage.edges(self) -> List<Bool> {
  claim result.size == @words.size + 1 and every place, it in result { it == @is_edge(place) }

  var edges = List.filled(@words.size, false)
  for start in @line_starts { edges[start] = true }
  edges.push(true)
  edges
}

// Lines are numbered from 1.
pub fn Passage.line_number(self, at: Int) -> Int {
  @line_starts.partition_point(start => start <= at)
}

pub fn Passage.line_around(self, at: Int) -> Span {
  number = @line_number(at)
  Span { start: @line_starts[number - 1], end: @line_starts.get(number) else @words.size }
}

pub fn Passage.lines(self) -> List<Span> { @line_starts.map(start => @line_around(start)) }

// The lines, with even a short one cut where a sentence ends.
pub fn Passage.sentences(self) -> List<Span> {
  var found = List<Span>(), start = 0
  edges = @edges()
  for at, word in @words {
    if not edges[at + 1] and not ends_sentence(word) { continue }
    found.push(Span { start, end: at + 1 })
    start = at + 1
  }

  found
}

// Stretches of whole lines that are short enough to learn one at a time.
pub fn Passage.parts(self) -> List<Span> {
  var parts = List<Span>(), start = 0
  for line in @lines() {
    part = Span { start, end: line.end }
    enough = if ends_paragraph(@words[line.end - 1]) { fewest_in_part } else { plenty_in_part }
    if part.size() >= enough or line.end == @words.size {
      parts.push(part)
      start = line.end
    }
  }

  parts
}

// The text of a span, just as it was pasted.
pub fn Passage.text(self, span: Span) -> Text {
  claim result.bytes == words.restored(@words[span.start..span.end])

  var text = ""
  for word in @words[span.start..span.end] { text.add(word.written()) }
  text
}

// What's said of a span, on one line.
pub fn Passage.quote(self, span: Span) -> Text {
  @words[span.start..span.end].map(word => word.spoken()).join("").words().list().join(" ")
}

// The first few words, which name a passage that he hasn't given a title.
pub fn Passage.opening(self) -> Text {
  @quote(Span { start: 0, end: min(@size(), words_in_opening) })
}
