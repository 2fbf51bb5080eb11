// Finds which line of an edited text each line of the old one has become.
import ./pairing { Pairing }
import ./passage { Passage, Span }
import ./words

pub data Counterpart { before: Span, after: Span }

// `unchanged` has the lines with the same words as they had, wherever they now are. `reworded` has
// each sentence of the others, with the likeliest of those that stand in its place. It goes by
// sentences, since a paragraph that's shortened may no longer be cut into several lines.
pub data Counterparts { unchanged: List<Counterpart>, reworded: List<Counterpart> }

pub fn Counterparts.new(before: Passage, after: Passage) -> Counterparts {
  (earlier, later) = (describe(before), describe(after))
  (old_lines, new_lines) = (before.lines(), after.lines())
  matched = in_order(earlier, later)
  var lines =
    Pairing(old_lines.map(it => sound_of(before, it)), new_lines.map(it => sound_of(after, it)))
  for (from, to) in matched { lines.propose(earlier[from].line, later[to].line) }
  lines.pair_the_rest()
  taken = Set.of(lines.moves.values())
  Counterparts {
    unchanged: lines.moves.map((from, to) => Counterpart {
      before: old_lines[from],
      after: new_lines[to],
    }),
    reworded: matched
      .filter(
        ((from, to)) => not lines.moves.has(earlier[from].line) and not taken.has(later[to].line)
      )
      .map(((from, to)) => Counterpart { before: earlier[from].span, after: later[to].span }),
  }
}

// `line` is the index of the line that it's in. `line_sound` and `line_text` are all of that.
data Sentence { span: Span, sounds: List<Text>, line: Int, line_sound: Text, line_text: Text }

fn describe(text: Passage) -> List<Sentence> {
  text.sentences().map(span => {
    line = text.line_around(span.start)
    Sentence {
      span,
      sounds: text.words[span.start..span.end].map(it => words.sound(it.letters)),
      line: text.line_number(span.start) - 1,
      line_sound: sound_of(text, line),
      line_text: text.text(line).trim(),
    }
  })
}

fn sound_of(text: Passage, line: Span) -> Text {
  text.words[line.start..line.end].map(it => words.sound(it.letters)).join(" ")
}

// Even in the longest passage, each of the first three outweighs any number of those below it.
const same_words = 1_000_000_000_000
const same_writing = 100_000_000
const any_word_left = 10_000
const word_left = 2
const same_place = 1

fn likeness(a: Sentence, b: Sentence) -> Int {
  if a.line_sound == b.line_sound {
    return same_words + if a.line_text == b.line_text { same_writing } else { 0 }
  }

  count = a.sounds.count(it => b.sounds.has(it))
  if count == 0 { same_place } else { any_word_left + word_left * count }
}

// The pairs that are most alike in all, with no two crossing. A tie goes to the earlier sentence.
fn in_order(earlier: [Sentence], later: [Sentence]) -> List<(Int, Int)> {
  // `best[i][j]` is the most that those from `i` and `j` on can score.
  var best = List.filled(earlier.size + 1, List.filled(later.size + 1, 0))
  for i in reverse 0..earlier.size {
    for j in reverse 0..later.size {
      paired = likeness(earlier[i], later[j]) + best[i + 1][j + 1]
      best[i][j] = max(paired, max(best[i + 1][j], best[i][j + 1]))
    }
  }

  var pairs = List<(Int, Int)>(), from = 0, to = 0
  while from < earlier.size and to < later.size {
    if best[from][to] == likeness(earlier[from], later[to]) + best[from + 1][to + 1] {
      pairs.push((from, to))
      (from, to) = (from + 1, to + 1)
    } else if best[from][to] == best[from + 1][to] {
      from += 1
    } else {
      to += 1
    }
  }

  pairs
}
