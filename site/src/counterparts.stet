// Finds which line of an edited text each line of the old one has become.
import ./pairing { Pairing }
import ./passage { Passage, Span }

pub data Counterpart { before: Span, after: Span }

// The lines that have the same words as they had, wherever they now are.
pub fn unchanged(before: Passage, after: Passage) -> List<Counterpart> {
  (earlier, later) = (describe(before), describe(after))
  var pairs = Pairing(earlier.map(it => copy it.sound), later.map(it => copy it.sound))
  for (from, to) in in_order(earlier, later) { pairs.propose(from, to) }
  pairs.pair_the_rest()
  pairs.moves.map((from, to) => Counterpart { before: earlier[from].span, after: later[to].span })
}

data Line { span: Span, sound: Text, written: Text }

fn describe(text: Passage) -> List<Line> {
  sounds = text.sounds()
  text.lines().map(span => Line {
    span,
    sound: sounds[span.start..span.end].join(" "),
    written: text.text(span).trim(),
  })
}

// Each of these outweighs any number of the next, in the longest passage.
const same_words = 100_000_000
const same_writing = 10_000
const same_place = 1

fn likeness(a: Line, b: Line) -> Int {
  if a.sound != b.sound { return same_place }
  same_words + same_place + if a.written == b.written { same_writing } else { 0 }
}

// The pairs that are most alike in all, with no two crossing. A tie goes to the earlier line.
fn in_order(earlier: [Line], later: [Line]) -> List<(Int, Int)> {
  // `best[i][j]` is the most that the lines from `i` and `j` on can score.
  var best = List.filled(earlier.size + 1, List.filled(later.size + 1, 0))
  for i in reverse 0..earlier.size {
    for j in reverse 0..later.size {
      paired = likeness(earlier[i], later[j]) + best[i + 1][j + 1]
      best[i][j] = max(paired, max(best[i + 1][j], best[i][j + 1]))
    }
  }

  var pairs = List<(Int, Int)>(), from = 0, to = 0
  while from < earlier.size and to < later.size {
    if best[from][to] == likeness(earlier[from], later[to]) + best[from + 1][to + 1] {
      pairs.push((from, to))
      (from, to) = (from + 1, to + 1)
    } else if best[from][to] == best[from + 1][to] {
      from += 1
    } else {
      to += 1
    }
  }

  pairs
}
