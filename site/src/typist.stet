// Feeds what's typed in a round of practice into the blanks, a word at a time.
import ./passage { Span }
import ./spelling { Fit, Spelling }
import ./study { Study }
import ./words

// `text` is what's left in the field. He may type the words that show as well as the missing ones,
// and `reached` is how far he has got with those.
pub data Typist { text: Text = "", reached: Int = 0, wrong_word: Text? = none }

// A word counts once something follows it. A wrong one stays in the field and holds back the rest,
// so that if he skips a line and types on, the words after it aren't tried in the wrong blanks.
// "co-" or "7 " waits there too, if it may be the start of a word, unless the text `is_final`.
pub fn Typist.enter(
  edit self,
  edit learning: Study,
  span: Span,
  typed: Str,
  is_final: Bool = false,
) {
  claim study.keeps_hints(old learning, learning)

  @wrong_word = none
  @text = typed.trim_start()
  var found = words.split(@text)
  if found.last() is some(last) and not last.after.has(' ') { _ = found.pop() }
  if found.is_empty() { return }
  (given, pasted) = (Spelling(found), Spelling(learning.passage.words))
  var k = 0
  while k < found.size {
    match @accept(edit learning, span, given, k, pasted, is_final) {
      :taken(end) => {
        @text = copy @text[found[k..end].sum(word => word.written().size)..]
        k = end
      }
      :waiting => return
      :refused => {
        @wrong_word = found[k].letters
        return
      }
    }
  }
}

// The typed words are `taken` up to `end`.
type Reply = taken(end: Int) | waiting | refused

fn Typist.accept(
  edit self,
  edit learning: Study,
  span: Span,
  given: Spelling,
  k: Int,
  pasted: Spelling,
  is_final: Bool,
) -> Reply {
  blanks = learning.blanks(span)
  blank = blanks.first() else return :taken(k + 1)
  ahead = Span { start: @reached.clamp(span.start, blank), end: blank + 1 }.positions()
  fits = even_fits(given, k, pasted, ahead)
  var matches = fits.filter_map(it => it.found())
  if fits.has(:unfinished) and not is_final {
    // Once he has typed the last blank, there's nothing more to wait for.
    last = blanks[blanks.size - 1]
    matches = ahead.filter_map(
      at => spelling.fit_until(given, k, pasted, at, it => it.words.has(last)).found()
    )
    if matches.is_empty() { return :waiting }
  }

  nearest = matches.first() else {
    line = learning.passage.line_around(blank)
    if not is_in_line(given, k, pasted, line, is_final) { learning.stumble(blank) }
    return :refused
  }

  @reached = nearest.words.end
  for at in blanks {
    if matches.any(it => it.words.has(at)) { learning.fill(at) }
  }

  :taken(nearest.said.end)
}

// How what's typed fits at each of the places where he may be. "7 30" may be one word at one place
// and two at another, so the matches are read on until they all take the same typed words.
fn even_fits(given: Spelling, k: Int, pasted: Spelling, places: [Int]) -> List<Fit> {
  var end = k + 1
  loop {
    fits = places.map(at => spelling.fit_until(given, k, pasted, at, it => it.said.end >= end))
    furthest = fits.filter_map(it => it.found()?.said.end).max() else end
    if furthest == end { return fits }
    end = furthest
  }
}

// A word from elsewhere in the blank's own line shows that he's out of step, and isn't held against
// the blank. That happens when he skips a line, and the start of the next one fills its blanks.
fn is_in_line(given: Spelling, k: Int, pasted: Spelling, line: Span, is_final: Bool) -> Bool {
  line.positions().any(at => match spelling.fit(given, k, pasted, at) {
    :spelled(_) => true
    :unfinished => not is_final
    :wrong => false
  })
}
