// Feeds what's typed in a round of practice into the blanks, a word at a time.
import ./directions
import ./passage { Span }
import ./spelling { Fit, Spelling }
import ./study { Study }
import ./words { Word }

// `text` is what's left in the field. He may type the words that show as well as the missing ones,
// and `reached` is how far he has got with those. `taken` has the words that have left the field.
pub data Typist {
  text: Text = "",
  reached: Int = 0,
  taken: List<Word> = [],
  wrong_word: Text? = none,
}

pub fn Typist.clear_field(edit self) {
  @text = ""
  @wrong_word = none
}

// A word counts once something follows it. A wrong one stays in the field and holds back the rest,
// so that if he skips a line and types on, the words after it aren't tried in the wrong blanks.
// "co-" or "7 " waits there too, if it may be the start of a word, unless the text `is_final`.
// So does what may be the start of a direction.
pub fn Typist.enter(
  edit self,
  edit learning: Study,
  span: Span,
  typed: Str,
  is_final: Bool = false,
) {
  claim study.keeps_hints(old learning, learning)

  // Only the first blank that's left can be missed, so never a word that's filled or further on.
  claim every at, before in (old learning).turns {
    learning.turns[at].has_erred == before.has_erred or is_next_blank(learning, span, at)
  }

  // A held word has a space after it, so each key that changes it would look like a new guess.
  is_correcting = @wrong_word is not none and not typed.starts_with(@text)
  @wrong_word = none
  @text = typed.trim_start()
  may_be_direction = not is_final and @text.has('[') and learning.passage.has_directions()
  var found = words.split(if may_be_direction { directions.before_unclosed(@text) } else { @text })
  if found.last() is some(last) and not last.after.has(' ') { _ = found.pop() }
  if found.is_empty() { return }
  (given, pasted) = (Spelling(found), Spelling(learning.passage.words))
  var k = 0
  while k < found.size {
    match @accept(edit learning, span, given, k, pasted, is_final) {
      :taken(end) => {
        @text = copy @text[found[k..end].sum(word => word.written().size)..]
        @taken.extend(found[k..end])
        k = end
      }
      :waiting => return
      :refused(blank) => {
        is_guess = k > 0 or not is_correcting
        if is_guess and @is_miss(learning, span, blank, found[k..], pasted, is_final) {
          learning.stumble(blank)
        }

        @wrong_word = found[k].letters
        return
      }
    }
  }
}

pub spec fn is_next_blank(learning: Study, span: Span, at: Int) -> Bool {
  span.has(at)
    and learning.is_blank(at)
    and every before in span.start..at { not learning.is_blank(before) }
}

// The typed words are `taken` up to `end`.
type Reply = taken(end: Int) | waiting | refused(blank: Int)

fn Typist.accept(
  edit self,
  edit learning: Study,
  span: Span,
  given: Spelling,
  k: Int,
  pasted: Spelling,
  is_final: Bool,
) -> Reply {
  claim every at, before in (old learning).turns {
    learning.turns[at].has_erred == before.has_erred
  }

  claim if result is :refused(at) { is_next_blank(learning, span, at) }

  blanks = learning.blanks(span)
  blank = blanks.first() else return :taken(k + 1)
  ahead = Span { start: @reached.clamp(span.start, blank), end: blank + 1 }.positions()
  fits = even_fits(given, k, pasted, ahead)
  var matches = fits.filter_map(it => it.found())
  if fits.has(:unfinished) and not is_final {
    // Once he has typed the last blank, there's nothing more to wait for.
    last = blanks[blanks.size - 1]
    matches = ahead.filter_map(
      at => spelling.fit_until(given, k, pasted, at, it => it.words.has(last)).found()
    )
    if matches.is_empty() { return :waiting }
  }

  nearest = matches.first() else return :refused(blank)
  @reached = nearest.words.end
  for at in blanks {
    if matches.any(it => it.words.has(at)) { learning.fill(at) }
  }

  :taken(nearest.said.end)
}

// How what's typed fits at each of the places where he may be. "7 30" may be one word at one place
// and two at another, so the matches are read on until they all take the same typed words.
fn even_fits(given: Spelling, k: Int, pasted: Spelling, places: [Int]) -> List<Fit> {
  var end = k + 1
  loop {
    fits = places.map(at => spelling.fit_until(given, k, pasted, at, it => it.said.end >= end))
    furthest = fits.filter_map(it => it.found()?.said.end).max() else end
    if furthest == end { return fits }
    end = furthest
  }
}

// Whether the words that are `held` in the field count as a new miss on the blank.
fn Typist.is_miss(
  self,
  learning: Study,
  span: Span,
  blank: Int,
  held: [Word],
  pasted: Spelling,
  is_final: Bool,
) -> Bool {
  // A recital may have taken the word off the card since he last missed it in this round.
  is_recorded = learning.turns[blank].has_erred and learning.memories[blank].is_shaky
  not is_recorded
    and not begins_in(Spelling(held), pasted, harmless_words(learning, blank), is_final)
    and not has_gone_on(
      learning,
      span,
      blank,
      Spelling(@taken + held),
      @taken.size,
      pasted,
      is_final,
    )
}

// Starting the line again doesn't show that he forgot the blank. Nor does passing over one such as
// "a", whose initial is all of it.
fn harmless_words(learning: Study, blank: Int) -> Span {
  line = learning.passage.line_around(blank)
  if learning.visible(blank) == learning.passage.words[blank].letters { return line }
  Span { start: line.start, end: line.start + 1 }
}

fn begins_in(given: Spelling, pasted: Spelling, span: Span, is_final: Bool) -> Bool {
  span.positions().any(at => match spelling.fit(given, 0, pasted, at) {
    :spelled(_) => true
    :unfinished => not is_final
    :wrong => false
  })
}

// After a skipped line, his words fill the blanks of that line and not their own. So he may have
// typed `blank` already, and gone on. That's so if all his words, through the `refused` one, follow
// the passage and leave out only words that show and lines after the blank's. Once he may be past
// the blank, the refused word can also be from anywhere in its line.
fn has_gone_on(
  learning: Study,
  span: Span,
  blank: Int,
  given: Spelling,
  refused: Int,
  pasted: Spelling,
  is_final: Bool,
) -> Bool {
  // All the words before the blank show, so he may type any of them. They're looked up by their
  // first letter, since trying each would hold up the page in a long passage.
  by_initial =
    Span { start: span.start, end: blank + 1 }.positions().group_by(at => pasted.word(at)[0])

  // For each typed word, the places where he may have been just before it.
  var places = List.filled(refused + 1, List<Int>())
  places[0].push(span.start)
  for k in 0..places.size {
    earliest = places[k].min() else continue
    past_blank = places[k].filter(at => at > blank)
    var candidates = next_words(learning, span, past_blank)
    if k == refused and not past_blank.is_empty() {
      candidates.extend(learning.passage.line_around(blank).positions())
    }

    if by_initial.get(given.word(k)[0]) is some(alike) {
      candidates.extend(alike.filter(at => at >= earliest))
    }

    for at in candidates {
      match spelling.fit(given, k, pasted, at) {
        :spelled(it) if it.said.end > refused => return true
        :spelled(it) => places[it.said.end].push(it.words.end)
        :unfinished if not is_final => return true
        else => {}
      }
    }
  }

  false
}

// The words that he may type next from any of `places`, if he's free to skip lines.
fn next_words(learning: Study, span: Span, places: [Int]) -> List<Int> {
  var found = List<Int>(), pending = Set.of(places)
  for at in (places.min() else span.end)..span.end {
    if pending.is_empty() { break }
    if not pending.swap_remove(at) { continue }
    found.push(at)
    line = learning.passage.line_around(at)
    if at == line.start { _ = pending.add(line.end) }
    if not learning.is_blank(at) { _ = pending.add(at + 1) }
  }

  found
}
