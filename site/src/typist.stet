// Feeds what's typed in a round of practice into the blanks, a word at a time.
import ./passage { Passage, Span }
import ./study { Study }
import ./words

// `text` is what's left in the field. He may type the words that show as well as the missing ones,
// and `reached` is how far he has got with those.
pub data Typist { text: Text = "", reached: Int = 0, wrong_word: Text? = none }

// A word counts once something follows it. A wrong one stays in the field and holds back the rest,
// so that if he skips a line and types on, the words after it aren't tried in the wrong blanks.
pub fn Typist.enter(edit self, edit learning: Study, span: Span, typed: Str) {
  @wrong_word = none
  @text = typed.trim_start()
  found = words.split(@text)
  for i, word in found {
    if i + 1 == found.size and not word.after.has(' ') { return }
    if not @accept(edit learning, span, word.letters) {
      @wrong_word = word.letters
      return
    }

    @text = copy @text[word.written().size..]
  }
}

fn Typist.accept(edit self, edit learning: Study, span: Span, typed: Str) -> Bool {
  blank = learning.blanks(span).first() else return true
  ahead = Span { start: @reached.clamp(span.start, blank), end: blank + 1 }
  matches =
    ahead.positions().filter(at => words.passes_for(typed, learning.passage.words[at].letters))
  nearest = matches.first() else {
    if not is_in_line(learning.passage, blank, typed) { learning.stumble(blank) }
    return false
  }

  @reached = nearest + 1
  if matches.has(blank) { learning.fill(blank) }
  true
}

// A word from elsewhere in the blank's own line shows that he's out of step, and isn't held against
// the blank. That happens when he skips a line, and the start of the next one fills its blanks.
fn is_in_line(text: Passage, blank: Int, typed: Str) -> Bool {
  text.line_around(blank).positions().any(at => words.passes_for(typed, text.words[at].letters))
}
