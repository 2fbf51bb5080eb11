// What the tests share.
import test_tabs { BrowserTab, css, open_tab }
import ./passage { Passage, Span }
import ./report { Report, Verdict }
import ./run { Step }
import ./samples { Sample }
import ./study { Study }

// Passages, and ways to recite them.
pub const rhyme =
  "One, two, buckle my shoe;\nThree, four, shut the door;\nFive, six, pick up sticks."

// The rhyme's lines, as he types them.
pub const first = "one two buckle my shoe"
pub const second = "three four shut the door"
pub const third = "five six pick up sticks"

// Its last line is a single word.
pub const rhyme_and_done = "{rhyme}\nDone."

pub const staged_rhyme =
  "One, two, buckle my shoe; [stamp your foot]\nThree, four, shut the door;\n[pause]\n"
    + "Five, six, pick up sticks."

pub const rhyme_with_a_skip = "one two buckle my shoe five six pick up sticks"

pub const toast = Sample.toast.body

pub const twins = "At six she was the one who hid my shoes.\nAt ten she was the one who found them."
pub const twins_with_a_jump = "at six she was the one who found them"

// Steps on the page, and what it shows.
pub fn open_with(pasted: Str) -> BrowserTab {
  tab = open_tab("/")
  tab.type("Title", "Toast")
  tab.type("Your speech or poem", pasted)
  tab.click("Start learning")
  tab
}

pub fn status(tab: BrowserTab) -> Text { tab.texts(css("main [role=status]")).join("|") }

pub fn recite(tab: BrowserTab, recital: Str) {
  tab.click("Recite")
  if tab.is_visible("Recite again") { tab.click("Recite again") }
  tab.type("Your recital", recital)
  tab.click("Check my recital")
}

pub fn revise(tab: BrowserTab, pasted: Str) {
  tab.click("Edit")
  tab.type("Your speech or poem", pasted)
  tab.click("Save")
}

// How many words are showing, initials, blank and by heart.
pub fn fading(tab: BrowserTab) -> List<Int> {
  legend = tab.texts(css(".legend li"))
  expect legend.map(it => Text(it.cut(' ').1 else ""))
    == ["showing", "initials", "blank", "by heart"]
  legend.map(it => it.cut(' ').0.to_int() else panic("it starts with a count"))
}

// The score, each kind of fault with its count, and then the headline of each wrong turn.
pub fn results(tab: BrowserTab) -> List<Text> { tab.texts(css("h2, h3, .faults li")) }

pub fn card(tab: BrowserTab) -> List<Text> {
  tab.click("Card")
  tab.texts(css(".index-card li"))
}

// The same steps with no page. This one types a recital of the chosen part, and checks it.
pub fn type_recital(edit learning: Study, recital: Str) {
  learning.finish_recital(Report(learning.passage, learning.chosen, recital))
}

pub fn prompt_word(edit learning: Study, at: Int) {
  learning.prompt(Span { start: at, end: at + 1 })
}

// What he presses to say a line in a run, or to skip it.
pub const say: List<Step> = [:show(2s), :next]
pub const skip: List<Step> = [:show(2s), :skip]

pub fn run_aloud(edit learning: Study, steps: [Step]) {
  learning.start_run()
  for step in steps { _ = learning.advance_run(step) }
}

// How far each word has faded, as a digit.
pub fn depths(learning: Study) -> Text { learning.memories.map(it => "{it.depth()}").join("") }

pub fn signs(verdicts: [Verdict]) -> Text { verdicts.map(sign).join("") }

table sign(verdict: Verdict) -> Text {
  :right    => "+"
  :wrong(_) => "x"
  :dropped  => "_"
  :skipped  => "."
}

// Generated text with so few words that its phrases are often alike.
pub type Token = Int where 0 <= it <= 4
pub type Tokens = List<Token> where it.size <= 40

pub fn spell(tokens: Tokens) -> Text { tokens.map(n => ["a", "b", "c", "d", "\n"][n]).join(" ") }

// Generated passages, each with a way to type it. There are so few letters that the same ones turn
// up with different seams, as they do in "am" and "a.m.".
pub table Letter | text: Str {
  a              | "a"
  m              | "m"
  seven          | "7"
}

pub table Seam | text: Str {
  space        | " "
  closed       | ""
  hyphen       | "-"
  stop         | "."
  colon        | ":"
}

pub data Piece { pasted: Seam, typed: Seam, letter: Letter }
pub data Verse { first: Letter, rest: List<Piece>, is_skipped: Bool } where rest.size <= 7
pub type Verses = List<Verse> where 1 <= it.size <= 6

// The only fault is a space on one side, with nothing for it on the other.
pub fn Piece.is_fault(self) -> Bool { (@pasted, @typed) is (:space, :closed) | (:closed, :space) }

pub fn Verse.written(self, seam: fn(Piece) -> Seam) -> Text {
  @first.text + @rest.map(piece => seam(piece).text + piece.letter.text).join("")
}

pub fn as_pasted(verses: [Verse]) -> Text {
  verses.map(verse => verse.written(it => it.pasted)).join("\n")
}

pub fn typed_right(verses: [Verse]) -> Text {
  verses
    .map(verse => verse.written(it => if it.is_fault() { it.pasted } else { it.typed }))
    .join(" ")
}

// Generated text with "and" in it, which each `Conjunction` writes in its own way.
pub table Conjunction | text: Str {
  word                | " and "
  spaced              | " & "
  closed              | "&"
  leading             | " &"
  trailing            | "& "
  quoted              | " “&” "
}

pub type Bit = name(Letter) | conjunction(Conjunction) | line_break
pub type Bits = List<Bit> where it.size <= 30

pub fn with_ampersands(bits: [Bit]) -> Text {
  var text = ""
  for i, bit in bits {
    text.add(match bit {
      :name(letter) if i > 0 and bits[i - 1] is :name(_) => " {letter.text}"
      :name(letter) => letter.text
      :conjunction(way) => way.text
      :line_break => "\n"
    })
  }

  text
}

pub fn spelled_out(bits: [Bit]) -> Text { with_ampersands(bits).replace("&", " and ") }

// Generated speeches, with directions that have the same words and punctuation as what's said.
pub table Break | text: Str {
  space         | " "
  comma         | ", "
  stop          | ". "
  line          | "\n"
  paragraph     | ".\n\n"
}

pub table Direction | text: Str {
  short             | "[a]"
  long              | "[m a. 7 & m! [a]"
  empty             | "[]"
}

pub type Staging =
  | plain
  | before(Direction)
  | after(Direction)
  | close_after(Direction)
  | below(Direction)

pub data Beat { letter: Letter, staging: Staging, end: Break }
pub type Beats = List<Beat> where 1 <= it.size <= 40

pub fn unstaged(beats: [Beat]) -> Text { beats.map(it => it.letter.text + it.end.text).join("") }

pub fn staged(beats: [Beat]) -> Text {
  var text = ""
  for beat in beats {
    (word, end) = (beat.letter.text, beat.end.text)
    text.add(match beat.staging {
      :plain => "{word}{end}"
      :before(it) => "{it.text} {word}{end}"
      :after(it) => "{word} {it.text}{end}"
      :close_after(it) => "{word}{it.text}{end}"
      :below(it) => "{word}{end}{it.text}{if end.has('\n') { "\n" } else { "" }}"
    })
  }

  text
}
