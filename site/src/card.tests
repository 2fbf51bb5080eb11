import ./helpers { Beats, staged, type_recital, unstaged }
import ./report { Report }

test "a full card keeps the joins and the worst words, and counts the rest" {
  var pasted = "", recital = ""
  for n in 0..30 {
    pasted.add("a{n} b{n} c{n} d{n} e{n}\n")
    if n != 28 { recital.add("a{n} b{n} c{n} d{n} oops ") }
  }

  var learning = Study("", Passage(pasted))
  text = Passage(pasted)
  type_recital(edit learning, pasted.replace("e25", "oops"))
  type_recital(edit learning, recital)
  made = Card(learning)
  prompts = made.prompts().map(span => text.quote(span))

  // The join takes 6 words and the worst word 4, then 17 more words take 68, and e27 takes 1.
  expect prompts.size == 19 and made.left_off == 10
  expect prompts[16..] == ["b16 c16 d16 e16", "b25 c25 d25 e25", "b27 c27 d27 e27 a28 b28 c28"]
}

test "a missed first word brings the opening of its line" {
  text = Passage("one two three four\nand five six seven")
  var learning = Study("", text)
  type_recital(edit learning, "one two three four but five six seven")
  expect Card(learning).inks == [:absent, :cue, :cue, :cue, :needed, :needed, :needed, :absent]
}

test "a card that's full of joins has 80 words at most, and no room for a word" {
  lines = List.filled_by(31, n => "a{n} b{n} c{n} d{n} e{n}\n")
  text = Passage(lines.join(""))
  every_other = List.filled_by(16, n => lines[2 * n]).join("")
  var learning = Study("", text)
  type_recital(edit learning, every_other.replace("e30", "oops"))
  made = Card(learning)

  // Each of the 15 joins takes 6 words, so 13 of them fit.
  expect made.prompts() == List.filled_by(13, n => Span { start: 10 * n + 2, end: 10 * n + 8 })
  expect made.left_off == 3
}

test "a skipped line that begins like the next is prompted where the two part" {
  text = Passage("go\na b c d e f g left now\na b c d e f g right\nend")
  var learning = Study("", text)
  type_recital(edit learning, "go a b c d e f g right end")
  made = Card(learning)
  expect made.prompts().map(span => text.quote(span)) == ["go a b c d e f g left now"]
  expect made.inks.find(:needed) == 2 and made.inks[8] == :needed
}

// Among these are letters with no sound, one that sounds like four words, and marks by themselves.
const scraps: List<Text> = [
  "a", "through", "though", "7", " ", " ", "\n", "-", ".", "´", "\u{301}", "\u{37a}", "\u{640}",
  "\u{fdfa}", "İ", "\u{ad}", "🥂", "\u{a0}", "٣",
]

type Scraps = List<u8> where it.size <= 40

fn odd_text(choices: Scraps) -> Text { "a" + choices.map(n => scraps[n % scraps.size]).join("") }

test "any odd text can be recited, edited, drilled and put on a card" (
  pasted: Scraps,
  typed: Scraps,
  added: Scraps,
) {
  text = Passage(odd_text(pasted))
  expect Report(text, text.whole(), odd_text(pasted)).verdicts.all(it => it == :right)
  var learning = Study("", text)
  type_recital(edit learning, odd_text(typed))
  edited = learning.revised("", Passage(odd_text(added) + odd_text(pasted)))
  expect edited.joins.is_empty() or not Card(edited).prompts().is_empty()
  for join in edited.joins {
    way = join.fork.right_way(edited.passage)
    expect way.is_answered_by(edited.passage, edited.passage.quote(way.answer))
  }
}

test "directions put no word on the card, and take none off" (pasted: Beats, typed: Beats) {
  cards = [staged(pasted), unstaged(pasted)].map(text => {
    var learning = Study("", Passage(text))
    type_recital(edit learning, unstaged(typed))
    Card(learning)
  })

  expect cards[0].inks == cards[1].inks and cards[0].left_off == cards[1].left_off
}

// The words of some text, with brackets taken for punctuation.
fn all_words(pieces: [Piece]) -> List<Text> {
  words.sounds(pieces.map(it => copy it.text).join(""))
}

test "what's written is the prompts' words, and directions up to 80 words in all" (
  beats: Beats,
  shaky: List<u8>,
) {
  var learning = Study("", Passage(staged(beats).repeat(3)))
  text = copy learning.passage
  for n in shaky { learning.stumble(n % text.size()) }
  made = Card(learning)
  expect made.prompts().sum(span => all_words(made.pieces_in(span)).size) <= 80
  for span in made.prompts() {
    line = made.pieces_in(span).map(it => copy it.text).join("")
    expect words.split(line).map(it => words.sound(it.letters))
      == text.sounds()[span.start..span.end]
  }
}

// Every word is a trouble spot, and the line that's given comes after `filler` others.
fn last_on_card(filler: Int, line: Str) -> Text {
  var learning = Study("", Passage("la ".repeat(filler) + line))
  for at in learning.chosen.positions() { learning.stumble(at) }
  made = Card(learning)
  written = made.pieces_in(Span { start: filler, end: learning.passage.size() })
  written.map(it => copy it.text).join("").words().list().join(" ")
}

test last_on_card {
  70, "now [wave at all of the good people], all" => "now [wave at all of the good …], all"
  75, "now [wave at them], all"                   => "now [wave at them], all"
  76, "now [wave at them], all"                   => "now [wave at …], all"
  78, "now [wave at them], all"                   => "now, all"
  77, "now [wave] [bow], all"                     => "now [wave], all"
  76, "now [left-and-right] [bow] all"            => "now [bow] all"
  77, "now [ well-wishers ] all"                  => "now all"
  78, "now[wave]all"                              => "now all"
  78, "now [wave]all"                             => "now all"
  78, "now\n[wave]\nall"                          => "now all"
  78, "now [🥂] all"                              => "now [🥂] all"
}
