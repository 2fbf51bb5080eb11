import ./helpers {
  Bits, Tokens, Verses, as_pasted, spell, spelled_out, typed_right, with_ampersands,
}
import ./report { Report }

test "every fork of any recital has something to drill" (
  pasted: Tokens,
  recital: Tokens,
  part: u8,
) {
  text = Passage("a {spell(pasted)}")
  span = text.lines()[part % text.lines().size]
  for found in Report(text, each(span, text.whole()), spell(recital)).forks {
    way = found.right_way(text)
    expect way.answer.size() > 0 and way.is_answered_by(text, text.quote(way.answer))
    expect found.lure != found.at and found.other_way(text)?.answer.size() != 0
  }
}

test "a drill takes the right answer however he punctuates it" (verses: Verses) {
  text = Passage(as_pasted(verses))
  for i, line in text.lines() {
    way = Fork { at: line.start, lure: none }.right_way(text)
    typed = typed_right(verses[i..i + 1])
    expect way.is_answered_by(text, typed) and way.words_missing(Spelling(text.words), typed) <= 0
  }
}

test "a drill takes “&” and “and” for each other" (pasted: Bits) {
  text = Passage("m {each(with_ampersands(pasted), spelled_out(pasted))}")
  way = Fork { at: 0, lure: none }.right_way(text)
  typed = "m {each(with_ampersands(pasted), spelled_out(pasted))}"
  expect way.is_answered_by(text, typed) and way.words_missing(Spelling(text.words), typed) <= 0
}
