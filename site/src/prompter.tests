import ./helpers { Verses, as_pasted, first, rhyme, rhyme_and_done }

test "a word that's meant and its copy both count as prompted, and are one prompt" {
  prompted = Prompted { meant: [1, 12], copied: [6] }
  expect [0, 1, 6].map(at => prompted.has(at)) == [false, true, true]
  expect [1, 2, 7, 13].map(end => prompted.count_in(Span { start: 0, end })) == [0, 1, 1, 2]
  expect prompted.count_in(Span { start: 5, end: 10 }) == 1
}

test "each time that he asks again he gets one more word, as far as the end of his part" {
  (text, span) = (Passage(rhyme), Span { start: 0, end: 5 })
  one = next_words(text, span, "one two buckle", none)
  two = next_words(text, span, "one two buckle", one)
  expect one == Span { start: 3, end: 4 } and two == Span { start: 3, end: 5 }
  expect next_words(text, span, "one two buckle", two) is none
  expect next_words(text, span, first, none) is none
}

test "if he's right so far, he's prompted for the very next word" (verses: Verses, choice: u8) {
  text = Passage(as_pasted(verses))
  span = Span { start: text.lines()[choice % verses.size].start, end: text.size() }
  for end in span.start..=span.end {
    expect place_reached(text, span, text.text(Span { start: span.start, end })) == end
  }
}

test "the prompter follows him past a skipped line or a wrong word" {
  (typed, place) = each(("{first} five six", 12), ("one two tie", 3), ("{first} um", 5))
  text = Passage(rhyme_and_done)
  expect place_reached(text, text.whole(), typed) == place
}

test "the prompter doesn't take the closing word for a jump" {
  text = Passage(rhyme_and_done)
  expect place_reached(text, text.whole(), "one two done") == 3
}

type Few = Int where 0 <= it <= 3
type Endings = List<Few> where 1 <= it.size <= 4

test "lines further on that begin the same way don't change the prompt after a skip" (
  endings: Endings,
  typed: Few,
  slips: Few,
) {
  opening: List<Text> = ["we", "all", "know", "that"]
  lines = List.filled_by(endings.size, n => {
    (opening + List.filled_by(endings[n], i => "w{n}x{i}")).join(" ")
  })

  recital = "good evening {opening[..typed + 1].join(" ")} {"oops ".repeat(slips)}"
  places = [lines[..1], lines[..]].map(kept => {
    filler = "la la la la la la la la"
    text = Passage("good evening\nhello there\n{kept.join("\n{filler}\n")}\n{filler}")
    place_reached(text, text.whole(), recital)
  })

  expect places[1] == places[0] and (slips > 0 or places[0] == 5 + typed)
}

test "if he goes back to a refrain, the prompter takes the latest" {
  text = Passage("a\nwe all know that\nb\nwe all know that\nc d e f g")
  expect place_reached(
    text,
    text.whole(),
    "a we all know that b we all know that c d e we all know",
  ) == 9
}
