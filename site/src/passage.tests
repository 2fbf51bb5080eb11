fn lines(text: Str) -> List<Text> {
  passage = Passage(text)
  passage.lines().map(line => passage.quote(line))
}

expect Passage(" … ") fails Refusal.no_words
expect Passage("la ".repeat(2501)) fails Refusal.too_long(2501)
expect Passage("la ".repeat(2500)).size() == 2500

test "verse keeps its own lines" {
  expect lines("\n  Stop. Look!\r\n\r\n* * *\nListen") == ["Stop. Look! * * *", "Listen"]
}

test "prose has a line for each sentence" {
  text = "I first met Dr. J. Smith in the rain. “Who are you?” he said to me. So did I. We left"
  expect lines(text) == [
    "I first met Dr. J. Smith in the rain.",
    "“Who are you?”",
    "he said to me.",
    "So did I.",
    "We left",
  ]
}

test "a word knows its line" {
  passage = Passage("one two\nthree\nfour five")
  expect [0, 1, 2, 3, 4].map(at => passage.line_number(at)) == [1, 1, 2, 3, 3]
  expect passage.line_around(4) == Span { start: 3, end: 5 }
}

test "short paragraphs share a part, and a long one is divided" {
  line = "la ".repeat(10) + "\n"
  passage = Passage("{line}\n{line}\n{line.repeat(8)}")
  expect passage.parts().map(part => part.size()) == [20, 60, 20]
}

test "the lines, and the parts, add up to what was pasted" (pieces: List<Text>) {
  text = "a" + pieces.join(" b.\n")
  if words.split(text).size > 2500 {
    expect Passage(text) fails Refusal.too_long(_)
    return
  }

  passage = Passage(text)
  expect passage.lines().map(line => passage.text(line)).join("") == text
  expect passage.parts().map(part => passage.text(part)).join("") == text
}
