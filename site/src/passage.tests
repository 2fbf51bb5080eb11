import ./helpers { Beats, staged, staged_rhyme, unstaged }

fn lines(text: Str) -> List<Text> {
  passage = Passage(text)
  passage.lines().map(line => passage.quote(line))
}

expect Passage(" … ") fails Refusal.no_words
expect Passage("la ".repeat(2501)) fails Refusal.too_long(2501)
expect Passage("la ".repeat(2500)).size() == 2500

test "verse keeps its own lines" {
  expect lines("\n  Stop. Look!\r\n\r\n* * *\nListen") == ["Stop. Look! * * *", "Listen"]
}

test "prose has a line for each sentence" {
  text = "I first met Dr. J. Smith in the rain. “Who are you?” he said to me. So did I. We left"
  expect lines(text) == [
    "I first met Dr. J. Smith in the rain.",
    "“Who are you?”",
    "he said to me.",
    "So did I.",
    "We left",
  ]
}

test "a word knows its line" {
  passage = Passage("one two\nthree\nfour five")
  expect [0, 1, 2, 3, 4].map(at => passage.line_number(at)) == [1, 1, 2, 3, 3]
  expect passage.line_around(4) == Span { start: 3, end: 5 }
}

test "short paragraphs share a part, and a long one is divided" {
  line = "la ".repeat(10) + "\n"
  passage = Passage("{line}\n{line}\n{line.repeat(8)}")
  expect passage.parts().map(part => part.size()) == [20, 60, 20]
}

test "the lines, and the parts, add up to what was pasted" (pieces: List<Text>) {
  text = "a" + pieces.join(" b.\n")
  if words.split(text).size > 2500 {
    expect Passage(text) fails Refusal.too_long(_)
    return
  }

  passage = Passage(text)
  expect passage.lines().map(line => passage.text(line)).join("") == text
  expect passage.parts().map(part => passage.text(part)).join("") == text
}

expect Passage(each("[pause]", "[a]\n[b & c].")) fails Refusal.no_words

test "a direction isn't a line, and doesn't end a sentence" {
  expect lines(staged_rhyme)
    == ["One, two, buckle my shoe;", "Three, four, shut the door;", "Five, six, pick up sticks."]
  toast = "I have seen my sister happy before, [Turn to Tom. Smile.] but never as calm as she is with you. To Priya and Tom!"
  expect Passage(toast).lines().map(line => line.size()) == [16, 4]
}

test "a direction on a line of its own doesn't end a paragraph" {
  (gap, sizes): (Str, List<Int>) =
    each(("\n[pause]\n", [32]), ("\r\n [a] [b]\r\n", [32]), ("\n[pause]\n\n", [16, 16]))
  expect Passage("{"la ".repeat(16)}{gap}{"la ".repeat(16)}").parts().map(it => it.size()) == sizes
}

test "a direction isn't part of the opening" {
  text = each(
    "[Tap the glass] Good evening, everyone, and welcome to Soho.",
    "Good[nod]evening [smile], everyone, [wait] and welcome [wave] to Soho.",
  )

  expect Passage(text).opening() == "Good evening, everyone, and welcome"
    and Passage(text).size() == 7
}

test "directions change nothing of the words, the lines or the parts" (beats: Beats) {
  (text, plain) = (Passage(staged(beats)), Passage(unstaged(beats)))
  expect text.text(text.whole()) == staged(beats)
  expect text.lines() == plain.lines() and text.parts() == plain.parts()
  for line in text.lines() { expect text.quote(line) == plain.quote(line) }
}
