import ./passage { Passage, Span }

fn route(pasted: Str, recited: Str, span: Span? = none) -> List<Int> {
  text = Passage(pasted)
  cheapest_route(Script(text, span else text.whole()), recital.hear(text, recited))
    .map(step => Int(step.words.end))
}

const verse = "a b\nc d\ne f"

expect route(verse, "a b c d e f") == [0, 1, 2, 3, 4, 5, 6]
expect route(verse, "a b e f") == [0, 1, 2, 5, 6]
expect route(verse, "a um b c") == [0, 1, 1, 2, 3]
expect route(verse, "a b c x") == [0, 1, 2, 3, 4]
expect route(verse, "a b c d a b c") == [0, 1, 2, 3, 4, 1, 2, 3]
expect route(verse, "c d", span: Span { start: 2, end: 4 }) == [2, 3, 4]

test "a jump between two choruses comes at the end of the chorus" {
  song = "a\nla la\nb c d\nla la\ne"
  expect route(song, "a la la e") == [0, 1, 2, 3, 9]
  expect route(song, "a la la b c d la la b c d") == [0, 1, 2, 3, 4, 5, 6, 7, 8, 4, 5, 6]
}

test "a line is read as the one in the part that he's reciting, and not as a later copy" {
  expect route("a\nb\nc\nd\nc", "a c", span: Span { start: 0, end: 3 }) == [0, 1, 3]
}

test "lines that differ by one word before a shared phrase give a jump, and not a wrong word" {
  expect route("six she was tall\nten she was wise", "six she was wise") == [0, 1, 2, 3, 8]
}
