import ./passage { Passage }

fn route(pasted: Str, recited: Str, start: Size = 0) -> List<Int> {
  cheapest_route(Script(Passage(pasted), start), Passage(recited).sounds())
}

const verse = "a b\nc d\ne f"

expect route(verse, "a b c d e f") == [0, 1, 2, 3, 4, 5, 6]
expect route(verse, "a b e f") == [0, 1, 2, 5, 6]
expect route(verse, "a um b c") == [0, 1, 1, 2, 3]
expect route(verse, "a b c x") == [0, 1, 2, 3, 4]
expect route(verse, "a b c d a b c") == [0, 1, 2, 3, 4, 1, 2, 3]
expect route(verse, "c d", start: 2) == [2, 3, 4]

test "a jump between two choruses comes at the end of the chorus" {
  song = "a\nla la\nb c d\nla la\ne"
  expect route(song, "a la la e") == [0, 1, 2, 3, 9]
  expect route(song, "a la la b c d la la b c d") == [0, 1, 2, 3, 4, 5, 6, 7, 8, 4, 5, 6]
}
