test "a hinted word stays at its initial while the others fade" {
  var learning = Study("", Passage("one two three four five élan"))
  whole = learning.passage.whole()
  learning.finish_round(whole)
  expect face(learning) == "one|two|t|four|five|é" and learning.blanks(whole) == [2, 5]
  learning.hint(2)
  expect face(learning) == "one|two|th|four|five|é"
  learning.fill(2)
  learning.fill(5)
  learning.finish_round(whole)
  expect face(learning) == "one|t|t|four|f|"
  expect learning.percent_faded(whole) == 27
}

test "a second hint gives the word away, and it comes back" {
  var learning = Study("", Passage("one two three"))
  whole = learning.passage.whole()
  learning.finish_round(whole)
  learning.hint(2)
  learning.hint(2)
  expect face(learning) == "one|two|three" and learning.is_blank(2)
  learning.fill(2)
  learning.finish_round(whole)
  expect face(learning) == "one|t|three" and not learning.is_blank(2)
}

test "a round on one part leaves the rest alone" {
  var learning = Study("", Passage("one two three\nfour five six"))
  learning.finish_round(Span { start: 3, end: 6 })
  expect face(learning) == "one|two|three|four|five|s"
}
