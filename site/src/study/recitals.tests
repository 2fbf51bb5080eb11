import ../helpers { depths, prompt_word, type_recital }

test "running on past the part that he's reciting leaves the rest alone" {
  var learning = Study("", Passage("one two three\nfour five six"))
  learning.finish_recital(
    Report(learning.passage, Span { start: 0, end: 3 }, "one two three four five")
  )
  expect face(learning) == "|||four|five|six"
}

test "a prompt counts even if another tab gave it after the draft was checked" {
  var learning = Study("", Passage("one two three"))
  learning.set_draft("one two three")
  report = learning.check_draft()
  prompt_word(edit learning, 1)
  learning.finish_recital(report)
  expect depths(learning) == "202"
}

test "a word that he typed from its initial has to be typed again once a recital blanks it" {
  var learning = Study("", Passage("one two three"))
  whole = learning.passage.whole()
  learning.finish_round(whole)
  learning.fill(2)
  type_recital(edit learning, "one two three")
  expect learning.blanks(whole) == [0, 1, 2]
}
