import ./helpers {
  Verses, as_pasted, first, rhyme_and_done, second, signs, spell, third, typed_right,
}
import ./report { Report, findings, report_on }
import ./samples { Sample }

test "a skipped line is one fork" {
  expect findings(rhyme_and_done, "{first} {third} done")
    == ("+++++.....++++++", [(5, :skipped_lines(1))])
  expect findings(rhyme_and_done, "{third} done") == ("..........++++++", [(0, :skipped_lines(2))])
  expect findings(rhyme_and_done, "one two {third} done")
    == ("++........++++++", [(2, :skipped_words(8))])
}

test "each run of skipped lines is one fork, and there's no other" (verses: Verses) {
  found = report_on(as_pasted(verses), typed_right(verses.filter(it => not it.is_skipped)))
  starts = found.span.positions().filter(at => {
    found.verdicts[at] == :skipped and (at == 0 or found.verdicts[at - 1] != :skipped)
  })

  expect found.forks.map(it => Int(it.at)) == starts
}

test "slips and typos aren't forks" {
  recital = "one two bukcle my boot three four um er shut door five up sticks done"
  expect findings(rhyme_and_done, recital) == ("++++x+++_++__+++", [])
  expect report_on(rhyme_and_done, recital).extras.get(7) == ["um", "er"]
}

test "stopping early is a fork" {
  expect findings(rhyme_and_done, "{first} {second} {third}")
    == ("+++++++++++++++.", [(15, :stopped)])
  expect findings(rhyme_and_done, "") == ("................", [(0, :stopped)])
}

test "going back for a line that he missed isn't another fork" {
  recital = each(
    "{first} {third} {second} done",
    "{first} five six pick {second} {third} done",
    "{first} {third} done {second}",
  )

  expect findings(rhyme_and_done, recital) == ("+".repeat(16), [(5, :skipped_lines(1))])
}

test "going round again is a fork, but starting a line again isn't" {
  expect findings(rhyme_and_done, "{first} {second} {first} {second} {third} done").1
    == [(10, :went_back)]
  expect findings(rhyme_and_done, "{first} three four shut {second} {third} done").1.is_empty()
}

test "a jump between similar phrases is found where they part" {
  text = Passage(Sample.toast.body)
  recital = "Good evening I'm Theo Nora's little brother When we were small she was the one who "
    + "drove all night with a pot of soup That one was free"
  [jump] = Report(text, text.parts()[0], recital).forks else panic("there should be one fork")
  other = jump.other_way(text) else panic("he didn't stop")
  expect jump.kind(text) == :similar_phrases and text.quote(other.shares) == "she was the one who"
  expect text.quote(jump.right_way(text).lead) == "When we were small, she was the one who"
  expect text.quote(jump.right_way(text).answer) == "checked under my"
  expect text.quote(other.lead) == "When I left home, she was the one who"
  expect other.is_answered_by(text, "Drove all night with")
  expect not other.is_answered_by(text, "drove all")
}

test "a jump between similar phrases is found after a word that could be read in two ways" {
  pasted = "At six she rang at 2 a.m. crying.\nAt ten she rang at 2 a.m. laughing.\nI am glad."
  recital = "at six she rang at 2 {each("a.m.", "a m", "am")} laughing i am glad"
  expect findings(pasted, recital) == ("++++++++.........++++", [(8, :similar_phrases)])
}

const three_lines = "{first}\n{second}\n{third}"

test "if he ends by going back for what he left out, there's a join there, however few the words" {
  (recital, signs, at, count) = each(
    ("{first} three four {third} shut the door", "+++++++++++++++", 7, 3),
    ("{first} shut the door {third} three four", "+++++++++++++++", 5, 2),
    ("{first} three four shut door {third} {second}", "+++++++++++++++", 8, 1),
    ("{first} three four {third} three four shut", "++++++++__+++++", 7, 3),
    ("{first} {second} five sticks six pick up", "++++++++++++++_", 11, 3),
    ("{first} {second} five six up sticks five six pick", "+++++++++++++++", 12, 1),
    ("{first} three four door {third} shut the", "+++++++__++++++", 7, 2),
    ("{first} three four shut the {third} door", "+++++++++_+++++", 9, 1),
    ("{first} three four shut the {third} the door", "+++++++++_+++++", 9, 1),
  )

  expect findings(three_lines, recital) == (signs, [(at, :skipped_words(count))])
}

test "there's no join if he then finishes, or if what he goes back for isn't what he left out" {
  recital = each(
    "{first} {second} five six up sticks {third}",
    "{first} three four {third} shut the door {third}",
    "{first} three four {third} one two buckle",
    "{first} three four shut door {third} the end",
    "{first} {second} five six um pick up",
    "{first} three four the door {second} {third} {second}",
  )

  expect findings(three_lines, recital).1.is_empty()
}

test "whichever words he puts off until after the end, there's one join, and it's where they were" {
  (all, edges) = (three_lines.words().list(), [0, 5, 10])
  for start in 0..all.size {
    for end in start + 1..all.size {
      recital = (all[..start] + all[end..] + all[start..end]).join(" ")
      [jump] = report_on(three_lines, recital).forks else panic("there should be one fork")

      // A jump that's within a word of being a skipped line may be read as one.
      at = edges.first_where(it => (it - start).abs() <= 1) else start
      lure = edges.first_where(it => (it - end).abs() <= 1) else end
      expect jump == Fork { at: start, lure: end } or jump == Fork { at, lure }
    }
  }
}

test "only the words that he goes back for make a join, and a part's end counts as the end" {
  text = Passage(rhyme_and_done)
  recital = "one buckle my shoe three four {third} shut the door"
  expect Report(text, Span { start: 0, end: 15 }, recital).forks == [Fork { at: 7, lure: 10 }]
}

test "stray spaces that spell a recital in which he goes back and stops short aren't word perfect" {
  expect findings("a\naa a-a-a\naaa:a", "a a aa.a a aa a a")
    == ("+++++++", [(1, :skipped_words(3))])
}
