import ./helpers { Verses, as_pasted, typed_right }
import ./memory { Outcome }
import ./passage { Passage }
import ./samples { Sample }

// Fades every third word, types a key at a time, and returns how those words went and what's left.
fn typing(pasted: Str, keys: Str) -> (List<Outcome>, Text) {
  var learning = Study("", Passage(pasted)), typist = Typist {}
  whole = learning.passage.whole()
  learning.finish_round(whole)
  blanks = learning.blanks(whole)
  for key in keys.chars { typist.enter(edit learning, whole, "{typist.text}{key}") }
  (blanks.map(at => learning.outcome(at)), typist.text)
}

const verse = "one two three,\nfour five six\nseven eight don't"

test "he can type just the missing words, or all of them" {
  keys = each("Three six dont ", "one two three, — four five-six seven eight don't! ")
  expect typing(verse, keys) == ([:cued, :cued, :cued], "")
}

test "a word isn't judged until it's finished" {
  expect typing(verse, "three six don'") == ([:cued, :cued, :untried], "don'")
}

test "typing on past a skipped line doesn't count against the words after it" {
  typed = typing(verse, "one two three seven eight don't ")
  expect typed == ([:cued, :missed, :untried], "seven eight don't ")
}

test "a word on show that's the same as the blank doesn't put him out of step" {
  keys = each("the time ", "the more the less my time ")
  expect typing("the more the less my time", keys) == ([:cued, :cued], "")
}

test "a word that he has already passed is wrong for the next blank" {
  expect typing(verse, "three two ") == ([:cued, :missed, :untried], "two ")
}

test "a word that filled the skipped line's blank isn't then missed in its own line" {
  alike = typing("We will go\nWe will go home again now", "we will go home ")
  expect alike == ([:cued, :untried, :untried], "home ")
}

test "skipping any line of a sample, at any stage, counts against no later word" {
  var learning = Study("", Passage(each(Sample.toast, Sample.poem).body))
  (text, whole) = (copy learning.passage, learning.passage.whole())
  for _ in 0..each(1, 2, 3) { learning.finish_round(whole) }
  for line in text.lines() {
    var tried = copy learning, typist = Typist {}
    recital = text.lines().filter(it => it != line).map(it => text.quote(it)).join(" ")
    typist.enter(edit tried, whole, "{recital} ")
    expect not tried.turns[line.end..].any(it => it.has_erred)
  }
}

test "typing it all fills every blank with no miss, however he punctuates it" (verses: Verses) {
  var learning = Study("", Passage(as_pasted(verses))), typist = Typist {}
  whole = learning.passage.whole()
  for _ in 0..each(1, 2, 3) { learning.finish_round(whole) }
  for key in "{typed_right(verses)} ".chars {
    typist.enter(edit learning, whole, "{typist.text}{key}")
    expect typist.wrong_word is none
  }

  expect learning.blanks(whole).is_empty() and typist.text == ""
  expect not learning.turns.any(it => it.has_erred)
}

test "a closed-up word fills a blank that's only a part of it" {
  keys = each("wifi today ", "fi today ", "the wifi is down today ")
  expect typing("The Wi-Fi is down today", keys) == ([:cued, :cued], "")
}

test "a part of a word that the passage hyphenates is taken as soon as the next begins" {
  expect typing("He fixed Wi-Fi", "wi-f") == ([:cued], "f")
}

test "the start of a word waits for the rest, and is a miss if that's wrong" {
  expect typing("Ask my coworker", "co-w") == ([:untried], "co-w")
  expect typing("Ring at 7:30", "7 ") == ([:untried], "7 ")
  expect typing("Ask my coworker", each("co ", "co-pilot ")).0 == [:missed]
  expect typing("Ring at 7:30", "7 45 ") == ([:missed], "7 45 ")
}

test "a blank that's also the start of a word on show doesn't put him out of step" {
  keys = each("7 30 or 7 on the dot ", "7 dot ")
  expect typing("7:30 or 7 on the dot", keys) == ([:cued, :cued], "")
  expect typing("7:30 or 7", "7 ") == ([:cued], "")
}

test "after a skipped line, a word from the blank's line is no miss however he punctuates it" {
  keys = "we will go {each("wifi", "co-worker", "7 30")} "
  expect typing("We will go\nWe will go Wi-Fi coworker 7:30", keys).0[1] == :untried
}

test "the reading that ends the round is the one that's taken, of several" {
  typed = typing("7 a a-m 7\nm.7:7 m7\nm", "7 a a.m:7 m-7-7 m7 m ")
  expect typed == ([:cued, :cued, :cued], "")
}
