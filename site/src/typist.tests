import ./helpers {
  Beats, Bits, Verses, as_pasted, spelled_out, staged, type_recital, typed_right, unstaged,
  with_ampersands,
}
import ./memory { Outcome }
import ./passage { Passage }
import ./samples { Sample }
import ./turn { Turn }

fn faded(pasted: Str, rounds: Int) -> Study {
  var learning = Study("", Passage(pasted))
  for _ in 0..rounds { learning.finish_round(learning.passage.whole()) }
  learning
}

// Types `keys` one at a time, and returns the typist as each of them left it.
fn key_in(edit learning: Study, keys: Str) -> List<Typist> {
  var typist = Typist {}, history = List<Typist>()
  for key in keys.chars {
    typist.enter(edit learning, learning.passage.whole(), "{typist.text}{key}")
    history.push(typist)
  }

  history
}

// Fades every third word, types a key at a time, and returns how those words went and what's left.
fn typing(pasted: Str, keys: Str) -> (List<Outcome>, Text) {
  var learning = faded(pasted, 1)
  blanks = learning.blanks(learning.passage.whole())
  history = key_in(edit learning, keys)
  (blanks.map(at => learning.outcome(at)), history[history.size - 1].text)
}

const verse = "one two three,\nfour five six\nseven eight don't"

test "he can type just the missing words, or all of them" {
  keys = each("Three six dont ", "one two three, — four five-six seven eight don't! ")
  expect typing(verse, keys) == ([:cued, :cued, :cued], "")
}

test "a word isn't judged until it's finished" {
  expect typing(verse, "three six don'") == ([:cued, :cued, :untried], "don'")
}

test "typing on past a skipped line doesn't count against the words after it" {
  typed = typing(verse, "one two three seven eight don't ")
  expect typed == ([:cued, :missed, :untried], "seven eight don't ")
}

test "a word on show that's the same as the blank doesn't put him out of step" {
  keys = each("the time ", "the more the less my time ")
  expect typing("the more the less my time", keys) == ([:cued, :cued], "")
}

test "a word that he has already passed is wrong for the next blank" {
  expect typing(verse, "three two ") == ([:cued, :missed, :untried], "two ")
}

test "a word that filled the skipped line's blank isn't then missed in its own line" {
  alike = typing("We will go\nWe will go home again now", "we will go home ")
  expect alike == ([:cued, :untried, :untried], "home ")
}

test "skipping any line of a sample, at any stage, counts against no later word" {
  learning = faded(each(Sample.toast, Sample.poem).body, each(1, 2, 3))
  (text, whole) = (copy learning.passage, learning.passage.whole())
  for line in text.lines() {
    var tried = copy learning, typist = Typist {}
    recital = text.lines().filter(it => it != line).map(it => text.quote(it)).join(" ")
    typist.enter(edit tried, whole, "{recital} ")
    expect not tried.turns[line.end..].any(it => it.has_erred)
  }
}

test "typing it all fills every blank with no miss, however he punctuates it" (verses: Verses) {
  var learning = faded(as_pasted(verses), each(1, 2, 3))
  history = key_in(edit learning, "{typed_right(verses)} ")
  expect history.all(it => it.wrong_word is none)
  expect learning.blanks(learning.passage.whole()).is_empty() and history.last()?.text == ""
  expect not learning.turns.any(it => it.has_erred)
}

test "a closed-up word fills a blank that's only a part of it" {
  keys = each("wifi today ", "fi today ", "the wifi is down today ")
  expect typing("The Wi-Fi is down today", keys) == ([:cued, :cued], "")
}

test "a part of a word that the passage hyphenates is taken as soon as the next begins" {
  expect typing("He fixed Wi-Fi", "wi-f") == ([:cued], "f")
}

test "the start of a word waits for the rest, and is a miss if that's wrong" {
  expect typing("Ask my coworker", "co-w") == ([:untried], "co-w")
  expect typing("Ring at 7:30", "7 ") == ([:untried], "7 ")
  expect typing("Ask my coworker", each("co ", "co-pilot ")).0 == [:missed]
  expect typing("Ring at 7:30", "7 45 ") == ([:missed], "7 45 ")
}

test "a blank that's also the start of a word on show doesn't put him out of step" {
  keys = each("7 30 or 7 on the dot ", "7 dot ")
  expect typing("7:30 or 7 on the dot", keys) == ([:cued, :cued], "")
  expect typing("7:30 or 7", "7 ") == ([:cued], "")
}

test "after a skipped line, a word from the blank's line is no miss however he punctuates it" {
  keys = "we will go {each("wifi", "co-worker", "7 30")} "
  expect typing("We will go\nWe will go Wi-Fi coworker 7:30", keys).0[1] == :untried
}

test "the reading that ends the round is the one that's taken, of several" {
  typed = typing("7 a a-m 7\nm.7:7 m7\nm", "7 a a.m:7 m-7-7 m7 m ")
  expect typed == ([:cued, :cued, :cued], "")
}

const echoing = "she you will I\none and who\none and\nlove will love we home"

test "a line that filled the skipped line's blanks isn't missed when he goes on to the next" {
  (keys, left) = each(
    ("she you will I one and love will love we home ", "love will love we home "),
    ("will and love ", "love "),
  )

  expect typing(echoing, keys) == ([:cued, :cued, :untried, :untried], left)
}

test "a wrong word is still a miss if no skipped line explains it" {
  // To get to "we", he'd have had to pass over the blank before it.
  keys = "{each("she you will I one and", "will and")} {each("oops", "we", "she")} "
  expect typing(echoing, keys).0 == [:cued, :cued, :missed, :untried]
}

// Types `keys` one at a time, and returns the numbers of the lines that then have a miss.
fn lines_missed(take learning: Study, keys: Str) -> List<Int> {
  _ = key_in(edit learning, keys)
  missed = learning.passage.whole().positions().filter(at => learning.turns[at].has_erred)
  missed.map(at => learning.passage.line_number(at))
}

test "a respelled word that a skipped line's blank cuts in two is no miss" {
  expect lines_missed(faded("m\nmm:m\n7", 3), "m.mm 7 ").is_empty()
  expect lines_missed(faded("7\nm\n7.7-m 7\nm7", 1), "7 7-7 m 7 m7 ").is_empty()
}

test "only a skipped line gets a miss, however he punctuates the rest" (verses: Verses) {
  keys = "{typed_right(verses.filter(it => not it.is_skipped))} "
  var learning = faded(as_pasted(verses), each(1, 2, 3))
  if each(false, true) { type_recital(edit learning, as_pasted(verses)) }

  expect lines_missed(learning, keys).all(number => verses[number - 1].is_skipped)
}

test "only a skipped line gets a miss, in every passage of four short lines" {
  set_time_limit(120s)
  shapes = each(["a", "b", "a b", "b a a"], ["an", "be", "an be", "be an an"])
  (rounds, types_all) = (each(1, 2, 3), each(true, false))
  for choice in 0..256 {
    learning = faded([1, 4, 16, 64].map(unit => shapes[choice / unit % 4]).join("\n"), rounds)
    text = learning.passage
    for skipped in [[1, 1], [2, 2], [3, 3], [1, 2], [1, 3], [2, 3]] {
      said = text.whole().positions().filter(at => not skipped.has(text.line_number(at)))
      typed = said.filter(at => types_all or learning.is_blank(at))
      keys = typed.map(at => "{text.words[at].letters} ").join("")
      expect lines_missed(learning, keys).all(number => skipped.has(number))
    }
  }
}

test "a wrong word at the end of the longest passage is a miss" {
  set_time_limit(120s)
  lines = List.filled_by(500, n => "line {n} of the poem\n")
  var learning = faded(lines.join(""), 1), typist = Typist {}
  whole = learning.passage.whole()
  typist.enter(edit learning, whole, "{lines[..499].join(" ")} oops ")
  expect whole.positions().filter(at => learning.turns[at].has_erred) == [2495]
}

test "a word that isn't in the passage is always a miss" (verses: Verses, choice: u8) {
  (learning, said) = (faded(as_pasted(verses), 3), choice % verses.size)
  expect lines_missed(learning, "{typed_right(verses[..said])} oops ") == [said + 1]
}

test "passing over a word of one letter is no miss while its initial shows" {
  expect typing("This is a very big day", "day ") == ([:untried, :untried], "day ")
}

test "a word that he recites and then misses again in the same round is shaky again" {
  var learning = faded("one two three", 1), typist = Typist {}
  whole = learning.passage.whole()
  typist.enter(edit learning, whole, "oops ")
  type_recital(edit learning, "one two three")
  expect not learning.memories[2].is_shaky
  typist = Typist {}
  typist.enter(edit learning, whole, "one two oops ")
  expect learning.memories[2].is_shaky
}

type LineSize = Int where 1 <= it <= 6
type LineSizes = List<LineSize> where 1 <= it.size <= 4

// With no word twice, a skipped line can't have filled any blank but its own.
test "where no word is repeated, a wrong word is a miss, unless it begins the line again" (
  sizes: LineSizes,
) {
  lines = List.filled_by(sizes.size, n => List.filled_by(sizes[n], i => "w{n}{i}").join(" "))
  learning = faded(lines.join("\n"), each(1, 2, 3))
  (text, whole) = (copy learning.passage, learning.passage.whole())
  for blank in learning.blanks(whole) {
    for origin, guess in text.words {
      var tried = copy learning, typist = Typist {}
      keys = "{text.quote(Span { start: 0, end: blank })} {guess.letters} "
      typist.enter(edit tried, whole, keys)
      missed = whole.positions().filter(at => tried.turns[at].has_erred)
      is_harmless = origin == blank or origin == text.line_around(blank).start
      expect if is_harmless { missed.is_empty() } else { missed == [blank] }
    }
  }
}

test "changing the word that's held never adds a miss" (verses: Verses) {
  var learning = faded(as_pasted(verses), each(1, 2, 3)), typist = Typist {}
  whole = learning.passage.whole()
  typist.enter(edit learning, whole, "{typed_right(verses.filter(it => not it.is_skipped))} ")
  held = copy (typist.wrong_word else return)
  (field, before) = (copy typist.text, copy learning.turns)
  for at in 0..=held.size {
    // A letter beside the mark in "7:30" would cut the word in two, and the first part may be
    // right.
    changed = "{field[..at]}xx{field[at..]}"
    if words.split(changed).size != words.split(field).size { continue }
    typist.enter(edit learning, whole, changed)
    expect learning.turns == before
  }
}

test "“&” and “and” fill each other's blanks with no miss, wherever they stand" (bits: Bits) {
  ways = ["m {with_ampersands(bits)}", "m {spelled_out(bits)}"]
  var learning = faded(ways[each(0, 1)], each(1, 3))
  history = key_in(edit learning, "{ways[each(0, 1)].replace("\n", " ")} ")
  expect history.all(it => it.wrong_word is none)
  expect learning.blanks(learning.passage.whole()).is_empty()
  expect not learning.turns.any(it => it.has_erred)
}

test "each wrong word that's held is a miss when its turn comes, and no sooner" (sizes: LineSizes) {
  lines = List.filled_by(sizes.size, n => List.filled_by(sizes[n], i => "w{n}{i}").join(" "))
  var learning = faded(lines.join("\n"), each(1, 2, 3)), typist = Typist {}
  whole = learning.passage.whole()
  blanks = learning.blanks(whole)
  typist.enter(edit learning, whole, "oops ".repeat(blanks.size))
  for i, blank in blanks {
    expect whole.positions().filter(at => learning.turns[at].has_erred) == blanks[..i + 1]
    corrected = learning.passage.words[blank].letters + typist.text["oops".size..]
    typist.enter(edit learning, whole, corrected)
  }

  expect learning.blanks(whole).is_empty()
}

test "a direction that he types in its brackets neither fills a blank nor misses one" {
  pasted = "one two [three times over] three four five six"
  expect typing(pasted, "one two [three times ") == ([:untried, :untried], "[three times ")
  expect typing(pasted, each("{pasted} ", "three [a wink] six ", "three six "))
    == ([:cued, :cued], "")
  expect typing(pasted, "times ") == ([:missed, :untried], "times ")
}

test "a bracket that isn't closed is punctuation, at once or when he presses Enter" {
  expect typing("one two [three four", "[three ") == ([:cued], "")
  var learning = faded("[Stand] one two [three four", 1), typist = Typist {}
  typist.enter(edit learning, learning.chosen, "[three ", is_final: true)
  expect learning.outcome(2) == :cued
}

test "typing it all, with its directions or without, fills every blank with no miss" (
  beats: Beats,
) {
  var learning = faded(staged(beats), 3)
  _ = key_in(edit learning, "{each(staged(beats), unstaged(beats))} ".replace("\n", " "))
  expect learning.turns.all(it => it == Turn { is_filled: true })
}
