fn fit_all(typed: Str, pasted: Str) -> Fit {
  wanted = Spelling(words.split(pasted))
  fit_until(Spelling(words.split(typed)), 0, wanted, 0, it => it.words.end == wanted.size())
}

fn spells(typed: Str, pasted: Str) -> Bool {
  fit_all(typed, pasted).found()?.said.end == words.split(typed).size
}

expect spells(
  each("brotherinlaw", "brother in law", "brother-inlaw", "bro.therin:law"),
  "brother-in-law",
)

expect spells(each("730", "7 30", "7.30", "7-30", "73:0"), each("7:30", "7-30"))
expect spells(each("co-worker", "c.o.worker", "CO:WORKER"), "coworker")
expect spells("wifi", each("Wi\u{2010}Fi", "Wi\u{2011}Fi", "Wi\u{ad}Fi"))
expect spells("jackolantern", "jack-o’lantern") and spells("visavis", "vis-à-vis")

test "a space that stands for no mark still counts" {
  expect not spells("a part", "apart") and not spells("apart", "a part")
  expect not spells(each("bro therinlaw", "brotheri nlaw"), "brother-in-law")
  expect not spells("73 0", "7:30") and not spells("7 30", "730") and not spells("1 000", "1,000")
}

test "a dash, or a mark with something beside it, is no part of a word" {
  expect not spells(
    "gonow",
    each("go—now", "go–now", "go--now", "go- now", "go -now", "go. Now", "go-\nnow"),
  )
}

test "a typo is forgiven just where it would be in the pasted spelling" {
  expect spells(each("battlefeild", "batlefield", "batttlefeld"), "battle-field")
  expect spells("batteline", "battle-line") and spells("co-wroker", "coworker")
  expect not spells(each("wiifi", "wfii", "hifi", "wifis"), "Wi-Fi")
  expect not spells(each("battlesfield", "baattl e-field"), "battle-field")
}

test "a word is unfinished only where more of it could follow" {
  expect fit_all("co-", "coworker") == :unfinished and fit_all("7 ", "7:30") == :unfinished
  expect fit_all("co ", "coworker") == :wrong and fit_all(each("73 ", "7 45 "), "7:30") == :wrong
}

test "a word that has no sound still spells itself" {
  expect words.sound("\u{37a}").is_empty() and spells("a \u{37a} b", "a \u{37a} b")
}
