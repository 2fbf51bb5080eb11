import ./fork { Kind }
import ./helpers {
  Beats, Bits, Tokens, Verses, as_pasted, first, rhyme_and_done, second, signs, spell, spelled_out,
  staged, staged_rhyme, third, typed_right, unstaged, with_ampersands,
}
import ./samples { Sample }

pub fn report_on(pasted: Str, recital: Str) -> Report {
  text = Passage(pasted)
  Report(text, text.whole(), recital)
}

// A sign for each word's verdict, and the place and kind of each fork.
pub fn findings(pasted: Str, recital: Str) -> (Text, List<(Int, Kind)>) {
  text = Passage(pasted)
  found = report_on(pasted, recital)
  (signs(found.verdicts), found.forks.map(it => (it.at, it.kind(text))))
}

// Skipped lines.

test "skipping any line of a sample leaves every other word right" {
  text = Passage(each(Sample.toast, Sample.poem, Sample.speech).body)
  for line in text.lines() {
    recital = text.lines().filter(it => it != line).map(it => text.quote(it)).join(" ")
    found = Report(text, text.whole(), recital)
    lost = text.whole().positions().filter(at => found.verdicts[at] != :right)
    expect found.count(it => it == :skipped) == line.size() and found.forks.size == 1
    expect lost.map(at => words.sound(text.words[at].letters))
      == text.sounds()[line.start..line.end]
  }
}

test "a line that's skipped in the longest passage is found" {
  set_time_limit(120s)
  lines = List.filled_by(500, n => "line {n} of the poem\n")
  found = report_on(lines.join(""), (lines[..300] + lines[301..]).join(""))
  expect found.count(it => it == :right) == 2495 and found.forks == [Fork { at: 1500, lure: 1505 }]
}

test "a skipped line and one slip anywhere in the toast cost no other word" {
  set_time_limit(120s)
  text = Passage(Sample.toast.body)
  for line in text.lines() {
    said =
      text.whole().positions().filter(at => not line.has(at)).map(at => copy text.words[at].letters)
    for k in 0..said.size {
      for instead in ["", "oops"] {
        found =
          Report(text, text.whole(), "{said[..k].join(" ")} {instead} {said[k + 1..].join(" ")}")
        expect found.count(it => it == :right) == said.size - 1 and found.forks.size == 1
        expect found.count(it => it is :wrong(_) | :dropped) <= 1
      }
    }
  }
}

test "many skipped lines aren't taken for a dropped last word" {
  pasted = "p q r s a\np\nx\nq\nx\nr\nx\ns\nx\na a"
  expect findings(pasted, "p q r s a a").0 == ".....+.+.+.+.++"
}

test "the last word is right after a skipped line and a wrong word" {
  pasted = "Tom came to stay.\nHe ate all the biryani.\nWi-Fi fixed."
  expect findings(pasted, "tom came to stay hifi fixed")
    == ("++++.......+", [(4, :skipped_words(7))])
}

// Hyphens, full stops and colons.

test "all that he says is right, however he punctuates it and whichever lines he skips" (
  verses: Verses,
) {
  said = verses.filter(it => not it.is_skipped)
  text = Passage(as_pasted(verses))
  found = Report(text, text.whole(), typed_right(said))
  credited = text.whole().positions().filter(at => found.verdicts[at] == :right)
  expect found.count(it => it is :wrong(_)) == 0 and found.extras.size == 0
  expect credited.map(at => text.sounds()[at]).join("")
    == said.map(it => it.written(_ => :closed)).join("")
}

test "the right letters are word perfect, unless a space stands for no mark" (verses: Verses) {
  careless = verses.map(verse => verse.written(it => it.typed)).join(" ")
  recital = each(typed_right(verses), careless)
  found = report_on(as_pasted(verses), recital)
  is_perfect =
    found.count(it => it != :right) == 0 and found.extras.size == 0 and found.forks.is_empty()
  expect is_perfect == (recital == typed_right(verses))
}

// The first of each is the one that's pasted.
const spellings: List<List<Text>> = [
  ["the"],
  ["Wi-Fi", "wifi", "wi fi", "w.i.f.i."],
  ["brother-in-law", "brotherinlaw", "brother inlaw"],
  ["coworker\n", "co-worker"],
  ["7:30", "7 30", "730", "7-30"],
]

// A word that's struck out is quoted as he typed it, which may be "730" or "7:30".
fn report_by_sound(pasted: Str, recital: Str) -> Report {
  var found = report_on(pasted, recital)
  found.verdicts = found.verdicts.map(it => if it is :wrong(typed) {
    Verdict.wrong(words.sound(typed))
  } else {
    it
  })

  for _, edit added in found.extras { added = added.map(it => words.sound(it)) }
  found
}

test "any recital, however faulty, gets the report that the pasted spelling does" (
  pasted: Tokens,
  recital: Tokens,
  choice: u8,
) {
  text = (pasted + [0, 1, 2, 3, 4]).map(n => spellings[n][0]).join(" ")
  var respelled = ""
  for k, n in recital {
    respelled.add("{spellings[n][(k + choice) % spellings[n].size]} ")
  }

  expect report_by_sound(text, respelled)
    == report_by_sound(text, recital.map(n => spellings[n][0]).join(" "))
}

test "a mark in one place doesn't excuse a space in another" {
  pasted = "A well-known man is well known here"
  expect findings(pasted, "a well known man is wellknown here").0 == "+++++x_+"
  expect findings("At 7:30 we had 730 guests", "at 7:30 we had 7 30 guests").0 == "++++x+"
}

test "a word that could be read in two ways is right beside a slip and a skipped line" {
  pasted = "I am told.\nShe rang me.\n2 a.m. it was."
  expect findings(pasted, "i am told two {each("a.m.", "am")} it was").0 == "+++...x++++"
}

// Typos.

test "a typo is forgiven however he punctuates the word" {
  pasted = "My coworker saw the battle-field, and the battlefield saw her."
  recital = "my co-wroker saw the battlefeild and the battlefeild saw her"
  expect findings(pasted, recital) == ("+".repeat(11), [])
}

test "a line that he said exactly isn't taken for a typo of the one that he skipped" {
  expect findings("They reign.\nThey re-sign.", "they re-sign")
    == ("..+++", [(0, :skipped_lines(1))])
  expect findings("m.mammm\nm\nm-m.m-m", "m m.mm:m").0 == "..+++++"
}

test "a typo is forgiven after a skipped line that's like its own" {
  vows = "I promise to love\nI promise to listen\nI promise to cherish\nCheers to you"
  expect findings(vows, "i promise to love i promise to cheirsh cheers to you")
    == ("++++....+++++++", [(4, :similar_phrases)])
}

test "a typo is forgiven beside a dropped or an extra word" {
  expect findings(first, "one bukcle my shoe").0 == "+_+++"
  expect findings(first, "one two {each("um bukcle", "bukcle um")} my shoe").0 == "+++++"
}

// The first of each is the one that's pasted.
const typos: List<List<Text>> = [
  ["to"],
  ["promise", "promsie", "promse"],
  ["listen\n", "lisen"],
  ["cherish\n", "cheirsh", "cherrish"],
  ["always", "allways"],
]

test "a forgiven typo changes no verdict and no fork, however faulty the recital" (
  pasted: Tokens,
  recital: Tokens,
  choice: u8,
) {
  text = (pasted + [0, 1, 2, 3, 4]).map(n => typos[n][0]).join(" ")
  var hasty = ""
  for k, n in recital { hasty.add("{typos[n][(k + choice) % typos[n].size]} ") }
  expect findings(text, hasty) == findings(text, recital.map(n => typos[n][0]).join(" "))
}

// The closing word.

test "one last word only shows a jump from the middle of a line if it's the closing word" {
  expect findings(rhyme_and_done, "{first} {second} five six pick done") == ("+++++++++++++__+", [])
  expect findings(rhyme_and_done, "{first} three four shut sticks").0 == "++++++++x......."
}

test "a last word that's right where he is isn't taken for the closing one" {
  pasted = "We love you dearly, both of you.\nSo here is to you."
  expect findings(pasted, "we love you") == ("+++.........", [(3, :stopped)])
}

// The first of each is the one that's pasted.
const closings: List<List<Text>> = [["Cheers!", "cheers", "cheres"], ["Wi-Fi", "wifi", "wi fi"]]

test "whatever he says before it, the closing word of a part or a passage is right" (
  pasted: Tokens,
  recital: Tokens,
  later: Tokens,
) {
  closing = closings[each(0, 1)]
  part = "a {spell(pasted)} {closing[0]}\n"
  span = Passage(part).whole()
  typed = "{spell(recital)} {closing[each(1, 2)]}"
  found = Report(Passage(part + each("", spell(later))), span, typed)
  expect found.verdicts[span.end - 1] == :right and found.forks.all(it => it.lure is not none)
}

test "a closing word is right even if it could be read in two ways" {
  (closing, typed, signs) = each(("a.m.", "am", "++"), ("coworker", "co-worker", "+"))
  pasted = "I am here.\nWe co wrote it all.\nEach worker knew my {closing}"
  expect findings(pasted, "i am here we {typed}")
    == ("++++........{signs}", [(4, :skipped_words(8))])
}

test "a closing word that he has already said is blamed like any other" {
  expect findings(rhyme_and_done, "{first} {third} done three four done").0 == "+++++++x..++++++"
  expect report_on(rhyme_and_done, "{first} {second} {third} done done").extras.size == 1
}

test "a typo that's forgiven where he is isn't taken for the closing word" {
  expect findings("You are my friend and guide.\nHe is a fiend", "you are my fiend").0
    == "++++......"
}

test "the closing word is the chosen part's, and not that of a later part" {
  text = Passage(rhyme_and_done)
  span = Span { start: 0, end: 10 }
  expect signs(Report(text, span, "one two door").verdicts) == "++.......+......"
  expect signs(Report(text, span, "one two done").verdicts) == "++x............."
}

// “&”, and directions.

test "any recital, however faulty, gets the same report with “&” as with “and”" (
  pasted: Bits,
  recital: Bits,
) {
  (text, typed) = ("m {with_ampersands(pasted)}", with_ampersands(recital))
  expect report_by_sound(text, typed)
    == report_by_sound("m {spelled_out(pasted)}", spelled_out(recital))
}

test "a direction is ignored in its brackets, and is extra without them" {
  for recital in ["{first} {second} {third}", "{first} [stamp] {second} {third}", staged_rhyme] {
    expect findings(staged_rhyme, recital) == ("+++++++++++++++", [])
    expect report_on(staged_rhyme, recital).extras.is_empty()
  }

  recital = "{first} {second} pause {third}"
  expect findings(staged_rhyme, recital) == ("+++++++++++++++", [])
  expect report_on(staged_rhyme, recital).extras.values() == [["pause"]]
}

test "a direction inside a word can be left unsaid too" {
  recital = each("unbelievable wellknown", "un believable well-known", "un[x]believable well known")
  expect findings("un[beat]believable, well-[a wink]known", recital) == ("++++", [])
}

test "directions on either side change nothing of how a recital went" (
  pasted: Beats,
  typed: Beats,
) {
  for recital in [pasted, typed] {
    plain = report_on(unstaged(pasted), unstaged(recital))
    expect report_on(staged(pasted), unstaged(recital)) == plain
    expect report_on(staged(pasted), staged(recital)) == plain
  }

  expect report_on(staged(pasted), unstaged(pasted)).verdicts.all(it => it == :right)
}
