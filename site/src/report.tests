import ./fork { Kind }
import ./helpers {
  Beats, Bits, Verses, as_pasted, rhyme, signs, spelled_out, staged, staged_rhyme, typed_right,
  unstaged, with_ampersands,
}
import ./samples { Sample }
import ./spelling { Spelling }

// Its last line is a single word.
const rhyme_and_done = "{rhyme}\nDone."

const first = "one two buckle my shoe"
const second = "three four shut the door"
const third = "five six pick up sticks"

fn report_on(pasted: Str, recital: Str) -> Report {
  text = Passage(pasted)
  Report(text, text.whole(), recital)
}

fn findings(pasted: Str, recital: Str) -> (Text, List<(Int, Kind)>) {
  text = Passage(pasted)
  found = report_on(pasted, recital)
  (signs(found.verdicts), found.forks.map(it => (it.at, it.kind(text))))
}

test "a skipped line is one fork" {
  expect findings(rhyme_and_done, "{first} {third} done")
    == ("+++++.....++++++", [(5, :skipped_lines(1))])
  expect findings(rhyme_and_done, "{third} done") == ("..........++++++", [(0, :skipped_lines(2))])
  expect findings(rhyme_and_done, "one two {third} done")
    == ("++........++++++", [(2, :skipped_words(8))])
}

test "slips and typos aren't forks" {
  recital = "one two bukcle my boot three four um er shut door five up sticks done"
  expect findings(rhyme_and_done, recital) == ("++++x+++_++__+++", [])
  expect report_on(rhyme_and_done, recital).extras.get(7) == ["um", "er"]
}

test "stopping early is a fork" {
  expect findings(rhyme_and_done, "{first} {second} {third}")
    == ("+++++++++++++++.", [(15, :stopped)])
  expect findings(rhyme_and_done, "") == ("................", [(0, :stopped)])
}

test "going back for a line that he missed isn't another fork" {
  recital = each(
    "{first} {third} {second} done",
    "{first} five six pick {second} {third} done",
    "{first} {third} done {second}",
  )

  expect findings(rhyme_and_done, recital) == ("+".repeat(16), [(5, :skipped_lines(1))])
}

test "going round again is a fork, but starting a line again isn't" {
  expect findings(rhyme_and_done, "{first} {second} {first} {second} {third} done").1
    == [(10, :went_back)]
  expect findings(rhyme_and_done, "{first} three four shut {second} {third} done").1.is_empty()
}

test "a jump between similar phrases is found where they part" {
  text = Passage(Sample.toast.body)
  recital = "Good evening I'm Theo Nora's little brother When we were small she was the one who "
    + "drove all night with a pot of soup That one was free"
  [jump] = Report(text, text.parts()[0], recital).forks else panic("there should be one fork")
  other = jump.other_way(text) else panic("he didn't stop")
  expect jump.kind(text) == :similar_phrases and text.quote(other.shares) == "she was the one who"
  expect text.quote(jump.right_way(text).lead) == "When we were small, she was the one who"
  expect text.quote(jump.right_way(text).answer) == "checked under my"
  expect text.quote(other.lead) == "When I left home, she was the one who"
  expect other.is_answered_by(text, "Drove all night with")
  expect not other.is_answered_by(text, "drove all")
}

test "skipping any line of a sample leaves every other word right" {
  text = Passage(each(Sample.toast, Sample.poem, Sample.speech).body)
  for line in text.lines() {
    recital = text.lines().filter(it => it != line).map(it => text.quote(it)).join(" ")
    found = Report(text, text.whole(), recital)
    lost = text.whole().positions().filter(at => found.verdicts[at] != :right)
    expect found.count(it => it == :skipped) == line.size() and found.forks.size == 1
    expect lost.map(at => words.sound(text.words[at].letters))
      == text.sounds()[line.start..line.end]
  }
}

type Token = Int where 0 <= it <= 4
type Tokens = List<Token> where it.size <= 40

fn spell(tokens: Tokens) -> Text { tokens.map(n => ["a", "b", "c", "d", "\n"][n]).join(" ") }

test "every fork of any recital has something to drill" (
  pasted: Tokens,
  recital: Tokens,
  part: u8,
) {
  text = Passage("a {spell(pasted)}")
  span = text.lines()[part % text.lines().size]
  for found in Report(text, each(span, text.whole()), spell(recital)).forks {
    way = found.right_way(text)
    expect way.answer.size() > 0 and way.is_answered_by(text, text.quote(way.answer))
    expect found.lure != found.at and found.other_way(text)?.answer.size() != 0
  }
}

test "one last word only shows a jump from the middle of a line if it's the closing word" {
  expect findings(rhyme_and_done, "{first} {second} five six pick done") == ("+++++++++++++__+", [])
  expect findings(rhyme_and_done, "{first} three four shut sticks").0 == "++++++++x......."
}

test "a line that's skipped in the longest passage is found" {
  set_time_limit(120s)
  lines = List.filled_by(500, n => "line {n} of the poem\n")
  found = report_on(lines.join(""), (lines[..300] + lines[301..]).join(""))
  expect found.count(it => it == :right) == 2495 and found.forks == [Fork { at: 1500, lure: 1505 }]
}

test "he hasn't crossed a join that he jumped to, or that he only came back for" {
  expect report_on(rhyme_and_done, "{first} {third}").crosses(0)
  expect not report_on(rhyme_and_done, "{first} {third}").crosses(10)
  expect not report_on(rhyme_and_done, "{first} {third} {second}").crosses(5)
}

test "all that he says is right, however he punctuates it and whichever lines he skips" (
  verses: Verses,
) {
  said = verses.filter(it => not it.is_skipped)
  text = Passage(as_pasted(verses))
  found = Report(text, text.whole(), typed_right(said))
  credited = text.whole().positions().filter(at => found.verdicts[at] == :right)
  expect found.count(it => it is :wrong(_)) == 0 and found.extras.size == 0
  expect credited.map(at => text.sounds()[at]).join("")
    == said.map(it => it.written(_ => :closed)).join("")
}

test "the right letters are word perfect, unless a space stands for no mark" (verses: Verses) {
  careless = verses.map(verse => verse.written(it => it.typed)).join(" ")
  recital = each(typed_right(verses), careless)
  found = report_on(as_pasted(verses), recital)
  is_perfect =
    found.count(it => it != :right) == 0 and found.extras.size == 0 and found.forks.is_empty()
  expect is_perfect == (recital == typed_right(verses))
}

test "stray spaces that spell a recital in which he goes back and stops short aren't word perfect" {
  expect findings("a\naa a-a-a\naaa:a", "a a aa.a a aa a a")
    == ("+++++++", [(1, :skipped_words(3))])
}

const three_lines = "{first}\n{second}\n{third}"

test "if he ends by going back for what he left out, there's a join there, however few the words" {
  (recital, signs, at, count) = each(
    ("{first} three four {third} shut the door", "+++++++++++++++", 7, 3),
    ("{first} shut the door {third} three four", "+++++++++++++++", 5, 2),
    ("{first} three four shut door {third} {second}", "+++++++++++++++", 8, 1),
    ("{first} three four {third} three four shut", "++++++++__+++++", 7, 3),
    ("{first} {second} five sticks six pick up", "++++++++++++++_", 11, 3),
    ("{first} {second} five six up sticks five six pick", "+++++++++++++++", 12, 1),
    ("{first} three four door {third} shut the", "+++++++__++++++", 7, 2),
    ("{first} three four shut the {third} door", "+++++++++_+++++", 9, 1),
    ("{first} three four shut the {third} the door", "+++++++++_+++++", 9, 1),
  )

  expect findings(three_lines, recital) == (signs, [(at, :skipped_words(count))])
}

test "there's no join if he then finishes, or if what he goes back for isn't what he left out" {
  recital = each(
    "{first} {second} five six up sticks {third}",
    "{first} three four {third} shut the door {third}",
    "{first} three four {third} one two buckle",
    "{first} three four shut door {third} the end",
    "{first} {second} five six um pick up",
    "{first} three four the door {second} {third} {second}",
  )

  expect findings(three_lines, recital).1.is_empty()
}

test "whichever words he puts off until after the end, there's one join, and it's where they were" {
  (all, edges) = (three_lines.words().list(), [0, 5, 10])
  for start in 0..all.size {
    for end in start + 1..all.size {
      recital = (all[..start] + all[end..] + all[start..end]).join(" ")
      [jump] = report_on(three_lines, recital).forks else panic("there should be one fork")

      // A jump that's within a word of being a skipped line may be read as one.
      at = edges.first_where(it => (it - start).abs() <= 1) else start
      lure = edges.first_where(it => (it - end).abs() <= 1) else end
      expect jump == Fork { at: start, lure: end } or jump == Fork { at, lure }
    }
  }
}

test "only the words that he goes back for make a join, and a part's end counts as the end" {
  text = Passage(rhyme_and_done)
  recital = "one buckle my shoe three four {third} shut the door"
  expect Report(text, Span { start: 0, end: 15 }, recital).forks == [Fork { at: 7, lure: 10 }]
}

test "a drill takes the right answer however he punctuates it" (verses: Verses) {
  text = Passage(as_pasted(verses))
  for i, line in text.lines() {
    way = Fork { at: line.start, lure: none }.right_way(text)
    typed = typed_right(verses[i..i + 1])
    expect way.is_answered_by(text, typed) and way.words_missing(Spelling(text.words), typed) <= 0
  }
}

// The first of each is the one that's pasted.
const spellings: List<List<Text>> = [
  ["the"],
  ["Wi-Fi", "wifi", "wi fi", "w.i.f.i."],
  ["brother-in-law", "brotherinlaw", "brother inlaw"],
  ["coworker\n", "co-worker"],
  ["7:30", "7 30", "730", "7-30"],
]

// A word that's struck out is quoted as he typed it, which may be "730" or "7:30".
fn report_by_sound(pasted: Str, recital: Str) -> Report {
  var found = report_on(pasted, recital)
  found.verdicts = found.verdicts.map(it => if it is :wrong(typed) {
    Verdict.wrong(words.sound(typed))
  } else {
    it
  })

  for _, edit added in found.extras { added = added.map(it => words.sound(it)) }
  found
}

test "any recital, however faulty, gets the report that the pasted spelling does" (
  pasted: Tokens,
  recital: Tokens,
  choice: u8,
) {
  text = (pasted + [0, 1, 2, 3, 4]).map(n => spellings[n][0]).join(" ")
  var respelled = ""
  for k, n in recital {
    respelled.add("{spellings[n][(k + choice) % spellings[n].size]} ")
  }

  expect report_by_sound(text, respelled)
    == report_by_sound(text, recital.map(n => spellings[n][0]).join(" "))
}

test "a mark in one place doesn't excuse a space in another" {
  pasted = "A well-known man is well known here"
  expect findings(pasted, "a well known man is wellknown here").0 == "+++++x_+"
  expect findings("At 7:30 we had 730 guests", "at 7:30 we had 7 30 guests").0 == "++++x+"
}

test "a jump between similar phrases is found after a word that could be read in two ways" {
  pasted = "At six she rang at 2 a.m. crying.\nAt ten she rang at 2 a.m. laughing.\nI am glad."
  recital = "at six she rang at 2 {each("a.m.", "a m", "am")} laughing i am glad"
  expect findings(pasted, recital) == ("++++++++.........++++", [(8, :similar_phrases)])
}

test "a word that could be read in two ways is right beside a slip and a skipped line" {
  pasted = "I am told.\nShe rang me.\n2 a.m. it was."
  expect findings(pasted, "i am told two {each("a.m.", "am")} it was").0 == "+++...x++++"
}

test "a typo is forgiven however he punctuates the word" {
  pasted = "My coworker saw the battle-field, and the battlefield saw her."
  recital = "my co-wroker saw the battlefeild and the battlefeild saw her"
  expect findings(pasted, recital) == ("+".repeat(11), [])
}

test "a line that he said exactly isn't taken for a typo of the one that he skipped" {
  expect findings("They reign.\nThey re-sign.", "they re-sign")
    == ("..+++", [(0, :skipped_lines(1))])
  expect findings("m.mammm\nm\nm-m.m-m", "m m.mm:m").0 == "..+++++"
}

test "many skipped lines aren't taken for a dropped last word" {
  pasted = "p q r s a\np\nx\nq\nx\nr\nx\ns\nx\na a"
  expect findings(pasted, "p q r s a a").0 == ".....+.+.+.+.++"
}

test "each run of skipped lines is one fork, and there's no other" (verses: Verses) {
  found = report_on(as_pasted(verses), typed_right(verses.filter(it => not it.is_skipped)))
  starts = found.span.positions().filter(at => {
    found.verdicts[at] == :skipped and (at == 0 or found.verdicts[at - 1] != :skipped)
  })

  expect found.forks.map(it => Int(it.at)) == starts
}

test "if he's right so far, he's prompted for the very next word" (verses: Verses, choice: u8) {
  text = Passage(as_pasted(verses))
  span = Span { start: text.lines()[choice % verses.size].start, end: text.size() }
  for end in span.start..=span.end {
    expect place_reached(text, span, text.text(Span { start: span.start, end })) == end
  }
}

test "the prompter follows him past a skipped line or a wrong word" {
  (typed, place) = each(("{first} five six", 12), ("one two tie", 3), ("{first} um", 5))
  text = Passage(rhyme_and_done)
  expect place_reached(text, text.whole(), typed) == place
}

test "a typo is forgiven after a skipped line that's like its own" {
  vows = "I promise to love\nI promise to listen\nI promise to cherish\nCheers to you"
  expect findings(vows, "i promise to love i promise to cheirsh cheers to you")
    == ("++++....+++++++", [(4, :similar_phrases)])
}

test "a typo is forgiven beside a dropped or an extra word" {
  expect findings(first, "one bukcle my shoe").0 == "+_+++"
  expect findings(first, "one two {each("um bukcle", "bukcle um")} my shoe").0 == "+++++"
}

// The first of each is the one that's pasted.
const typos: List<List<Text>> = [
  ["to"],
  ["promise", "promsie", "promse"],
  ["listen\n", "lisen"],
  ["cherish\n", "cheirsh", "cherrish"],
  ["always", "allways"],
]

test "a forgiven typo changes no verdict and no fork, however faulty the recital" (
  pasted: Tokens,
  recital: Tokens,
  choice: u8,
) {
  text = (pasted + [0, 1, 2, 3, 4]).map(n => typos[n][0]).join(" ")
  var hasty = ""
  for k, n in recital { hasty.add("{typos[n][(k + choice) % typos[n].size]} ") }
  expect findings(text, hasty) == findings(text, recital.map(n => typos[n][0]).join(" "))
}

test "a skipped line and one slip anywhere in the toast cost no other word" {
  set_time_limit(120s)
  text = Passage(Sample.toast.body)
  for line in text.lines() {
    said =
      text.whole().positions().filter(at => not line.has(at)).map(at => copy text.words[at].letters)
    for k in 0..said.size {
      for instead in ["", "oops"] {
        found =
          Report(text, text.whole(), "{said[..k].join(" ")} {instead} {said[k + 1..].join(" ")}")
        expect found.count(it => it == :right) == said.size - 1 and found.forks.size == 1
        expect found.count(it => it is :wrong(_) | :dropped) <= 1
      }
    }
  }
}

test "the last word is right after a skipped line and a wrong word" {
  pasted = "Tom came to stay.\nHe ate all the biryani.\nWi-Fi fixed."
  expect findings(pasted, "tom came to stay hifi fixed")
    == ("++++.......+", [(4, :skipped_words(7))])
}

test "a last word that's right where he is isn't taken for the closing one" {
  pasted = "We love you dearly, both of you.\nSo here is to you."
  expect findings(pasted, "we love you") == ("+++.........", [(3, :stopped)])
}

// The first of each is the one that's pasted.
const closings: List<List<Text>> = [["Cheers!", "cheers", "cheres"], ["Wi-Fi", "wifi", "wi fi"]]

test "whatever he says before it, the closing word of a part or a passage is right" (
  pasted: Tokens,
  recital: Tokens,
  later: Tokens,
) {
  closing = closings[each(0, 1)]
  part = "a {spell(pasted)} {closing[0]}\n"
  span = Passage(part).whole()
  typed = "{spell(recital)} {closing[each(1, 2)]}"
  found = Report(Passage(part + each("", spell(later))), span, typed)
  expect found.verdicts[span.end - 1] == :right and found.forks.all(it => it.lure is not none)
}

test "a closing word is right even if it could be read in two ways" {
  (closing, typed, signs) = each(("a.m.", "am", "++"), ("coworker", "co-worker", "+"))
  pasted = "I am here.\nWe co wrote it all.\nEach worker knew my {closing}"
  expect findings(pasted, "i am here we {typed}")
    == ("++++........{signs}", [(4, :skipped_words(8))])
}

test "a closing word that he has already said is blamed like any other" {
  expect findings(rhyme_and_done, "{first} {third} done three four done").0 == "+++++++x..++++++"
  expect report_on(rhyme_and_done, "{first} {second} {third} done done").extras.size == 1
}

test "a typo that's forgiven where he is isn't taken for the closing word" {
  expect findings("You are my friend and guide.\nHe is a fiend", "you are my fiend").0
    == "++++......"
}

test "the closing word is the chosen part's, and not that of a later part" {
  text = Passage(rhyme_and_done)
  span = Span { start: 0, end: 10 }
  expect signs(Report(text, span, "one two door").verdicts) == "++.......+......"
  expect signs(Report(text, span, "one two done").verdicts) == "++x............."
}

test "the prompter doesn't take the closing word for a jump" {
  text = Passage(rhyme_and_done)
  expect place_reached(text, text.whole(), "one two done") == 3
}

test "any recital, however faulty, gets the same report with “&” as with “and”" (
  pasted: Bits,
  recital: Bits,
) {
  (text, typed) = ("m {with_ampersands(pasted)}", with_ampersands(recital))
  expect report_by_sound(text, typed)
    == report_by_sound("m {spelled_out(pasted)}", spelled_out(recital))
}

test "a drill takes “&” and “and” for each other" (pasted: Bits) {
  text = Passage("m {each(with_ampersands(pasted), spelled_out(pasted))}")
  way = Fork { at: 0, lure: none }.right_way(text)
  typed = "m {each(with_ampersands(pasted), spelled_out(pasted))}"
  expect way.is_answered_by(text, typed) and way.words_missing(Spelling(text.words), typed) <= 0
}

test "a direction is ignored in its brackets, and is extra without them" {
  for recital in ["{first} {second} {third}", "{first} [stamp] {second} {third}", staged_rhyme] {
    expect findings(staged_rhyme, recital) == ("+++++++++++++++", [])
    expect report_on(staged_rhyme, recital).extras.is_empty()
  }

  recital = "{first} {second} pause {third}"
  expect findings(staged_rhyme, recital) == ("+++++++++++++++", [])
  expect report_on(staged_rhyme, recital).extras.values() == [["pause"]]
}

test "a direction inside a word can be left unsaid too" {
  recital = each("unbelievable wellknown", "un believable well-known", "un[x]believable well known")
  expect findings("un[beat]believable, well-[a wink]known", recital) == ("++++", [])
}

test "directions on either side change nothing of how a recital went" (
  pasted: Beats,
  typed: Beats,
) {
  for recital in [pasted, typed] {
    plain = report_on(unstaged(pasted), unstaged(recital))
    expect report_on(staged(pasted), unstaged(recital)) == plain
    expect report_on(staged(pasted), staged(recital)) == plain
  }

  expect report_on(staged(pasted), unstaged(pasted)).verdicts.all(it => it == :right)
}

type Few = Int where 0 <= it <= 3
type Endings = List<Few> where 1 <= it.size <= 4

test "lines further on that begin the same way don't change the prompt after a skip" (
  endings: Endings,
  typed: Few,
  slips: Few,
) {
  opening: List<Text> = ["we", "all", "know", "that"]
  lines = List.filled_by(endings.size, n => {
    (opening + List.filled_by(endings[n], i => "w{n}x{i}")).join(" ")
  })

  recital = "good evening {opening[..typed + 1].join(" ")} {"oops ".repeat(slips)}"
  places = [lines[..1], lines[..]].map(kept => {
    filler = "la la la la la la la la"
    text = Passage("good evening\nhello there\n{kept.join("\n{filler}\n")}\n{filler}")
    place_reached(text, text.whole(), recital)
  })

  expect places[1] == places[0] and (slips > 0 or places[0] == 5 + typed)
}

test "if he goes back to a refrain, the prompter takes the latest" {
  text = Passage("a\nwe all know that\nb\nwe all know that\nc d e f g")
  expect place_reached(
    text,
    text.whole(),
    "a we all know that b we all know that c d e we all know",
  ) == 9
}
