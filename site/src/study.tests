import ./helpers { Bits, with_ampersands }

fn face(learning: Study) -> Text {
  learning.passage.whole().positions().map(at => learning.visible(at)).join("|")
}

test "a hinted word stays at its initial while the others fade" {
  var learning = Study("", Passage("one two three four five élan"))
  whole = learning.passage.whole()
  learning.finish_round(whole)
  expect face(learning) == "one|two|t|four|five|é" and learning.blanks(whole) == [2, 5]
  learning.hint(2)
  expect face(learning) == "one|two|th|four|five|é"
  learning.fill(2)
  learning.fill(5)
  learning.finish_round(whole)
  expect face(learning) == "one|t|t|four|f|"
  expect learning.percent_faded(whole) == 27
}

test "a second hint gives the word away, and it comes back" {
  var learning = Study("", Passage("one two three"))
  whole = learning.passage.whole()
  learning.finish_round(whole)
  learning.hint(2)
  learning.hint(2)
  expect face(learning) == "one|two|three" and learning.is_blank(2)
  learning.fill(2)
  learning.finish_round(whole)
  expect face(learning) == "one|t|three" and not learning.is_blank(2)
}

test "a round on one part leaves the rest alone" {
  var learning = Study("", Passage("one two three\nfour five six"))
  learning.finish_round(Span { start: 3, end: 6 })
  expect face(learning) == "one|two|three|four|five|s"
}

test "running on past the part that he's reciting leaves the rest alone" {
  var learning = Study("", Passage("one two three\nfour five six"))
  learning.finish_recital(
    Report(learning.passage, Span { start: 0, end: 3 }, "one two three four five")
  )
  expect face(learning) == "|||four|five|six"
}

test "a word that he typed from its initial has to be typed again once a recital blanks it" {
  var learning = Study("", Passage("one two three"))
  whole = learning.passage.whole()
  learning.finish_round(whole)
  learning.fill(2)
  learning.finish_recital(Report(learning.passage, whole, "one two three"))
  expect learning.blanks(whole) == [0, 1, 2]
}

test "two joins that an edit brings together become one" {
  var learning = Study("", Passage("a b c d e f g h"))
  for typed in ["a b", "a b x"] {
    learning.finish_recital(Report(learning.passage, learning.chosen, typed))
  }

  expect learning.joins.map(it => Int(it.fork.at)) == [2, 3]
  expect learning.revised("", Passage("a b d e f g h")).joins.map(it => Int(it.fork.at)) == [2]
}

type StanzaSize = Int where 16 <= it <= 19
type StanzaSizes = List<StanzaSize> where 1 <= it.size <= 4

fn stanzas(sizes: [StanzaSize]) -> Passage {
  written = List.filled_by(sizes.size, n => List.filled_by(sizes[n], i => "w{n}x{i}").join(" "))
  Passage(written.join("\n\n"))
}

test "however stanzas are lengthened, shortened, added or cut, he stays on the one he chose" (
  before: StanzaSizes,
  after: StanzaSizes,
) {
  var learning = Study("", stanzas(before))
  edited = stanzas(after)
  expect learning.revised("", edited).chosen == edited.whole()
  if before.size == 1 { return }
  for n, part in stanzas(before).parts() {
    learning.choose(part)
    expect learning.revised("", edited).chosen == (edited.parts().get(n) else edited.whole())
  }
}

// Turns each "#" into an "&" that's cut as punctuation, which is how the page used to save it.
fn saved_before(learning: Study) -> Study {
  json.try_decode<Study>(json.encode(learning).replace("#", "&")) else panic("it was just written")
}

test "an old passage gains its “&”s afresh, and every other word keeps its own record" (
  pasted: Bits,
  recital: Bits,
  choice: u8,
) {
  text = "m & {with_ampersands(pasted)}"
  var before = Study("Toast", Passage(text.replace("&", "#")))
  before.finish_recital(Report(before.passage, before.chosen, with_ampersands(recital)))
  for join in copy before.joins { before.drill(join.fork, true) }
  before.hint(choice % before.passage.size())
  before.prompt(choice / 2 % before.passage.size())
  before.draft = "m and"

  fresh = saved_before(before).cut_afresh() else panic("it has an “&”")
  expect fresh.passage == Passage(text) and fresh.cut_afresh() is none
  expect (fresh.title, fresh.draft, fresh.chosen)
    == (before.title, before.draft, fresh.passage.whole())
  kept = fresh.chosen.positions().filter(at => fresh.passage.words[at].letters != "&")
  expect kept.map(at => fresh.memories[at]) == before.memories
  expect kept.map(at => fresh.turns[at]) == before.turns
  expect fresh.prompted == before.prompted.map(at => kept[at])
  for at in fresh.chosen.positions() {
    expect kept.has(at) or (fresh.memories[at] == Memory(at) and fresh.turns[at] == Turn {})
  }

  old_place = fresh.chosen.positions().map(place => Size(kept.count(at => at < place)))
  expect before.joins == fresh.joins.map(join => Join {
    fork: Fork { at: old_place[join.fork.at], lure: join.fork.lure.map(at => old_place[at]) },
    streak: join.streak,
  })
}

test "an old passage's join and chosen part take in an “&” that begins their line" {
  opening = "la ".repeat(16)
  var before = Study("", Passage("{opening}\n\n# so to bed\n# then to sleep"))
  before.choose(before.passage.parts()[1])
  before.finish_recital(Report(before.passage, before.chosen, "then to sleep"))
  fresh = saved_before(before).cut_afresh() else panic("it has an “&”")
  expect fresh.chosen == Span { start: 16, end: 24 }
  expect fresh.joins.map(it => it.fork) == [Fork { at: 16, lure: 20 }]
}

test "an old passage keeps its cut if its “&”s would take it over the limit" {
  expect saved_before(Study("", Passage("# {"la ".repeat(2499)}"))).cut_afresh()?.passage.size()
    == 2500
  expect saved_before(Study("", Passage("# {"la ".repeat(2500)}"))).cut_afresh() is none
}

const greeting = "Good evening, everyone. For those who don't know me"

test "only a title that's just the first five words would give them away" {
  expect Study(
    each("Good evening, everyone. For those", "Good Evening Everyone For Those"),
    Passage(greeting),
  ).is_named_by_opening()
  expect not Study(
    each("Toast", "Good evening", "Good evening, everyone. For those who", "🥂"),
    Passage(greeting),
  ).is_named_by_opening()
}

test "such a title follows an edit to those words, and any other is left as he typed it" {
  (before, edited) = (Passage(greeting), Passage(greeting.replace("evening", "day")))
  own = "Good Evening Everyone For Those"
  expect Study(own, before).revised(own, edited).title == "Good day, everyone. For those"
  expect Study(own, before).revised(own, Passage("{greeting} yet")).title == own
  expect Study(own, before).revised("Toast", edited).title == "Toast"
  expect Study("Toast", before).revised(own, edited).title == own
  expect Study("Good evening", before).revised("Good evening", edited).title == "Good evening"
}

test "an old passage with no title is still named by its opening once “&” is counted" {
  text = Passage("To Priya # Tom, our happy pair")
  fresh = saved_before(Study(text.opening(), text)).cut_afresh() else panic("it has an “&”")
  expect fresh.title == "To Priya & Tom, our" and fresh.is_named_by_opening()
}
