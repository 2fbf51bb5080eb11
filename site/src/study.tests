import ./helpers { Bits, prompt_word, type_recital, with_ampersands }

// The tests in study/ use these too.
const greeting = "Good evening, everyone. For those who don't know me"

fn face(learning: Study) -> Text {
  learning.passage.whole().positions().map(at => learning.visible(at)).join("|")
}

// Turns each "#" into an "&" that's cut as punctuation, which is how the page used to save it.
fn saved_before(learning: Study) -> Study {
  json.try_decode<Study>(json.encode(learning).replace("#", "&")) else panic("it was just written")
}

test "an old passage gains its “&”s afresh, and every other word keeps its own record" (
  pasted: Bits,
  recital: Bits,
  choice: u8,
) {
  text = "m & {with_ampersands(pasted)}"
  var before = Study("Toast", Passage(text.replace("&", "#")))
  type_recital(edit before, with_ampersands(recital))
  for join in copy before.joins { before.drill(join.fork, true) }
  before.hint(choice % before.passage.size())
  prompt_word(edit before, choice / 2 % before.passage.size())
  before.draft = "m and"

  fresh = saved_before(before).cut_afresh() else panic("it has an “&”")
  expect fresh.passage == Passage(text) and fresh.cut_afresh() is none
  expect (fresh.title, fresh.draft, fresh.chosen)
    == (before.title, before.draft, fresh.passage.whole())
  kept = fresh.chosen.positions().filter(at => fresh.passage.words[at].letters != "&")
  expect kept.map(at => fresh.memories[at]) == before.memories
  expect kept.map(at => fresh.turns[at]) == before.turns
  expect fresh.prompted == before.prompted.map(at => kept[at])
  for at in fresh.chosen.positions() {
    expect kept.has(at) or (fresh.memories[at] == Memory(at) and fresh.turns[at] == Turn {})
  }

  old_place = fresh.chosen.positions().map(place => Size(kept.count(at => at < place)))
  expect before.joins == fresh.joins.map(join => Join {
    fork: Fork { at: old_place[join.fork.at], lure: join.fork.lure.map(at => old_place[at]) },
    streak: join.streak,
  })
}

test "an old passage's join and chosen part take in an “&” that begins their line" {
  opening = "la ".repeat(16)
  var before = Study("", Passage("{opening}\n\n# so to bed\n# then to sleep"))
  before.choose(before.passage.parts()[1])
  type_recital(edit before, "then to sleep")
  fresh = saved_before(before).cut_afresh() else panic("it has an “&”")
  expect fresh.chosen == Span { start: 16, end: 24 }
  expect fresh.joins.map(it => it.fork) == [Fork { at: 16, lure: 20 }]
}

test "an old passage keeps its cut if its “&”s would take it over the limit" {
  expect saved_before(Study("", Passage("# {"la ".repeat(2499)}"))).cut_afresh()?.passage.size()
    == 2500
  expect saved_before(Study("", Passage("# {"la ".repeat(2500)}"))).cut_afresh() is none
}

test "only a title that's just the first five words would give them away" {
  expect Study(
    each("Good evening, everyone. For those", "Good Evening Everyone For Those"),
    Passage(greeting),
  ).is_named_by_opening()
  expect not Study(
    each("Toast", "Good evening", "Good evening, everyone. For those who", "🥂"),
    Passage(greeting),
  ).is_named_by_opening()
}

test "an old passage with no title is still named by its opening once “&” is counted" {
  text = Passage("To Priya # Tom, our happy pair")
  fresh = saved_before(Study(text.opening(), text)).cut_afresh() else panic("it has an “&”")
  expect fresh.title == "To Priya & Tom, our" and fresh.is_named_by_opening()
}
