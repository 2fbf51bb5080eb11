import test_tabs { BrowserTab, css, open_tab, wait }
import ../helpers {
  Beats, Bits, Verses, depths, fading, prompt_word, recite, results, rhyme, run_aloud, say, skip,
  staged, staged_rhyme, type_recital, unstaged, with_ampersands,
}

// What an older page took for punctuation, each with a stand-in that this one still does.
table OldMark | text: Str | stand_in: Str {
  ampersand   | "&"       | "#"
  bracket     | "["       | "<"
}

// A new passage, as it was saved by a page that took these marks for punctuation.
fn saved(pasted: Str, marks: [OldMark]) -> Study {
  var disguised = Text(pasted)
  for mark in marks { disguised = disguised.replace(mark.text, mark.stand_in) }
  var record = json.encode(Study("Toast", Passage(disguised)))
  for mark in marks { record = record.replace(mark.stand_in, mark.text) }
  read_back(record)
}

fn read_back(record: Str) -> Study {
  json.try_decode<Study>(record) else panic("it was just written")
}

fn opened(before: Study) -> Study {
  read_back(json.encode(before)).upgraded() else panic("it has an “&” or a direction")
}

fn forks(learning: Study) -> List<Fork> { learning.joins.map(it => it.fork) }

// Saved while “&” was punctuation.

test "an old passage gains its “&”s afresh, and every other word keeps its own record" (
  pasted: Bits,
  recital: Bits,
  choice: u8,
) {
  text = "m & {with_ampersands(pasted)}"
  var before = saved(text, [:ampersand])
  type_recital(edit before, with_ampersands(recital))
  for join in copy before.joins { before.drill(join.fork, true) }
  before.hint(choice % before.passage.size())
  prompt_word(edit before, choice / 2 % before.passage.size())
  before.draft = "m and"

  fresh = opened(before)
  expect fresh.passage == Passage(text) and fresh.upgraded() is none
  expect (fresh.title, fresh.draft, fresh.chosen)
    == (before.title, before.draft, fresh.passage.whole())
  kept = fresh.chosen.positions().filter(at => fresh.passage.words[at].letters != "&")
  expect kept.map(at => fresh.memories[at]) == before.memories
  expect kept.map(at => fresh.turns[at]) == before.turns
  expect fresh.prompted == before.prompted.map(at => kept[at])
  for at in fresh.chosen.positions() {
    expect kept.has(at) or (fresh.memories[at] == Memory(at) and fresh.turns[at] == Turn {})
  }

  old_place = fresh.chosen.positions().map(place => Size(kept.count(at => at < place)))
  expect before.joins == fresh.joins.map(join => Join {
    fork: Fork { at: old_place[join.fork.at], lure: join.fork.lure.map(at => old_place[at]) },
    streak: join.streak,
  })
}

test "an old passage's join and chosen part take in an “&” that begins their line" {
  opening = "la ".repeat(16)
  var before = saved("{opening}\n\n& so to bed\n& then to sleep", [:ampersand])
  before.choose(before.passage.parts()[1])
  type_recital(edit before, "then to sleep")
  fresh = opened(before)
  expect fresh.chosen == Span { start: 16, end: 24 }
  expect fresh.joins.map(it => it.fork) == [Fork { at: 16, lure: 20 }]
}

test "an old passage keeps its cut if its “&”s would take it over the limit" {
  expect opened(saved("& {"la ".repeat(2499)}", [:ampersand])).passage.size() == 2500
  expect saved("& {"la ".repeat(2500)}", [:ampersand]).upgraded() is none
}

test "an old passage with no title is still named by its opening once “&” is counted" {
  var before = saved("To Priya & Tom, our happy pair", [:ampersand])
  before.title = before.passage.opening()
  fresh = opened(before)
  expect fresh.title == "To Priya & Tom, our" and fresh.is_named_by_opening()
}

// Saved while directions were words.

test "an old passage loses its directions' words, and every other keeps its own record" (
  pasted: Beats,
  typed: Beats,
  choice: u8,
) {
  text = "[a] {staged(pasted)}"
  var before = saved(text, [:bracket])
  type_recital(edit before, unstaged(typed))
  before.hint(choice % before.passage.size())
  prompt_word(edit before, choice / 2 % before.passage.size())
  before.set_draft("m a")
  fresh = opened(before)
  expect fresh.passage == Passage(text) and fresh.upgraded() is none
  expect (fresh.title, fresh.draft, fresh.chosen)
    == (before.title, before.draft, fresh.passage.whole())

  var kept = List<Int>(), so_far = ""
  for at, word in before.passage.words {
    so_far.add(word.before)
    if not (so_far.cut_last(']').1 else so_far[..]).has('[') { kept.push(at) }
    so_far.add(word.after)
  }

  expect fresh.memories == kept.map(at => before.memories[at])
  expect fresh.turns == kept.map(at => before.turns[at])
  expect fresh.prompted == before.prompted.filter_map(at => kept.find(at).map(it => Int(it)))
}

test "a join that was only over a direction goes, even if that's like the words beside it" {
  pasted = each(
    staged_rhyme,
    "[Tap the glass and wait] Good evening",
    "Good night [raise the glass and sit]",
    "Raise a glass\n[Look at Tom and smile] Look at him now",
    "Raise a glass to Tom [Turn slowly to Tom] and then sit down",
    "Raise a glass [Cheers, and wait for them] Cheers",
  )

  var before = saved(pasted, [:bracket])
  type_recital(edit before, Passage(pasted).quote(Passage(pasted).whole()))
  expect before.joins.size == 1 and opened(before).joins.is_empty()
}

test "a join over words that are said is kept, with its drills" {
  (recital, fork) = each(
    ("one two buckle my shoe five six pick up sticks", Fork { at: 5, lure: 10 }),
    ("one two buckle my shoe", Fork { at: 5, lure: none }),
    (
      "one two buckle my shoe stamp your foot pause five six pick up sticks",
      Fork { at: 5, lure: 10 },
    ),
  )

  var before = saved(staged_rhyme, [:bracket])
  type_recital(edit before, recital)
  before.drill(before.joins[0].fork, true)
  expect opened(before).joins == [Join { fork, streak: 1 }]
}

test "a jump to a direction at the very end becomes a stop" {
  var before = saved("{rhyme}\n[bow]", [:bracket])
  run_aloud(edit before, say + say + skip + say)
  expect forks(opened(before)) == [Fork { at: 10, lure: none }]
}

test "stopping at a direction that ends a part is only a join if he was to go on" {
  (part, long) = ("la ".repeat(16), "[{"wait ".repeat(20)}]")
  var whole = saved("{part}\n{long}\n\n{rhyme}", [:bracket]), first = copy whole
  first.choose(first.passage.parts()[0])
  type_recital(edit whole, part)
  type_recital(edit first, part)
  expect forks(opened(whole)) == [Fork { at: 16, lure: none }]
  expect first.joins.size == 1 and opened(first).joins.is_empty()
  expect opened(first).chosen == Span { start: 0, end: 16 }
}

test "a run that left the directions unsaid comes to what it would now" (verses: Verses) {
  var pasted = "[Stand up]", steps = copy skip, said_steps = List<Step>()
  for n, verse in verses {
    line_steps = if verse.is_skipped { skip } else { say }
    pasted.add("\nw{n} x{n}")
    steps.extend(line_steps)
    said_steps.extend(line_steps)
    if verse.first == :a {
      pasted.add("\n[pause]")
      steps.extend(skip)
    }
  }

  var before = saved(pasted, [:bracket]), now = Study("Toast", Passage(pasted))
  run_aloud(edit before, steps)
  run_aloud(edit now, said_steps)
  expect opened(before).joins == now.joins
  expect depths(opened(before)) == depths(now)
}

test "a run that was under way counts, and the time of the last full one is kept" {
  var before = saved(staged_rhyme, [:bracket])
  run_aloud(edit before, say + say + say + say)
  run_aloud(edit before, say + say + skip)
  _ = before.advance_run(:prompt)
  fresh = opened(before)
  expect fresh.aloud is none and fresh.full_run_time == 8s and fresh.joins.is_empty()
  expect fresh.memories.find_where(it => it.slips > 0) == 10
}

test "an old default title loses its direction" {
  var before = saved("[Tap the glass] Good evening, everyone, and welcome to Soho.", [:bracket])
  before.title = "[Tap the glass] Good evening,"
  fresh = opened(before)
  expect fresh.title == "Good evening, everyone, and welcome" and fresh.is_named_by_opening()
}

test "an old passage that's only a direction is left as it was" {
  expect saved("[pause]", [:bracket]).upgraded() is none
}

// Opened on the page.

fn open_saved(record: Str) -> BrowserTab {
  tab = open_tab("/?passage=old")
  tab.store_file("passages/old", record.bytes)
  tab.reload()
  tab
}

// The very bytes that the first page saved, after two recitals that were word perfect. They have
// none of the fields that have been added since.
fn saved_with_three_words() -> Text {
  word = `{"stage":"blank","wait":0,"was_recalled":true,"slips":0,"is_shaky":false}`
  turn = `{"help":"unaided","has_erred":false,"is_filled":false}`
  `{"title":"To Priya & Tom!","passage":{"words":[{"before":"","letters":"To","after":" "},`
    + `{"before":"","letters":"Priya","after":" & "},{"before":"","letters":"Tom","after":"!"}],`
    + `"line_starts":[0]},"memories":[`
    + "{word},{word},{word}],\"turns\":[{turn},{turn},{turn}],"
    + `"chosen":{"start":0,"end":3},"draft":"","prompted":[],"joins":[]}`
}

test "a passage that was saved before “&” was a word gains it, and keeps its progress"
    with test_tabs {
  tab = open_saved(saved_with_three_words())
  expect tab.texts(css(".word")) == ["", "", "&", ""] and tab.is_focused("The missing word")
  expect fading(tab) == [1, 0, 0, 3]
  expect tab.texts(css("h1")) == ["Your passage"]
  recite(tab, "to priya and tom")
  expect tab.texts(css("h2, #marked")) == ["Word perfect!", "To Priya & Tom!"]
  tab.reload()
  expect fading(tab) == [0, 0, 1, 3]
}

test "a passage that was saved before there were runs keeps its progress through one"
    with test_tabs {
  tab = open_saved(saved_with_three_words().replace(" & ", ", "))
  for button in ["Aloud", "Start", "Show the line", "Tom", "Next"] { tab.click(button) }
  expect fading(tab) == [0, 1, 0, 2]
}

test "a passage gains its “&” too if it's saved by a tab that still has the old page"
    with test_tabs {
  tab = open_tab("/?passage=old")
  tab.store_file("passages/old", saved_with_three_words().bytes)
  wait(1s)
  expect tab.texts(css(".word")) == ["", "", "&", ""]
}

test "a passage that was saved while directions were words loses them, and their join"
    with test_tabs {
  var before = saved(staged_rhyme, [:bracket])
  type_recital(edit before, rhyme)
  expect depths(before) == "2222200022222022222"
  expect before.joins.size == 1
  tab = open_saved(json.encode(before))
  expect fading(tab) == [0, 0, 15, 0]
  expect tab.is_visible("Joins") and tab.is_focused("The missing word")
  tab.click("Card")
  expect tab.is_visible("You don’t need a card")
}

test "the page doesn't fight a tab with the old page, which cuts a direction with “&” back"
    with test_tabs {
  before = json.encode(saved("[To Priya & Tom] Cheers!", [:bracket]))
  tab = open_tab("/?passage=old")
  for count in [1, 5] {
    tab.store_file("passages/old", before.bytes)
    wait(1s)
    expect tab.count(css(".word")) == count
  }

  tab.reload()
  expect tab.count(css(".word")) == 1
}

test "a passage that was saved before both “&” and directions gets both" with test_tabs {
  var before = saved("[Raise glass] To Priya & Tom!", [:ampersand, :bracket])
  for _ in 0..2 { type_recital(edit before, "raise glass to priya tom") }

  expect depths(before) == "33333"
  tab = open_saved(json.encode(before))
  expect tab.texts(css(".word")) == ["", "", "&", ""] and fading(tab) == [1, 0, 0, 3]
  expect tab.texts(css("#sheet i.direction")) == ["[Raise glass]"]
}

test "a prompt that was saved without its place in the recital still counts" with test_tabs {
  var before = Study("Toast", Passage(rhyme))
  before.set_draft("one two buckle my shoe ")
  prompt_word(edit before, 5)
  record = json.encode(before).replace("\"whispers\":{json.encode(before.whispers)},", "")
  expect not record.contains("whispers")
  tab = open_saved(record)
  tab.click("Recite")
  expect tab.value("Your recital") == "one two buckle my shoe "
  recite(tab, "one two buckle my shoe three four shut the door five six pick up sticks")
  expect results(tab) == ["15 of 15 words right", "1 prompted"]
  expect tab.texts(css("#marked .prompted")) == ["Three"] and fading(tab) == [1, 0, 14, 0]
}
