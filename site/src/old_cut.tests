import ./helpers {
  Beats, Verses, cut_with_directions_as_words, depths, prompt_word, rhyme, run_aloud, say, skip,
  staged, staged_rhyme, type_recital, unstaged,
}
import ./passage { Passage, Span }
import ./run { Step }
import ./study { Study }

fn saved(pasted: Str) -> Study { Study("Toast", cut_with_directions_as_words(pasted)) }

fn opened(learning: Study) -> Study { learning.cut_afresh() else panic("it has a direction") }

fn forks(learning: Study) -> List<Fork> { learning.joins.map(it => it.fork) }

test "an old passage loses its directions' words, and every other keeps its own record" (
  pasted: Beats,
  typed: Beats,
  choice: u8,
) {
  text = "[a] {staged(pasted)}"
  var before = saved(text)
  type_recital(edit before, unstaged(typed))
  before.hint(choice % before.passage.size())
  prompt_word(edit before, choice / 2 % before.passage.size())
  before.set_draft("m a")
  fresh = opened(before)
  expect fresh.passage == Passage(text) and fresh.cut_afresh() is none
  expect (fresh.title, fresh.draft, fresh.chosen)
    == (before.title, before.draft, fresh.passage.whole())

  var kept = List<Int>(), so_far = ""
  for at, word in before.passage.words {
    so_far.add(word.before)
    if not (so_far.cut_last(']').1 else so_far[..]).has('[') { kept.push(at) }
    so_far.add(word.after)
  }

  expect fresh.memories == kept.map(at => before.memories[at])
  expect fresh.turns == kept.map(at => before.turns[at])
  expect fresh.prompted == before.prompted.filter_map(at => kept.find(at).map(it => Int(it)))
}

test "a join that was only over a direction goes, even if that's like the words beside it" {
  pasted = each(
    staged_rhyme,
    "[Tap the glass and wait] Good evening",
    "Good night [raise the glass and sit]",
    "Raise a glass\n[Look at Tom and smile] Look at him now",
    "Raise a glass to Tom [Turn slowly to Tom] and then sit down",
    "Raise a glass [Cheers, and wait for them] Cheers",
  )

  var before = saved(pasted)
  type_recital(edit before, Passage(pasted).quote(Passage(pasted).whole()))
  expect before.joins.size == 1 and opened(before).joins.is_empty()
}

test "a join over words that are said is kept, with its drills" {
  (recital, fork) = each(
    ("one two buckle my shoe five six pick up sticks", Fork { at: 5, lure: 10 }),
    ("one two buckle my shoe", Fork { at: 5, lure: none }),
    (
      "one two buckle my shoe stamp your foot pause five six pick up sticks",
      Fork { at: 5, lure: 10 },
    ),
  )

  var before = saved(staged_rhyme)
  type_recital(edit before, recital)
  before.drill(before.joins[0].fork, true)
  expect opened(before).joins == [Join { fork, streak: 1 }]
}

test "a jump to a direction at the very end becomes a stop" {
  var before = saved("{rhyme}\n[bow]")
  run_aloud(edit before, say + say + skip + say)
  expect forks(opened(before)) == [Fork { at: 10, lure: none }]
}

test "stopping at a direction that ends a part is only a join if he was to go on" {
  (part, long) = ("la ".repeat(16), "[{"wait ".repeat(20)}]")
  var whole = saved("{part}\n{long}\n\n{rhyme}"), first = copy whole
  first.choose(first.passage.parts()[0])
  type_recital(edit whole, part)
  type_recital(edit first, part)
  expect forks(opened(whole)) == [Fork { at: 16, lure: none }]
  expect first.joins.size == 1 and opened(first).joins.is_empty()
  expect opened(first).chosen == Span { start: 0, end: 16 }
}

test "a run that left the directions unsaid comes to what it would now" (verses: Verses) {
  var pasted = "[Stand up]", steps = copy skip, said_steps = List<Step>()
  for n, verse in verses {
    line_steps = if verse.is_skipped { skip } else { say }
    pasted.add("\nw{n} x{n}")
    steps.extend(line_steps)
    said_steps.extend(line_steps)
    if verse.first == :a {
      pasted.add("\n[pause]")
      steps.extend(skip)
    }
  }

  var before = saved(pasted), now = Study("Toast", Passage(pasted))
  run_aloud(edit before, steps)
  run_aloud(edit now, said_steps)
  expect opened(before).joins == now.joins
  expect depths(opened(before)) == depths(now)
}

test "a run that was under way counts, and the time of the last full one is kept" {
  var before = saved(staged_rhyme)
  run_aloud(edit before, say + say + say + say)
  run_aloud(edit before, say + say + skip)
  _ = before.advance_run(:prompt)
  fresh = opened(before)
  expect fresh.aloud is none and fresh.full_run_time == 8s and fresh.joins.is_empty()
  expect fresh.memories.find_where(it => it.slips > 0) == 10
}

test "an old default title loses its direction" {
  text =
    cut_with_directions_as_words("[Tap the glass] Good evening, everyone, and welcome to Soho.")
  fresh = opened(Study("[Tap the glass] Good evening,", text))
  expect fresh.title == "Good evening, everyone, and welcome" and fresh.is_named_by_opening()
}

test "an old passage that's only a direction is left as it was" {
  expect saved("[pause]").cut_afresh() is none
}
