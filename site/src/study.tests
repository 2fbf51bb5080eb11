import ./helpers {
  Beats, Bits, Verses, as_pasted, depths, prompt_word, rhyme, run_aloud, say, skip, staged,
  type_recital, unstaged, with_ampersands,
}

fn face(learning: Study) -> Text {
  learning.passage.whole().positions().map(at => learning.visible(at)).join("|")
}

test "a hinted word stays at its initial while the others fade" {
  var learning = Study("", Passage("one two three four five élan"))
  whole = learning.passage.whole()
  learning.finish_round(whole)
  expect face(learning) == "one|two|t|four|five|é" and learning.blanks(whole) == [2, 5]
  learning.hint(2)
  expect face(learning) == "one|two|th|four|five|é"
  learning.fill(2)
  learning.fill(5)
  learning.finish_round(whole)
  expect face(learning) == "one|t|t|four|f|"
  expect learning.percent_faded(whole) == 27
}

test "a second hint gives the word away, and it comes back" {
  var learning = Study("", Passage("one two three"))
  whole = learning.passage.whole()
  learning.finish_round(whole)
  learning.hint(2)
  learning.hint(2)
  expect face(learning) == "one|two|three" and learning.is_blank(2)
  learning.fill(2)
  learning.finish_round(whole)
  expect face(learning) == "one|t|three" and not learning.is_blank(2)
}

test "a round on one part leaves the rest alone" {
  var learning = Study("", Passage("one two three\nfour five six"))
  learning.finish_round(Span { start: 3, end: 6 })
  expect face(learning) == "one|two|three|four|five|s"
}

test "running on past the part that he's reciting leaves the rest alone" {
  var learning = Study("", Passage("one two three\nfour five six"))
  learning.finish_recital(
    Report(learning.passage, Span { start: 0, end: 3 }, "one two three four five")
  )
  expect face(learning) == "|||four|five|six"
}

test "a prompt counts even if another tab gave it after the draft was checked" {
  var learning = Study("", Passage("one two three"))
  learning.set_draft("one two three")
  report = learning.check_draft()
  prompt_word(edit learning, 1)
  learning.finish_recital(report)
  expect depths(learning) == "202"
}

test "a word that he typed from its initial has to be typed again once a recital blanks it" {
  var learning = Study("", Passage("one two three"))
  whole = learning.passage.whole()
  learning.finish_round(whole)
  learning.fill(2)
  type_recital(edit learning, "one two three")
  expect learning.blanks(whole) == [0, 1, 2]
}

test "two joins that an edit brings together become one" {
  var learning = Study("", Passage("a b c d e f g h"))
  for typed in ["a b", "a b x"] { type_recital(edit learning, typed) }

  expect learning.joins.map(it => Int(it.fork.at)) == [2, 3]
  expect learning.revised("", Passage("a b d e f g h")).joins.map(it => Int(it.fork.at)) == [2]
}

type StanzaSize = Int where 16 <= it <= 19
type StanzaSizes = List<StanzaSize> where 1 <= it.size <= 4

fn stanzas(sizes: [StanzaSize]) -> Passage {
  written = List.filled_by(sizes.size, n => List.filled_by(sizes[n], i => "w{n}x{i}").join(" "))
  Passage(written.join("\n\n"))
}

test "however stanzas are lengthened, shortened, added or cut, he stays on the one he chose" (
  before: StanzaSizes,
  after: StanzaSizes,
) {
  var learning = Study("", stanzas(before))
  edited = stanzas(after)
  expect learning.revised("", edited).chosen == edited.whole()
  if before.size == 1 { return }
  for n, part in stanzas(before).parts() {
    learning.choose(part)
    expect learning.revised("", edited).chosen == (edited.parts().get(n) else edited.whole())
  }
}

// Turns each "#" into an "&" that's cut as punctuation, which is how the page used to save it.
fn saved_before(learning: Study) -> Study {
  json.try_decode<Study>(json.encode(learning).replace("#", "&")) else panic("it was just written")
}

test "an old passage gains its “&”s afresh, and every other word keeps its own record" (
  pasted: Bits,
  recital: Bits,
  choice: u8,
) {
  text = "m & {with_ampersands(pasted)}"
  var before = Study("Toast", Passage(text.replace("&", "#")))
  type_recital(edit before, with_ampersands(recital))
  for join in copy before.joins { before.drill(join.fork, true) }
  before.hint(choice % before.passage.size())
  prompt_word(edit before, choice / 2 % before.passage.size())
  before.draft = "m and"

  fresh = saved_before(before).cut_afresh() else panic("it has an “&”")
  expect fresh.passage == Passage(text) and fresh.cut_afresh() is none
  expect (fresh.title, fresh.draft, fresh.chosen)
    == (before.title, before.draft, fresh.passage.whole())
  kept = fresh.chosen.positions().filter(at => fresh.passage.words[at].letters != "&")
  expect kept.map(at => fresh.memories[at]) == before.memories
  expect kept.map(at => fresh.turns[at]) == before.turns
  expect fresh.prompted == before.prompted.map(at => kept[at])
  for at in fresh.chosen.positions() {
    expect kept.has(at) or (fresh.memories[at] == Memory(at) and fresh.turns[at] == Turn {})
  }

  old_place = fresh.chosen.positions().map(place => Size(kept.count(at => at < place)))
  expect before.joins == fresh.joins.map(join => Join {
    fork: Fork { at: old_place[join.fork.at], lure: join.fork.lure.map(at => old_place[at]) },
    streak: join.streak,
  })
}

test "an old passage's join and chosen part take in an “&” that begins their line" {
  opening = "la ".repeat(16)
  var before = Study("", Passage("{opening}\n\n# so to bed\n# then to sleep"))
  before.choose(before.passage.parts()[1])
  type_recital(edit before, "then to sleep")
  fresh = saved_before(before).cut_afresh() else panic("it has an “&”")
  expect fresh.chosen == Span { start: 16, end: 24 }
  expect fresh.joins.map(it => it.fork) == [Fork { at: 16, lure: 20 }]
}

test "an old passage keeps its cut if its “&”s would take it over the limit" {
  expect saved_before(Study("", Passage("# {"la ".repeat(2499)}"))).cut_afresh()?.passage.size()
    == 2500
  expect saved_before(Study("", Passage("# {"la ".repeat(2500)}"))).cut_afresh() is none
}

const greeting = "Good evening, everyone. For those who don't know me"

test "only a title that's just the first five words would give them away" {
  expect Study(
    each("Good evening, everyone. For those", "Good Evening Everyone For Those"),
    Passage(greeting),
  ).is_named_by_opening()
  expect not Study(
    each("Toast", "Good evening", "Good evening, everyone. For those who", "🥂"),
    Passage(greeting),
  ).is_named_by_opening()
}

test "such a title follows an edit to those words, and any other is left as he typed it" {
  (before, edited) = (Passage(greeting), Passage(greeting.replace("evening", "day")))
  own = "Good Evening Everyone For Those"
  expect Study(own, before).revised(own, edited).title == "Good day, everyone. For those"
  expect Study(own, before).revised(own, Passage("{greeting} yet")).title == own
  expect Study(own, before).revised("Toast", edited).title == "Toast"
  expect Study("Toast", before).revised(own, edited).title == own
  expect Study("Good evening", before).revised("Good evening", edited).title == "Good evening"
}

test "an old passage with no title is still named by its opening once “&” is counted" {
  text = Passage("To Priya # Tom, our happy pair")
  fresh = saved_before(Study(text.opening(), text)).cut_afresh() else panic("it has an “&”")
  expect fresh.title == "To Priya & Tom, our" and fresh.is_named_by_opening()
}

test "a word that's by heart stays so in a run, unless it's tapped or prompted" {
  var learning = Study("", Passage(rhyme))
  for _ in 0..2 { type_recital(edit learning, rhyme) }

  run_aloud(edit learning, [:show(2s), :tap(2), :next, :prompt, :show(2s), :tap(8), :skip, :prompt])
  expect depths(learning) == "333333333333333"
  expect depths(learning.after_run()) == "331332333323333"
}

test "choosing another part finishes a run there, and choosing the same one doesn't" {
  var learning = Study("", Passage(rhyme))
  run_aloud(edit learning, say + [:prompt])
  learning.choose(learning.passage.whole())
  expect learning.aloud?.place == 1 and depths(learning) == "000000000000000"
  learning.choose(Span { start: 5, end: 15 })
  expect learning.aloud is none and depths(learning) == "222220000000000"
  expect learning.memories[5].slips == 1 and learning.joins.is_empty()
}

test "a run only clears a join that he goes through with no prompt" {
  var learning = Study("", Passage(rhyme))
  run_aloud(edit learning, say + skip + say)
  attempts: List<List<Step>> = [
    say + [:show(2s), :finish(0s)],
    say + [:prompt] + say + say,
    skip + say + say,
    say + [:show(2s), :tap(5), :next] + say,
  ]

  for steps in attempts {
    run_aloud(edit learning, steps)
    expect learning.joins.any(it => it.fork == Fork { at: 5, lure: 10 })
  }

  run_aloud(edit learning, say + say + [:finish(0s)])
  expect learning.joins.is_empty()
}

test "the time of a full run lasts until an edit changes the words" {
  var learning = Study("", Passage(rhyme))
  run_aloud(edit learning, say + say + [:prompt, :show(3500ms), :tap(12), :next])
  run_aloud(edit learning, say + say + [:show(9s), each(Step.skip, :finish(0s))])
  expect learning.full_run_time == 7500ms
  expect learning.revised("New", Passage(rhyme.replace(";\nT", "! t"))).full_run_time == 7500ms
  expect learning.revised("", Passage(rhyme.replace("door", "gate"))).full_run_time is none
}

test "however a run ends, an unmarked line with a tap counts as if he had pressed Next" {
  earlier = each([], say, say + skip, say + say)
  tapped: List<Step> = earlier + [:prompt, :show(2s), :tap(4), :tap(9), :tap(14)]
  var pressed = Study("", Passage(rhyme)), left = copy pressed
  run_aloud(edit pressed, tapped + [:next])
  run_aloud(edit left, tapped + each([], [Step.previous]))
  match each("finish", "part", "edit") {
    "finish" => _ = left.advance_run(:finish(0s))
    "part" => {
      left.choose(Span { start: 5, end: 15 })
      left.choose(left.passage.whole())
    }
    else => left = left.revised("", Passage(rhyme))
  }

  expect left == pressed.after_run()
}

test "a run starts a round's blanks again where he marked, and keeps its hints" {
  var learning = Study("", Passage(rhyme))
  learning.finish_round(learning.chosen)
  learning.hint(2)
  for at in [2, 8] { learning.fill(at) }
  run_aloud(edit learning, say + [:finish(0s)])
  expect learning.turns[2] == Turn { help: :one_letter } and learning.turns[8].is_filled
}

// Each word is different, so that there's only one way to read what he types.
test "a run counts as the same lines would if he typed them, short of by heart" (
  first: Verses,
  second: Verses,
) {
  lines = List.filled_by(first.size, n => {
    List.filled_by(first[n].rest.size + 1, i => "w{n}x{i}").join(" ")
  })

  var typist = Study("", Passage(lines.join("\n"))), speaker = copy typist
  for verses in [first, second] {
    var typed = ""
    speaker.start_run()
    for n, line in lines {
      is_skipped = verses.get(n)?.is_skipped == true
      if not is_skipped { typed.add("{line} ") }
      _ = speaker.advance_run(:show(1s))
      _ = speaker.advance_run(if is_skipped { :skip } else { :next })
    }

    type_recital(edit typist, typed)
    expect speaker.joins == typist.joins and depths(speaker) == depths(typist).replace("3", "2")
  }
}

type Press = prompt | show | tap(u8) | next | skip | previous | reload

test "whatever he presses, only a word that he said, with no tap or prompt, ends up blank" (
  verses: Verses,
  presses: List<Press>,
) {
  var learning = Study("", Passage(as_pasted(verses)))
  lines = learning.passage.lines()
  var place = 0, seen = 0, said = Set<Int>(), tapped = Set<Int>(), prompted = Set<Int>()
  var marked = Set<Int>()
  learning.start_run()
  for press in presses {
    if place == lines.size { break }
    (line, is_shown) = (lines[place], place < seen)
    step: Step = match press {
      :prompt => {
        next = line.positions().first_where(at => not prompted.has(at))
        if not is_shown and next is some(at) { prompted.add(at) }
        :prompt
      }
      :show => {
        seen = max(seen, place + 1)
        :show(1s)
      }
      :tap(n) => {
        at = line.start + n % line.size()
        if is_shown and tapped.has(at) {
          _ = tapped.swap_remove(at)
        } else if is_shown {
          tapped.add(at)
        }

        :tap(at)
      }
      :next | :skip => {
        if is_shown {
          if press == :next { said.add(place) } else { _ = said.swap_remove(place) }
          marked.add(place)
          place += 1
        }

        if press == :next { :next } else { :skip }
      }
      :previous => {
        place = max(place - 1, 0)
        :previous
      }
      :reload => {
        learning = json.decode<Study>(json.encode(learning))
        continue
      }
    }

    expect (learning.advance_run(step) is not none) == (place == lines.size)
  }

  learning = learning.after_run()
  for n, line in lines {
    if not marked.has(n) and line.positions().any(at => tapped.has(at)) { said.add(n) }
    for at in line.positions() {
      has_tripped = prompted.has(at) or (said.has(n) and tapped.has(at))
      expect learning.memories[at].is_shaky == has_tripped
      expect learning.memories[at].depth() == if said.has(n) and not has_tripped { 2 } else { 0 }
    }
  }
}

test "a run through the most lines that a passage can have finds each skip" {
  set_time_limit(120s)
  var learning = Study("", Passage("la\n".repeat(2500)))
  run_aloud(edit learning, List.filled(1250, say + skip).flat_map(it => copy it))
  expect learning.joins.size == 1250 and depths(learning) == "20".repeat(1250)
}

// He has been through a full run, a recital and a drill, and has had a hint and a prompt.
fn well_used(pasted: Str, recital: Str, choice: u8) -> Study {
  var learning = Study("Toast", Passage(pasted))
  run_aloud(edit learning, learning.passage.lines().flat_map(_ => copy say))
  type_recital(edit learning, recital)
  for join in copy learning.joins { learning.drill(join.fork, true) }
  learning.hint(choice % learning.passage.size())
  prompt_word(edit learning, choice / 2 % learning.passage.size())
  learning
}

test "adding, changing or removing directions changes nothing but the text" (
  beats: Beats,
  typed: Beats,
  choice: u8,
) {
  var moved = copy beats
  for i in 0..beats.size { moved[i].staging = typed[i % typed.size].staging }
  var before = well_used(unstaged(beats), unstaged(typed), choice)
  parts = before.passage.parts()
  before.choose(parts[choice % parts.size])
  var learning = copy before
  for text in [staged(beats), staged(moved), unstaged(beats)] {
    learning = learning.revised("Toast", Passage(text))
    expect learning == Study { ..before, passage: Passage(text) }
  }
}

test "to put brackets round words is to cut them" (
  sizes: StanzaSizes,
  from: u8,
  count: u8,
  choice: u8,
) {
  text = stanzas(sizes)
  start = from % text.size()
  end = min(start + 1 + count % 15, text.line_around(start).end)
  (pasted, cut) = (text.text(text.whole()), text.quote(Span { start, end }))
  before =
    well_used(pasted, text.quote(Span { start: choice % text.size(), end: text.size() }), choice)
  (head, tail) = (
    text.text(Span { start: 0, end: start }),
    text.words[end - 1].after + text.text(Span { start: end, end: text.size() }),
  )
  bracketed = before.revised("Toast", Passage("{head}[{cut}]{tail}"))
  expect before.revised("Toast", Passage(head + tail))
    == Study { ..bracketed, passage: Passage(head + tail) }
}
