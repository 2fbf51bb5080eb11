import ../helpers { Verses, as_pasted, depths, rhyme, run_aloud, say, skip, type_recital }

test "a word that's by heart stays so in a run, unless it's tapped or prompted" {
  var learning = Study("", Passage(rhyme))
  for _ in 0..2 { type_recital(edit learning, rhyme) }

  run_aloud(edit learning, [:show(2s), :tap(2), :next, :prompt, :show(2s), :tap(8), :skip, :prompt])
  expect depths(learning) == "333333333333333"
  expect depths(learning.after_run()) == "331332333323333"
}

test "choosing another part finishes a run there, and choosing the same one doesn't" {
  var learning = Study("", Passage(rhyme))
  run_aloud(edit learning, say + [:prompt])
  learning.choose(learning.passage.whole())
  expect learning.aloud?.place == 1 and depths(learning) == "000000000000000"
  learning.choose(Span { start: 5, end: 15 })
  expect learning.aloud is none and depths(learning) == "222220000000000"
  expect learning.memories[5].slips == 1 and learning.joins.is_empty()
}

test "a run only clears a join that he goes through with no prompt" {
  var learning = Study("", Passage(rhyme))
  run_aloud(edit learning, say + skip + say)
  attempts: List<List<Step>> = [
    say + [:show(2s), :finish(0s)],
    say + [:prompt] + say + say,
    skip + say + say,
    say + [:show(2s), :tap(5), :next] + say,
  ]

  for steps in attempts {
    run_aloud(edit learning, steps)
    expect learning.joins.any(it => it.fork == Fork { at: 5, lure: 10 })
  }

  run_aloud(edit learning, say + say + [:finish(0s)])
  expect learning.joins.is_empty()
}

test "the time of a full run lasts until an edit changes the words" {
  var learning = Study("", Passage(rhyme))
  run_aloud(edit learning, say + say + [:prompt, :show(3500ms), :tap(12), :next])
  run_aloud(edit learning, say + say + [:show(9s), each(Step.skip, :finish(0s))])
  expect learning.full_run_time == 7500ms
  expect learning.revised("New", Passage(rhyme.replace(";\nT", "! t"))).full_run_time == 7500ms
  expect learning.revised("", Passage(rhyme.replace("door", "gate"))).full_run_time is none
}

test "however a run ends, an unmarked line with a tap counts as if he had pressed Next" {
  earlier = each([], say, say + skip, say + say)
  tapped: List<Step> = earlier + [:prompt, :show(2s), :tap(4), :tap(9), :tap(14)]
  var pressed = Study("", Passage(rhyme)), left = copy pressed
  run_aloud(edit pressed, tapped + [:next])
  run_aloud(edit left, tapped + each([], [Step.previous]))
  match each("finish", "part", "edit") {
    "finish" => _ = left.advance_run(:finish(0s))
    "part" => {
      left.choose(Span { start: 5, end: 15 })
      left.choose(left.passage.whole())
    }
    else => left = left.revised("", Passage(rhyme))
  }

  expect left == pressed.after_run()
}

test "a run starts a round's blanks again where he marked, and keeps its hints" {
  var learning = Study("", Passage(rhyme))
  learning.finish_round(learning.chosen)
  learning.hint(2)
  for at in [2, 8] { learning.fill(at) }
  run_aloud(edit learning, say + [:finish(0s)])
  expect learning.turns[2] == Turn { help: :one_letter } and learning.turns[8].is_filled
}

// Each word is different, so that there's only one way to read what he types.
test "a run counts as the same lines would if he typed them, short of by heart" (
  first: Verses,
  second: Verses,
) {
  lines = List.filled_by(first.size, n => {
    List.filled_by(first[n].rest.size + 1, i => "w{n}x{i}").join(" ")
  })

  var typist = Study("", Passage(lines.join("\n"))), speaker = copy typist
  for verses in [first, second] {
    var typed = ""
    speaker.start_run()
    for n, line in lines {
      is_skipped = verses.get(n)?.is_skipped == true
      if not is_skipped { typed.add("{line} ") }
      _ = speaker.advance_run(:show(1s))
      _ = speaker.advance_run(if is_skipped { :skip } else { :next })
    }

    type_recital(edit typist, typed)
    expect speaker.joins == typist.joins and depths(speaker) == depths(typist).replace("3", "2")
  }
}

type Press = prompt | show | tap(u8) | next | skip | previous | reload

test "whatever he presses, only a word that he said, with no tap or prompt, ends up blank" (
  verses: Verses,
  presses: List<Press>,
) {
  var learning = Study("", Passage(as_pasted(verses)))
  lines = learning.passage.lines()
  var place = 0, seen = 0, said = Set<Int>(), tapped = Set<Int>(), prompted = Set<Int>()
  var marked = Set<Int>()
  learning.start_run()
  for press in presses {
    if place == lines.size { break }
    (line, is_shown) = (lines[place], place < seen)
    step: Step = match press {
      :prompt => {
        next = line.positions().first_where(at => not prompted.has(at))
        if not is_shown and next is some(at) { prompted.add(at) }
        :prompt
      }
      :show => {
        seen = max(seen, place + 1)
        :show(1s)
      }
      :tap(n) => {
        at = line.start + n % line.size()
        if is_shown and tapped.has(at) {
          _ = tapped.swap_remove(at)
        } else if is_shown {
          tapped.add(at)
        }

        :tap(at)
      }
      :next | :skip => {
        if is_shown {
          if press == :next { said.add(place) } else { _ = said.swap_remove(place) }
          marked.add(place)
          place += 1
        }

        if press == :next { :next } else { :skip }
      }
      :previous => {
        place = max(place - 1, 0)
        :previous
      }
      :reload => {
        learning = json.decode<Study>(json.encode(learning))
        continue
      }
    }

    expect (learning.advance_run(step) is not none) == (place == lines.size)
  }

  learning = learning.after_run()
  for n, line in lines {
    if not marked.has(n) and line.positions().any(at => tapped.has(at)) { said.add(n) }
    for at in line.positions() {
      has_tripped = prompted.has(at) or (said.has(n) and tapped.has(at))
      expect learning.memories[at].is_shaky == has_tripped
      expect learning.memories[at].depth() == if said.has(n) and not has_tripped { 2 } else { 0 }
    }
  }
}

test "a run through the most lines that a passage can have finds each skip" {
  set_time_limit(120s)
  var learning = Study("", Passage("la\n".repeat(2500)))
  run_aloud(edit learning, List.filled(1250, say + skip).flat_map(it => copy it))
  expect learning.joins.size == 1250 and depths(learning) == "20".repeat(1250)
}
