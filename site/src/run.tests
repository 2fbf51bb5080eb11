import ./helpers { rhyme, say, signs, skip, twins }

fn after(steps: [Step]) -> Run {
  text = Passage(rhyme)
  var run = Run(text, text.whole())
  for step in steps { _ = run.advance(step) }
  run
}

fn findings(steps: [Step]) -> (Text, List<Fork>) {
  found = after(steps).report(Passage(rhyme))
  (signs(found.verdicts[found.span.start..found.span.end]), found.forks)
}

test "a run ends when its last line is marked, or when he finishes it" {
  var run = after(say + skip)
  expect not run.advance(:next) and not run.advance(:show(0s)) and run.advance(each(:next, :skip))
  run = after([])
  expect run.advance(:finish(0s))
}

test "a run has the lines of its part, as Recite counts them" {
  text = Passage("{twins}\n\n{rhyme.replace("\n", " ")}")
  run = Run(text, text.parts()[1])
  expect run.lines.map(it => Int(it.span.start)) == [19, 24, 29] and run.cue() is none
}

test "his cue is the last line that he said before this one" {
  expect after(say + skip).cue() == Span { start: 0, end: 5 }
  expect after(say + say).cue() == Span { start: 5, end: 10 }
  expect after(skip).cue() is none and after(say + [:previous]).cue() is none
}

test "a tapped word is wrong, and a second tap undoes the first" {
  steps: List<Step> = [:show(0s), :tap(2), :tap(7), :next, :tap(5), :show(0s), :tap(9), :tap(9)]
  expect findings(steps + [:next]) == ("++x+++++++", [])
}

test "lines that are skipped together make one fork, to the next line that he said" {
  expect findings(say + skip + say) == ("+++++.....+++++", [Fork { at: 5, lure: 10 }])
  expect findings(skip + skip + say).1 == [Fork { at: 0, lure: 10 }]
  expect findings(say + skip + skip).1 == [Fork { at: 5, lure: none }]
  expect findings(skip + say + skip).1 == [Fork { at: 0, lure: 5 }, Fork { at: 10, lure: none }]
}

test "a line that he hasn't marked isn't reported, and makes no fork" {
  expect findings([:show(0s), :tap(1)]) == ("", [])
  expect findings(say + [:show(0s)]) == ("+++++", [])
  expect findings(say + skip + [:show(0s)]) == ("+++++.....", [Fork { at: 5, lure: none }])
}

test "a line that's reopened keeps its marks until he changes them" {
  back: List<Step> = [:show(0s), :tap(0), :next] + skip + [:previous]
  expect findings(back + [:previous]) == ("x++++.....", [Fork { at: 5, lure: none }])
  expect findings(back + [:previous, :tap(0), :tap(4), :next, :next]) == ("++++x+++++", [])
  expect findings(back + [:previous, :skip, :next]) == (".....+++++", [Fork { at: 0, lure: 5 }])
}

test "the prompter gives a hidden line from its start, and no more than that" {
  expect after(say + [:prompt, :prompt, :previous, :prompt, :next]).given()
    == Span { start: 5, end: 7 }
  expect after(List.filled(7, Step.prompt) + say + [:prompt]).prompted == [0, 1, 2, 3, 4, 5]
}

test "he hesitated if a line that he said took more than 3 seconds, and 1 for each word" {
  run = after([:show(8s), :next, :show(8001ms), :next, :show(1m), :skip])
  expect run.hesitations().map(it => Int(it.span.start)) == [5] and run.time() == 76001ms
}

test "the time on a line that's still hidden counts, even if he finishes from an earlier one" {
  run = after([:show(4s), :next, :previous, :finish(20s)])
  expect run.time() == 24s and run.hesitations().is_empty()
  expect after([:show(4s), :finish(20s)]).time() == 4s
}
