// Why a recital that only skips lines has no dropped or extra words, and why a right word was
// typed.
part of report

proof fn slips_are_counted(script: Script, said: [Said], route: [Match], count: Int) {
  require script.is_route(said, route) and 0 <= count < route.size
  claim marks.slips(script, said, route, count) > 0
    or every i in 1..count + 1 { not marks.is_slip(script, said, route[i]) }

  if count > 0 { slips_are_counted(script, said, route, count - 1) }
}

proof fn extras_are_slips(script: Script, said: [Said], route: [Match]) {
  require script.is_route(said, route) and script.suits(said)
  claim if marks.slips(script, said, route, route.size - 1) == 0 {
    every i in 1..route.size { route[i].words.size() > 0 }
  }

  slips_are_counted(script, said, route, route.size - 1)
}

proof fn typed_lines_are_a_route(both: Sides, script: Script, said: [Said]) {
  require both.typed.size() == both.given.size and both.pasted.size() == script.sounds.size
  require said.size <= max_said
  require if recital.uses_own_words(both) { recital.is_copy(said, both.given) }
  require every word in said { recital.has_fair_sound(word, script.sounds) }
  claim every kept: List<Size> {
    if types_whole_lines(both, script, kept) {
      any taken: List<Match> { marks.is_whole_lines(script, said, taken) }
    }
  } by {
    if types_whole_lines(both, script, kept) { word_for_word(script, said, kept) }
  }
}

proof fn word_for_word(script: Script, said: [Said], kept: [Size]) {
  require kept.size == said.size and said.size <= max_said
  require every k, at in kept {
    at < script.span.end
      and marks.goes_on(script, place_after(script, kept, k), at)
      and said[k].sound == script.sounds[at]
  }

  require script.is_edge.get(place_after(script, kept, kept.size)) == true
  claim any taken: List<Match> { marks.is_whole_lines(script, said, taken) }

  route = route_through(script, kept, kept.size)

  prove every count in 0..route.size { marks.slips(script, said, route, count) == 0 }
}

// The route that takes one step for each of the first `count` words that are kept.
spec fn route_through(script: Script, kept: [Size], count: Int) -> [Match] {
  require 0 <= count <= kept.size <= max_said and every at in kept { at < script.span.end }
  claim result.size == count + 1 and result[0] == Match.empty(0, script.span.start)
  claim every i in 1..result.size { result[i] == one_word(i - 1, kept[i - 1]) }

  if count == 0 { return [Match.empty(0, script.span.start)] }
  route_through(script, kept, count - 1) + [one_word(count - 1, kept[count - 1])]
}

spec fn one_word(k: Size, at: Size) -> Match {
  require k < Size.max_items() and at < Size.max_items()

  Match { said: Span { start: k, end: k + 1 }, words: Span { start: at, end: at + 1 } }
}

proof fn credit_is_earned(
  both: Sides,
  script: Script,
  said: [Said],
  marking: Marking,
  verdicts: [Verdict],
) {
  require script.is_route(said, marking.route) and recital.has_true_respellings(both, said)
  require script.sounds.size == both.wanted.size and marking.marks.size == both.wanted.size
  require every at, word in both.wanted { script.sounds[at] == words.sound(word.letters) }
  require every word in said {
    recital.has_fair_sound(word, script.sounds) and recital.was_typed(both, word.letters)
  }

  require every at, mark in marking.marks { marks.is_earned(script, said, marking.route, at, mark) }
  require forgives_only_typos(both.wanted, said, marking.marks, verdicts)
  claim every at, verdict in verdicts {
    if verdict == :right { was_said(both, said, at, script.sounds[at]) }
  } by {
    prove marks.is_earned(script, said, marking.route, at, marking.marks[at])
    prove every i in 1..marking.route.size {
      if marking.route[i].words.has(at) and marking.route[i].is_respelled() {
        recital.was_spelled(both, at)
      }
    }
  }
}

spec fn forgives_only_typos(
  wanted: [Word],
  said: [Said],
  given: [Mark],
  verdicts: [Verdict],
) -> Bool {
  given.size == wanted.size and verdicts.size == given.size and every at, mark in given {
    match mark {
      :right => verdicts[at] == :right
      :wrong(k) if 0 <= k < said.size and verdicts[at] == :right =>
        words.passes_for(said[k].letters, wanted[at].letters)
      :wrong(_) => true
      :unsaid => verdicts[at] != :right
    }
  }
}
