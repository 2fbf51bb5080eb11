// Why a recital that only skips lines has no dropped or extra words, and why a right word was
// typed.
part of report

// The route has no extra word, skips only whole lines, and doesn't stop just short of the end.
spec fn is_smooth(lines: Script, route: [Match]) -> Bool {
  if not marks.only_skips_lines(lines, route) { return false }
  stop = route[route.size - 1].words.end
  stop < lines.places()
    and not lines.is_just_short(stop)
    and lines.is_edge[lines.span.end]
    and route[0].words.size() == 0
    and every i in 1..route.size { route[i].words.size() > 0 }
}

spec fn is_no_slip(move: Fork, lines: Script) -> Bool {
  end = move.lure else lines.span.end
  end - move.at >= script.shortest_skip
    or (lines.is_edge.get(move.at) == true and lines.is_edge.get(end) == true)
}

proof fn slips_are_counted(lines: Script, said: [Said], route: [Match], count: Int) {
  require lines.is_route(said, route) and 0 <= count < route.size
  claim marks.slips(lines, said, route, count) > 0
    or every i in 1..count + 1 { not marks.is_slip(lines, said, route[i]) }

  if count > 0 { slips_are_counted(lines, said, route, count - 1) }
}

proof fn extras_are_slips(lines: Script, said: [Said], route: [Match]) {
  require lines.is_route(said, route) and lines.suits(said)
  claim if marks.slips(lines, said, route, route.size - 1) == 0 {
    every i in 1..route.size { route[i].words.size() > 0 }
  }

  slips_are_counted(lines, said, route, route.size - 1)
}

proof fn typed_lines_are_a_route(both: Sides, lines: Script, said: [Said]) {
  require both.typed.size() == both.given.size and both.pasted.size() == lines.sounds.size
  require said.size <= script.max_said
  require if recital.uses_own_words(both) { recital.is_copy(said, both.given) }
  require every word in said { recital.has_fair_sound(word, lines.sounds) }
  claim every kept: List<Size> {
    if types_whole_lines(both, lines, kept) {
      any taken: List<Match> { marks.is_whole_lines(lines, said, taken) }
    }
  } by {
    if types_whole_lines(both, lines, kept) { word_for_word(lines, said, kept) }
  }
}

proof fn word_for_word(lines: Script, said: [Said], kept: [Size]) {
  require kept.size == said.size and said.size <= script.max_said
  require every k, at in kept {
    at < lines.span.end
      and marks.goes_on(lines, place_after(lines, kept, k), at)
      and said[k].sound == lines.sounds[at]
  }

  require lines.is_edge.get(place_after(lines, kept, kept.size)) == true
  claim any taken: List<Match> { marks.is_whole_lines(lines, said, taken) }

  route = route_through(lines, kept, kept.size)

  prove every count in 0..route.size { marks.slips(lines, said, route, count) == 0 }
}

// The route that takes one step for each of the first `count` words that are kept.
spec fn route_through(lines: Script, kept: [Size], count: Int) -> [Match] {
  require 0 <= count <= kept.size <= script.max_said and every at in kept { at < lines.span.end }
  claim result.size == count + 1 and result[0] == Match.empty(0, lines.span.start)
  claim every i in 1..result.size { result[i] == one_word(i - 1, kept[i - 1]) }

  if count == 0 { return [Match.empty(0, lines.span.start)] }
  route_through(lines, kept, count - 1) + [one_word(count - 1, kept[count - 1])]
}

spec fn one_word(k: Size, at: Size) -> Match {
  require k < Size.max_items() and at < Size.max_items()

  Match { said: Span { start: k, end: k + 1 }, words: Span { start: at, end: at + 1 } }
}

proof fn credit_is_earned(
  both: Sides,
  lines: Script,
  said: [Said],
  marking: Marking,
  verdicts: [Verdict],
) {
  require lines.is_route(said, marking.route) and recital.has_true_respellings(both, said)
  require lines.sounds.size == both.wanted.size and marking.marks.size == both.wanted.size
  require every at, word in both.wanted { lines.sounds[at] == words.sound(word.letters) }
  require every word in said {
    recital.has_fair_sound(word, lines.sounds) and recital.was_typed(both, word.letters)
  }

  require every at, mark in marking.marks { marks.is_earned(lines, said, marking.route, at, mark) }
  require forgives_only_typos(both.wanted, said, marking.marks, verdicts)
  claim every at, verdict in verdicts {
    if verdict == :right { was_said(both, said, at, lines.sounds[at]) }
  } by {
    prove marks.is_earned(lines, said, marking.route, at, marking.marks[at])
    prove every i in 1..marking.route.size {
      if marking.route[i].words.has(at) and marking.route[i].is_respelled() {
        recital.was_spelled(both, at)
      }
    }
  }
}

spec fn forgives_only_typos(
  wanted: [Word],
  said: [Said],
  given: [Mark],
  verdicts: [Verdict],
) -> Bool {
  given.size == wanted.size and verdicts.size == given.size and every at, mark in given {
    match mark {
      :right => verdicts[at] == :right
      :wrong(k) if 0 <= k < said.size and verdicts[at] == :right =>
        words.passes_for(said[k].letters, wanted[at].letters)
      :wrong(_) => true
      :unsaid => verdicts[at] != :right
    }
  }
}
