// Each slip costs a whole mistake, and all the skipped lines together cost less than one. So the
// cheapest route can't have more slips than one that only skips lines.
part of marks

proof fn skips_add_no_slips(text: Script, said: [Said], best: [Match]) {
  require text.is_route(said, best) and said.size <= script.max_said
  require every other: List<Match> {
    if text.is_route(said, other) { text.cost(said, best) <= text.cost(said, other) }
  }

  claim every taken: List<Match> {
    if text.is_route(said, taken) and only_skips_lines(text, taken) {
      slips(text, said, best, best.size - 1) <= slips(text, said, taken, taken.size - 1)
    }
  } by {
    slips_are_dear(text, said, best, best.size - 1)
    skips_are_cheap(text, said, taken, taken.size - 1)
  }
}

proof fn slips_are_dear(text: Script, said: [Said], route: [Match], count: Int) {
  require text.is_route(said, route) and 0 <= count < route.size
  claim text.cost_so_far(said, route, count) >= slips(text, said, route, count) * script.mistake

  if count > 0 { slips_are_dear(text, said, route, count - 1) }
}

proof fn skips_are_cheap(text: Script, said: [Said], route: [Match], count: Int) {
  require text.is_route(said, route) and only_skips_lines(text, route) and 0 <= count < route.size
  claim text.cost_so_far(said, route, count)
    <= slips(text, said, route, count) * script.mistake + route[count].said.end * script.line_skip

  if count > 0 { skips_are_cheap(text, said, route, count - 1) }
}

// All the skips together also cost less than any other jump, or than stopping just short.
proof fn whole_lines_are_read_so(text: Script, said: [Said], best: [Match]) {
  require text.is_route(said, best) and text.suits(said) and text.sounds.size <= passage.max_words
  require every other: List<Match> {
    if text.is_route(said, other) { text.cost(said, best) <= text.cost(said, other) }
  }

  claim every taken: List<Match> {
    if is_whole_lines(text, said, taken) {
      only_skips_lines(text, best) and not text.is_just_short(best[best.size - 1].words.end)
    }
  } by {
    skips_are_few(text, said, taken, taken.size - 1)

    // The longest passage has room for 1,250 skips.
    prove if is_whole_lines(text, said, taken) { text.cost(said, best) < script.stop_just_short }
    slips_are_dear(text, said, best, best.size - 1)
    other_jumps_are_dear(text, said, best, best.size - 1)
  }
}

// Each skip passes at least one word, and is followed by another.
proof fn skips_are_few(text: Script, said: [Said], route: [Match], count: Int) {
  require text.is_route(said, route) and only_skips_lines(text, route) and 0 <= count < route.size
  require text.suits(said) and slips(text, said, route, count) == 0
  claim 2 * text.cost_so_far(said, route, count) <= route[count].words.end * script.line_skip

  if count > 0 { skips_are_few(text, said, route, count - 1) }
}

proof fn other_jumps_are_dear(text: Script, said: [Said], route: [Match], count: Int) {
  require text.is_route(said, route) and 0 <= count < route.size
  require text.cost_so_far(said, route, count) < script.stop_just_short
  claim route[0].words.end == text.span.start
  claim every i in 1..count + 1 { goes_on(text, route[i - 1].words.end, route[i].words.start) }

  if count > 0 {
    slips_are_dear(text, said, route, count - 1)
    other_jumps_are_dear(text, said, route, count - 1)
  }
}
