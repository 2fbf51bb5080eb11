// Each slip costs a whole mistake, and all the skipped lines together cost less than one. So the
// cheapest route can't have more slips than one that only skips lines.
part of marks

proof fn skips_add_no_slips(script: Script, said: [Said], best: [Match]) {
  require script.is_route(said, best) and said.size <= max_said
  require every other: List<Match> {
    if script.is_route(said, other) { script.cost(said, best) <= script.cost(said, other) }
  }

  claim every taken: List<Match> {
    if script.is_route(said, taken) and only_skips_lines(script, taken) {
      slips(script, said, best, best.size - 1) <= slips(script, said, taken, taken.size - 1)
    }
  } by {
    slips_are_dear(script, said, best, best.size - 1)
    skips_are_cheap(script, said, taken, taken.size - 1)
  }
}

proof fn slips_are_dear(script: Script, said: [Said], route: [Match], count: Int) {
  require script.is_route(said, route) and 0 <= count < route.size
  claim script.cost_so_far(said, route, count) >= slips(script, said, route, count) * mistake

  if count > 0 { slips_are_dear(script, said, route, count - 1) }
}

proof fn skips_are_cheap(script: Script, said: [Said], route: [Match], count: Int) {
  require script.is_route(said, route)
    and only_skips_lines(script, route)
    and 0 <= count < route.size
  claim script.cost_so_far(said, route, count)
    <= slips(script, said, route, count) * mistake + route[count].said.end * line_skip

  if count > 0 { skips_are_cheap(script, said, route, count - 1) }
}

// All the skips together also cost less than any other jump, or than stopping just short.
proof fn whole_lines_are_read_so(script: Script, said: [Said], best: [Match]) {
  require script.is_route(said, best)
    and script.suits(said)
    and script.sounds.size <= passage.max_words
  require every other: List<Match> {
    if script.is_route(said, other) { script.cost(said, best) <= script.cost(said, other) }
  }

  claim every taken: List<Match> {
    if is_whole_lines(script, said, taken) {
      only_skips_lines(script, best) and not script.is_just_short(best[best.size - 1].words.end)
    }
  } by {
    skips_are_few(script, said, taken, taken.size - 1)

    // The longest passage has room for 1,250 skips.
    prove if is_whole_lines(script, said, taken) { script.cost(said, best) < stop_just_short }
    slips_are_dear(script, said, best, best.size - 1)
    other_jumps_are_dear(script, said, best, best.size - 1)
  }
}

// Each skip passes at least one word, and is followed by another.
proof fn skips_are_few(script: Script, said: [Said], route: [Match], count: Int) {
  require script.is_route(said, route)
    and only_skips_lines(script, route)
    and 0 <= count < route.size
  require script.suits(said) and slips(script, said, route, count) == 0
  claim 2 * script.cost_so_far(said, route, count) <= route[count].words.end * line_skip

  if count > 0 { skips_are_few(script, said, route, count - 1) }
}

proof fn other_jumps_are_dear(script: Script, said: [Said], route: [Match], count: Int) {
  require script.is_route(said, route) and 0 <= count < route.size
  require script.cost_so_far(said, route, count) < stop_just_short
  claim route[0].words.end == script.span.start
  claim every i in 1..count + 1 {
    goes_on(script, route[i - 1].words.end, route[i].words.start)
  }

  if count > 0 {
    slips_are_dear(script, said, route, count - 1)
    other_jumps_are_dear(script, said, route, count - 1)
  }
}
