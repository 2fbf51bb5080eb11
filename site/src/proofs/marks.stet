// Each slip costs a whole mistake, and all the skipped lines together cost less than one. So the
// cheapest route can't have more slips than one that only skips lines.
part of marks

proof fn skips_add_no_slips(text: Script, said: [Text], best: [Int]) {
  require text.is_route(said, best) and said.size <= script.max_said
  require every other: List<Int> {
    if text.is_route(said, other) { text.cost(said, best) <= text.cost(said, other) }
  }

  claim every taken: List<Int> {
    if text.is_route(said, taken) and only_skips_lines(text, taken) {
      slips(text, said, best, said.size) <= slips(text, said, taken, said.size)
    }
  } by {
    slips_are_dear(text, said, best, said.size)
    skips_are_cheap(text, said, taken, said.size)
  }
}

proof fn slips_are_dear(text: Script, said: [Text], route: [Int], count: Int) {
  require text.is_route(said, route) and 0 <= count <= said.size
  claim text.cost_so_far(said, route, count) >= slips(text, said, route, count) * script.mistake

  if count > 0 { slips_are_dear(text, said, route, count - 1) }
}

proof fn skips_are_cheap(text: Script, said: [Text], route: [Int], count: Int) {
  require text.is_route(said, route) and only_skips_lines(text, route) and 0 <= count <= said.size
  claim text.cost_so_far(said, route, count)
    <= slips(text, said, route, count) * script.mistake + count * script.line_skip

  if count > 0 { skips_are_cheap(text, said, route, count - 1) }
}
