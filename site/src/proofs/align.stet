// Why the route that's traced back through the rows is the cheapest of all.
part of align

spec fn follows(text: Script, row: [Int], last: Str, sound: Str, next: [Int]) -> Bool {
  every to in 0..next.size {
    (every from in 0..row.size {
      next[to] <= row[from] + text.step_cost(from, to, last, sound)
    })
      and (any from in 0..row.size {
        next[to] == row[from] + text.step_cost(from, to, last, sound)
      })
  }
}

spec fn are_rows(text: Script, said: [Text], rows: [List<Int>]) -> Bool {
  rows.size == said.size + 1
    and (every row in rows { row.size == text.places() })
    and (every place, cost in rows[0] { cost == text.start_cost(place) })
    and (every k in 0..said.size {
      follows(text, rows[k], said_before(said, k), said[k], rows[k + 1])
    })
}

spec fn is_best_source(text: Script, row: [Int], last: Str, best: Int, to: Int) -> Bool {
  0 <= best < row.size and every from in 0..row.size {
    row[best] + text.travel_cost(best, to, last) <= row[from] + text.travel_cost(from, to, last)
  }
}

spec fn explains(text: Script, said: [Text], rows: [List<Int>], route: [Int], k: Int) -> Bool {
  rows[k][route[k]] + text.step_cost(route[k], route[k + 1], said_before(said, k), said[k])
    <= rows[k + 1][route[k + 1]]
}

proof fn no_route_beats_rows(
  text: Script,
  said: [Text],
  rows: [List<Int>],
  route: [Int],
  count: Int,
) {
  require are_rows(text, said, rows) and text.is_route(said, route) and 0 <= count <= said.size
  claim rows[count][route[count]] <= text.cost_so_far(said, route, count)

  if count > 0 { no_route_beats_rows(text, said, rows, route, count - 1) }
}

proof fn route_meets_rows(text: Script, said: [Text], rows: [List<Int>], route: [Int], count: Int) {
  require are_rows(text, said, rows) and text.is_route(said, route) and 0 <= count <= said.size
  require every k in 0..said.size { explains(text, said, rows, route, k) }
  claim text.cost_so_far(said, route, count) <= rows[count][route[count]]

  if count > 0 { route_meets_rows(text, said, rows, route, count - 1) }
}
