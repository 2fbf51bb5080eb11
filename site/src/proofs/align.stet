// Why the route that's traced back through the rows is the cheapest of all.
part of align

spec fn follows(script: Script, row: [Int], last: Said, sound: Str, next: [Int]) -> Bool {
  every to in 0..next.size {
    (every from in 0..row.size {
      next[to] <= row[from] + script.step_cost(from, to, last, sound)
    })
      and (any from in 0..row.size {
        next[to] == row[from] + script.step_cost(from, to, last, sound)
      })
  }
}

// No step gets to `to`, with `end` words said, for less than `cost`.
spec fn is_unbeaten(
  script: Script,
  said: [Said],
  rows: [List<Int>],
  end: Int,
  to: Int,
  cost: Int,
) -> Bool {
  (every from in 0..script.places() {
    cost
      <= rows[end - 1][from]
        + script.step_cost(from, to, said_before(said, end - 1), said[end - 1].sound)
  })
    and (every it in said[end - 1].respellings {
      bounds(script, rows[end - it.count], said_before(said, end - it.count), it, to, cost)
    })
}

// Some step gets there for `cost`.
spec fn is_reached(
  script: Script,
  said: [Said],
  rows: [List<Int>],
  end: Int,
  to: Int,
  cost: Int,
) -> Bool {
  (any from in 0..script.places() {
    cost
      == rows[end - 1][from]
        + script.step_cost(from, to, said_before(said, end - 1), said[end - 1].sound)
  })
    or (any it in said[end - 1].respellings {
      meets(script, rows[end - it.count], said_before(said, end - it.count), it, to, cost)
    })
}

// The same two facts, for the steps of one respelling, which are taken from `row`.
spec fn bounds(script: Script, row: [Int], last: Said, it: Respelling, to: Int, cost: Int) -> Bool {
  every span in it.spans {
    span.end != to or every from in 0..row.size {
      cost <= row[from] + script.respelling_cost(from, span.start, last, it.has_typo)
    }
  }
}

spec fn meets(script: Script, row: [Int], last: Said, it: Respelling, to: Int, cost: Int) -> Bool {
  any span in it.spans {
    span.end == to and any from in 0..row.size {
      cost == row[from] + script.respelling_cost(from, span.start, last, it.has_typo)
    }
  }
}

spec fn are_rows(script: Script, said: [Said], rows: [List<Int>], count: Int) -> Bool {
  rows.size == count + 1
    and 0 <= count <= said.size
    and (every row in rows { row.size == script.places() })
    and (every place, cost in rows[0] { cost == script.start_cost(place) })
    and (every end in 1..=count {
      every to, cost in rows[end] {
        is_unbeaten(script, said, rows, end, to, cost)
          and is_reached(script, said, rows, end, to, cost)
      }
    })
}

spec fn is_best_source(script: Script, row: [Int], last: Said, best: Int, to: Int) -> Bool {
  0 <= best < row.size and every from in 0..row.size {
    row[best] + script.travel_cost(best, to, last) <= row[from] + script.travel_cost(from, to, last)
  }
}

spec fn explains(script: Script, said: [Said], rows: [List<Int>], from: Int, step: Match) -> Bool {
  rows[step.said.start][from] + script.cost_of(said, from, step) <= cost_after(rows, step)
}

spec fn cost_after(rows: [List<Int>], step: Match) -> Int { rows[step.said.end][step.words.end] }

proof fn no_step_beats_rows(
  script: Script,
  said: [Said],
  rows: [List<Int>],
  from: Int,
  step: Match,
) {
  require script.suits(said) and are_rows(script, said, rows, said.size)
  require 0 <= from < script.places() and script.is_step(said, from, step)
  claim cost_after(rows, step) <= rows[step.said.start][from] + script.cost_of(said, from, step)

  prove is_unbeaten(script, said, rows, step.said.end, step.words.end, cost_after(rows, step))
}

proof fn no_route_beats_rows(
  script: Script,
  said: [Said],
  rows: [List<Int>],
  route: [Match],
  count: Int,
) {
  require script.suits(said) and are_rows(script, said, rows, said.size)
  require script.is_route(said, route) and 0 <= count < route.size
  claim cost_after(rows, route[count]) <= script.cost_so_far(said, route, count)

  if count > 0 {
    no_route_beats_rows(script, said, rows, route, count - 1)
    no_step_beats_rows(script, said, rows, route[count - 1].words.end, route[count])
  }
}

proof fn route_meets_rows(
  script: Script,
  said: [Said],
  rows: [List<Int>],
  route: [Match],
  count: Int,
) {
  require script.suits(said) and are_rows(script, said, rows, said.size)
  require script.is_route(said, route) and 0 <= count < route.size
  require every i in 1..route.size {
    explains(script, said, rows, route[i - 1].words.end, route[i])
  }

  claim script.cost_so_far(said, route, count) <= cost_after(rows, route[count])

  if count > 0 { route_meets_rows(script, said, rows, route, count - 1) }
}
