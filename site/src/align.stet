// Finds the cheapest route through a script. A *row* has the least cost of reaching each place with
// a given number of words said.
import ./script { Script, said_before }

part proofs/align

pub fn cheapest_route(text: Script, said: [Text]) -> List<Int> {
  claim text.is_route(said, result)
  claim every other: List<Int> {
    if text.is_route(said, other) { text.cost(said, result) <= text.cost(said, other) }
  }

  rows = fill_rows(text, said)
  route = trace_back(text, said, rows, best_stop(text, rows[said.size]))
  proof route_meets_rows(text, said, rows, route, said.size)
  prove every other: List<Int> {
    if text.is_route(said, other) {
      rows[said.size][other[said.size]] <= text.cost_so_far(said, other, said.size)
    }
  } by {
    if text.is_route(said, other) { no_route_beats_rows(text, said, rows, other, said.size) }
  }

  route
}

fn fill_rows(text: Script, said: [Text]) -> List<List<Int>> {
  claim are_rows(text, said, result)

  var rows: List<List<Int>> = [List.filled_by(text.places(), place => text.start_cost(place))]
  for k, sound in said {
    invariant are_rows(text, said[..k], rows)

    rows.push(next_row(text, rows[k], said_before(said, k), sound))
  }

  rows
}

fn next_row(text: Script, row: [Int], last: Str, sound: Str) -> List<Int> {
  require row.size == text.places()
  claim result.size == row.size and follows(text, row, last, sound, result)

  sources = best_sources(text, row, last)
  List.filled_by(row.size, to => {
    stayed = row[to] + text.step_cost(to, to, last, sound)
    from = sources[max(to - 1, 0)]
    min(stayed, row[from] + text.step_cost(from, to, last, sound))
  })
}

// For each place, the best one to travel there from. A jump's cost doesn't depend on its length, so
// it's enough to try the best place to leave from for each kind of move.
fn best_sources(text: Script, row: [Int], last: Str) -> List<Int> {
  require row.size == text.places()
  claim result.size == row.size
  claim every to, best in result { is_best_source(text, row, last, best, to) }

  to_jump = running_least(List.filled_by(row.size, at => row[at] + text.raggedness(at)))
  to_skip = running_least(
    List.filled_by(row.size, at => row[at] + if text.is_edge[at] { 0 } else { script.impossible })
  )

  var sources = List<Int>()
  for to in 0..row.size {
    invariant sources.size == to

    previous = max(to - 1, 0)
    near = cheaper_source(text, row, last, to, previous, to)
    far = cheaper_source(text, row, last, to_jump[previous], to_jump[row.size - 1], to)
    either = cheaper_source(text, row, last, near, far, to)
    best = cheaper_source(text, row, last, either, to_skip[previous], to)
    prove is_best_source(text, row, last, best, to)
    sources.push(best)
  }

  sources
}

fn cheaper_source(text: Script, row: [Int], last: Str, a: Int, b: Int, to: Int) -> Int {
  if row[a] + text.travel_cost(a, to, last) <= row[b] + text.travel_cost(b, to, last) {
    a
  } else {
    b
  }
}

// For each position, where the least cost up to there is.
fn running_least(costs: [Int]) -> List<Int> {
  claim result.size == costs.size
  claim every end, least in result {
    0 <= least <= end and every at in 0..=end { costs[least] <= costs[at] }
  }

  var found = List<Int>(), best = 0
  for next, cost in costs {
    if cost < costs[best] { best = next }
    found.push(best)
  }

  found
}

// A tie goes to the latest place, so that a wrong last word isn't taken for an extra one.
fn best_stop(text: Script, row: [Int]) -> Int {
  require row.size == text.places()
  claim 0 <= result < row.size
  claim every at in 0..row.size {
    row[result] + text.stop_cost(result) <= row[at] + text.stop_cost(at)
  }

  var best = 0
  for place in 0..row.size {
    if row[place] + text.stop_cost(place) <= row[best] + text.stop_cost(best) { best = place }
  }

  best
}

fn trace_back(text: Script, said: [Text], rows: [List<Int>], stop: Int) -> List<Int> {
  proved require are_rows(text, said, rows) and 0 <= stop < text.places()
  claim text.is_route(said, result) and result[said.size] == stop
  claim every k in 0..said.size { explains(text, said, rows, result, k) }

  var route = List.filled(said.size + 1, stop)
  for k in reverse 0..said.size {
    invariant text.is_route(said, route) and route[said.size] == stop
    invariant every later in k + 1..said.size { explains(text, said, rows, route, later) }

    route[k] = step_back(text, rows[k], route[k + 1], said_before(said, k), said[k])
  }

  route
}

// A tie goes to the longest move. That puts a jump between two similar phrases as late as it can
// be, which is where they part ways.
fn step_back(text: Script, row: [Int], to: Int, last: Str, sound: Str) -> Int {
  require row.size == text.places() and 0 <= to < row.size
  claim 0 <= result < row.size
  claim every from in 0..row.size {
    row[result] + text.step_cost(result, to, last, sound)
      <= row[from] + text.step_cost(from, to, last, sound)
  }

  var best = 0, least = row[0] + text.step_cost(0, to, last, sound)
  for from in 0..row.size {
    invariant 0 <= best < row.size and least == row[best] + text.step_cost(best, to, last, sound)

    cost = row[from] + text.step_cost(from, to, last, sound)
    is_longer = (to - 1 - from).abs() > (to - 1 - best).abs()
    if cost < least or (cost == least and is_longer) { (best, least) = (from, cost) }
  }

  best
}
