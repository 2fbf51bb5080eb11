// Finds the cheapest route through a script. A *row* has the least cost of reaching each place with
// a given number of words said.
import ./passage { Span }
import ./recital { Respelling, Said }
import ./script { Script, impossible, mistake, plain_step, said_before }
import ./spelling { Match }

part proofs/align

pub fn cheapest_route(script: Script, said: [Said]) -> List<Match> {
  require script.suits(said)
  claim script.is_route(said, result)
  claim every other: List<Match> {
    if script.is_route(said, other) { script.cost(said, result) <= script.cost(said, other) }
  }

  rows = fill_rows(script, said)
  route = trace_back(script, said, rows, best_stop(script, rows[said.size]))
  proof route_meets_rows(script, said, rows, route, route.size - 1)
  prove every other: List<Match> {
    if script.is_route(said, other) {
      rows[said.size][other[other.size - 1].words.end]
        <= script.cost_so_far(said, other, other.size - 1)
    }
  } by {
    if script.is_route(said, other) {
      no_route_beats_rows(script, said, rows, other, other.size - 1)
    }
  }

  route
}

// Where he has got to, in a recital that isn't over. If it fits several places ahead equally well,
// that's the nearest.
pub fn likeliest_pause(script: Script, said: [Said]) -> Int {
  require script.suits(said)

  rows = fill_rows(script, said)
  last = rows[said.size]
  farthest = best_pause(script, last)
  least = last[farthest] + script.pause_cost(farthest)
  behind = last_return(trace_back(script, said, rows, farthest))
  nearest = Span { start: behind, end: farthest }.positions()
    .first_where(at => last[at] + script.pause_cost(at) == least)
  pause_from(script, said, rows, nearest else return farthest)
}

// A tie goes as it would in a finished recital.
fn best_pause(script: Script, row: [Int]) -> Int {
  claim 0 <= result < script.places()

  places = Span { start: 0, end: script.places() }.positions()
  places.min_by(at => (row[at] + script.pause_cost(at), script.stop_cost(at), -at))
    else panic("a script has at least one place")
}

// The word that he last jumped back to, or else the first.
fn last_return(route: [Match]) -> Int {
  for i in reverse 1..route.size {
    if route[i].words.start < route[i - 1].words.end { return route[i].words.start }
  }

  0
}

// He's at `place` if his last few words were extra. They may as well have been wrong ones, so this
// reads them again from there.
fn pause_from(script: Script, said: [Said], all: [List<Int>], place: Int) -> Int {
  proved require script.suits(said) and are_rows(script, said, all, said.size)

  var sure = said.size
  while sure > 0 and all[sure][place] == all[sure - 1][place] + mistake { sure -= 1 }
  var rows: List<List<Int>> = all[..sure]
  rows.push(List.filled_by(script.places(), at => if at == place {
    all[sure][at]
  } else {
    impossible
  }))

  for end in sure + 1..=said.size { rows.push(row_after(script, said, rows, end)) }
  best_pause(script, rows[said.size])
}

fn fill_rows(script: Script, said: [Said]) -> List<List<Int>> {
  proved require script.suits(said)
  claim are_rows(script, said, result, said.size)

  var rows: List<List<Int>> = [List.filled_by(script.places(), place => script.start_cost(place))]
  for k in 0..said.size {
    invariant are_rows(script, said, rows, k)

    rows.push(row_after(script, said, rows, k + 1))
  }

  rows
}

// The row for `end` words said, from those before it.
fn row_after(script: Script, said: [Said], rows: [List<Int>], end: Int) -> List<Int> {
  proved require script.suits(said) and 0 < end <= said.size and rows.size == end
  proved require every row in rows { row.size == script.places() }
  claim result.size == script.places()
  claim every to, cost in result { is_unbeaten(script, said, rows, end, to, cost) }
  claim every to, cost in result { is_reached(script, said, rows, end, to, cost) }

  word = said[end - 1]
  var row = next_row(script, rows[end - 1], said_before(said, end - 1), word.sound)
  spec plain = row
  for i, it in word.respellings {
    invariant every to, cost in row {
      cost <= plain[to] and is_reached(script, said, rows, end, to, cost)
    }

    invariant every done in word.respellings[..i] {
      every to, cost in row {
        bounds(script, rows[end - done.count], said_before(said, end - done.count), done, to, cost)
      }
    }

    start = end - it.count
    add_respelling(script, rows[start], said_before(said, start), it, edit row)
  }

  row
}

// Lets him reach the end of each span that he has respelled, from the row `before`.
fn add_respelling(script: Script, before: [Int], last: Said, it: Respelling, edit row: List<Int>) {
  require before.size == script.places() and row.size == before.size
  claim row.size == before.size
  claim every to, cost in row {
    cost <= (old row)[to] and bounds(script, before, last, it, to, cost)
  }

  claim every to, cost in row {
    cost == (old row)[to] or meets(script, before, last, it, to, cost)
  }

  sources = best_sources(script, before, last)
  for span in it.spans {
    from = sources[span.start]
    row[span.end] =
      min(row[span.end], before[from] + script.respelling_cost(from, span.start, last, it.has_typo))
  }
}

fn next_row(script: Script, row: [Int], last: Said, sound: Str) -> List<Int> {
  require row.size == script.places()
  claim result.size == row.size and follows(script, row, last, sound, result)

  sources = best_sources(script, row, last)
  List.filled_by(row.size, to => {
    stayed = row[to] + script.step_cost(to, to, last, sound)
    from = sources[max(to - 1, 0)]
    min(stayed, row[from] + script.step_cost(from, to, last, sound))
  })
}

// For each place, the best one to travel there from. A jump's cost doesn't depend on its length, so
// it's enough to try the best place to leave from for each kind of move.
fn best_sources(script: Script, row: [Int], last: Said) -> List<Int> {
  require row.size == script.places()
  claim result.size == row.size
  claim every to, best in result { is_best_source(script, row, last, best, to) }

  to_jump = running_least(List.filled_by(row.size, at => row[at] + script.raggedness(at)))
  to_skip = running_least(
    List.filled_by(row.size, at => row[at] + if script.is_edge[at] { 0 } else { impossible })
  )

  var sources = List<Int>()
  for to in 0..row.size {
    invariant sources.size == to

    previous = max(to - 1, 0)
    near = cheaper_source(script, row, last, to, previous, to)
    far = cheaper_source(script, row, last, to_jump[previous], to_jump[row.size - 1], to)
    either = cheaper_source(script, row, last, near, far, to)
    best = cheaper_source(script, row, last, either, to_skip[previous], to)
    prove is_best_source(script, row, last, best, to)
    sources.push(best)
  }

  sources
}

fn cheaper_source(script: Script, row: [Int], last: Said, a: Int, b: Int, to: Int) -> Int {
  cost = row[a] + script.travel_cost(a, to, last)
  if cost <= row[b] or cost <= row[b] + script.travel_cost(b, to, last) { a } else { b }
}

// For each position, where the least cost up to there is.
fn running_least(costs: [Int]) -> List<Int> {
  claim result.size == costs.size
  claim every end, least in result {
    0 <= least <= end and every at in 0..=end { costs[least] <= costs[at] }
  }

  var found = List<Int>(), best = 0
  for next, cost in costs {
    if cost < costs[best] { best = next }
    found.push(best)
  }

  found
}

// A tie goes to the latest place, so that a wrong last word isn't taken for an extra one.
fn best_stop(script: Script, row: [Int]) -> Int {
  require row.size == script.places()
  claim 0 <= result < row.size
  claim every at in 0..row.size {
    row[result] + script.stop_cost(result) <= row[at] + script.stop_cost(at)
  }

  var best = 0
  for place in 0..row.size {
    if row[place] + script.stop_cost(place) <= row[best] + script.stop_cost(best) { best = place }
  }

  best
}

fn trace_back(script: Script, said: [Said], rows: [List<Int>], stop: Int) -> List<Match> {
  proved require script.suits(said)
    and are_rows(script, said, rows, said.size)
    and 0 <= stop < script.places()
  claim script.is_route(said, result) and result[result.size - 1].words.end == stop
  claim every i in 1..result.size {
    explains(script, said, rows, result[i - 1].words.end, result[i])
  }

  var route: List<Match> = [Match.empty(said.size, stop)]
  while route[0].said.end > 0 {
    (from, step) = step_back(script, said, rows, route[0].said.end, route[0].words.end)
    route[0] = step
    route.insert(0, Match.empty(step.said.start, from))
  }

  route
}

// The step that brought him to `to` with `end` words said, and the place that he took it from.
fn step_back(script: Script, said: [Said], rows: [List<Int>], end: Int, to: Int) -> (Int, Match) {
  proved require script.suits(said) and are_rows(script, said, rows, said.size)
  proved require 0 < end <= said.size and 0 <= to < script.places()
  claim 0 <= result.0 < script.places() and result.1.said.end == end and result.1.words.end == to
  claim script.is_step(said, result.0, result.1)
    and explains(script, said, rows, result.0, result.1)

  prove is_reached(script, said, rows, end, to, rows[end][to])
  for i, it in said[end - 1].respellings {
    invariant every done in said[end - 1].respellings[..i] {
      not meets(
        script,
        rows[end - done.count],
        said_before(said, end - done.count),
        done,
        to,
        rows[end][to],
      )
    }

    start = end - it.count
    last = said_before(said, start)
    for j, words in it.spans {
      invariant every tried in it.spans[..j] {
        tried.end != to or every from, cost in rows[start] {
          cost + script.respelling_cost(from, tried.start, last, it.has_typo) > rows[end][to]
        }
      }

      if words.end != to { continue }
      (from, cost) = best_origin(
        rows[start],
        words.start,
        at => script.respelling_cost(at, words.start, last, it.has_typo),
      )
      if cost <= rows[end][to] {
        return (from, Match { said: Span { start, end }, words, has_typo: it.has_typo })
      }
    }
  }

  k = end - 1
  last = said_before(said, k)
  (from, _) = best_origin(rows[k], to - 1, at => script.step_cost(at, to, last, said[k].sound))
  (from, plain_step(k, from, to))
}

// The best place to come from, and the cost by that way. A tie goes to the longest move. That puts
// a jump between two similar phrases as late as it can be, which is where they part ways.
fn best_origin(row: [Int], to: Int, cost_from: pure fn(Int) -> Int) -> (Int, Int) {
  require row.size > 0
  proved require every from in 0..row.size { cost_from(from) >= 0 }
  claim 0 <= result.0 < row.size and result.1 == row[result.0] + cost_from(result.0)
  claim every from in 0..row.size { result.1 <= row[from] + cost_from(from) }

  var best = 0, least = row[0] + cost_from(0)
  for from in 0..row.size {
    if row[from] > least { continue }
    cost = row[from] + cost_from(from)
    is_longer = (to - from).abs() > (to - best).abs()
    if cost < least or (cost == least and is_longer) { (best, least) = (from, cost) }
  }

  (best, least)
}
