// Finds where a recital left the passage's own path, and tells a slip from a wrong turn.
import ./fork { Fork }
import ./marks
import ./passage { Passage, Span }
import ./recital { Said }
import ./script { Script, shortest_skip }
import ./spelling { Match }

// `dropped` has the words that he passed over by a slip. `forks` has his wrong turns, each of which
// becomes a join.
pub data Detours { dropped: List<Span>, forks: List<Fork> }

pub fn Detours.new(text: Passage, script: Script, said: [Said], route: [Match]) -> Detours {
  claim if is_smooth(script, route) { result.dropped.size == 0 }

  moves = find_moves(route, script)
  Detours {
    dropped: moves.filter_map(it => dropped_by(it, text, script)),
    forks: find_forks(moves, text, script, said, route),
  }
}

// Each time that he didn't go on with the next word, including a stop before the end.
fn find_moves(route: [Match], script: Script) -> List<Fork> {
  claim if is_smooth(script, route) {
    every move in result { is_no_slip(move, script) }
  }

  span = script.span
  var moves = List<Fork>(), place = span.start
  for i, step in route {
    invariant if is_smooth(script, route) {
      place == route[max(i - 1, 0)].words.end and every move in moves { is_no_slip(move, script) }
    }

    if step.words.size() == 0 { continue }
    if step.words.start != place { moves.push(Fork { at: place, lure: step.words.start }) }
    place = step.words.end
  }

  if place < span.end { moves.push(Fork { at: place, lure: none }) }
  moves
}

// The words that a move passes over, if it's only a slip.
fn dropped_by(move: Fork, text: Passage, script: Script) -> Span? {
  claim if is_no_slip(move, script) { result is none }

  end = move.lure else script.span.end
  if not (0 < end - move.at < shortest_skip) or move.kind(text) == :similar_phrases { return none }

  // There's a whole line between any two edges.
  if script.is_edge[move.at..end + 1].count(it => it) > 1 { return none }
  Span { start: move.at, end }
}

// Most forks are among the moves. An early ending isn't, since the alignment can't see it.
fn find_forks(
  moves: [Fork],
  text: Passage,
  script: Script,
  said: [Said],
  route: [Match],
) -> List<Fork> {
  fetched = find_fetched(route, script, said)
  wrong_turns = moves.filter(it => is_wrong_turn(it, text, script, fetched))
  var forks = without_returns(wrong_turns, text, script.span)
  if find_early_ending(route, script, said) is some(jump) and not forks.has(jump) {
    forks.push(jump)
  }

  forks
}

// Leaving out a few words is more than a slip if he ends by going back for them.
fn is_wrong_turn(move: Fork, text: Passage, script: Script, fetched: [Int]) -> Bool {
  passed = dropped_by(move, text, script) else return true
  move.lure is not none and fetched.any(at => passed.has(at))
}

// The words that he left out and went back for once he had reached the end, if he then stopped
// short.
fn find_fetched(route: [Match], script: Script, said: [Said]) -> List<Int> {
  end = script.span.end
  arrival = route.find_where(step => step.words.end >= end) else return []
  stop = route[route.size - 1].words.end
  later = if stop < end {
    route[arrival + 1..].flat_map(step => step.words.positions())
  } else {
    find_afterthought(route, script, said)
  }

  reached = Set.of(route[..arrival + 1].flat_map(step => step.words.positions()))
  later.filter(at => not reached.has(at))
}

// A word or two are too few for the alignment to see a jump by, so it takes them for extra words at
// the end. This has the positions of each stretch, short of the end, that they spell.
fn find_afterthought(route: [Match], script: Script, said: [Said]) -> List<Int> {
  last = route.last_where(step => step.words.size() > 0) else return []
  added = said[last.said.end..].map(word => copy word.sound)
  var found = List<Int>()
  for start in script.span.start..script.span.end - added.size {
    stretch = Span { start, end: start + added.size }
    if script.sounds[start..stretch.end] == added { found.extend(stretch.positions()) }
  }

  found
}

// In the same way, if he jumps to the last few words and then goes back for all that he passed
// over, it takes those for extra words, and has him stop just before them.
fn find_early_ending(route: [Match], script: Script, said: [Said]) -> Fork? {
  (stop, end) = (route[route.size - 1].words.end, script.span.end)
  if route.any(step => step.words.end >= end) { return none }
  closing = script.sounds[stop..end]
  for i in 1..route.size - closing.size {
    (at, steps) = (route[i - 1].words.end, route[i..i + closing.size])
    if script.span.start <= at < stop
        and steps.all(step => step.words.size() == 0)
        and steps.map(step => copy said[step.said.start].sound) == closing {
      return Fork { at, lure: stop }
    }
  }

  none
}

// Starting a line again isn't a fork, and nor is finding his way back to a place that he left.
fn without_returns(moves: [Fork], text: Passage, span: Span) -> List<Fork> {
  var forks = List<Fork>(), left = List<Int>()
  for move in moves {
    if left.find_where(place => returns_to(move, place, text)) is some(i) {
      left[i] = move.at
    } else if move.kind(text) == :similar_phrases or not returns_to(move, move.at - 1, text) {
      left.push(move.at)
      if span.has(move.at) and not forks.has(move) { forks.push(move) }
    }
  }

  // If he had already reached the end, and only went back for something, he didn't stop early.
  forks.filter(it => it.lure is not none or not left.has(span.end))
}

fn returns_to(move: Fork, place: Int, text: Passage) -> Bool {
  lure = move.lure else return false
  lure <= place and text.line_number(lure) == text.line_number(place)
}

// The route has no extra word, skips only whole lines, and doesn't stop just short of the end.
pub spec fn is_smooth(script: Script, route: [Match]) -> Bool {
  if not marks.only_skips_lines(script, route) { return false }
  stop = route[route.size - 1].words.end
  stop < script.places()
    and not script.is_just_short(stop)
    and script.is_edge[script.span.end]
    and route[0].words.size() == 0
    and every i in 1..route.size { route[i].words.size() > 0 }
}

spec fn is_no_slip(move: Fork, script: Script) -> Bool {
  end = move.lure else script.span.end
  end - move.at >= shortest_skip
    or (script.is_edge.get(move.at) == true and script.is_edge.get(end) == true)
}
