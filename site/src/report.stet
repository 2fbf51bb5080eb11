// Says how a recital went: a verdict on each word, and the forks where he lost his way.
import ./fork { Fork }
import ./marks { Marking }
import ./passage { Passage, Span }
import ./recital { Said }
import ./script { Script }
import ./spelling { Match }
import ./words

// A word is `dropped` from a line that he otherwise said, and `skipped` if he never came to it.
pub type Verdict = right | wrong(instead: Text) | dropped | skipped

// `verdicts` covers the whole passage. `extras` has the words that he added, by their place.
pub data Report {
  span: Span,
  verdicts: List<Verdict>,
  extras: Map<Int, List<Text>>,
  forks: List<Fork>,
  stopped_at: Int,
}

pub data TooLong {}

pub fn Report.new(text: Passage, span: Span, typed: Str) -> Report fails TooLong {
  said = recital.hear(text, typed)
  if said.size > script.max_said { fail TooLong {} }
  marking = marks.mark_recital(Script(text, span), said)
  moves = find_moves(marking.route, span)
  Report {
    span,
    verdicts: find_verdicts(
      text,
      said,
      marking,
      moves.filter_map(it => dropped_by(it, text, span)),
    ),
    extras: find_extras(said, marking.route),
    forks: find_forks(text, span, moves.filter(it => dropped_by(it, text, span) is none)),
    stopped_at: marking.route[marking.route.size - 1].words.end,
  }
}

pub fn Report.count(self, is_counted: fn(Verdict) -> Bool) -> Int {
  @verdicts[@span.start..@span.end].count(is_counted)
}

// Whether he came up to a word, and went on with it as he should.
pub fn Report.crosses(self, at: Int) -> Bool {
  has_arrived = at == 0 or (@span.has(at - 1) and @verdicts[at - 1] != :skipped)
  has_arrived and @span.has(at) and @verdicts[at] == :right and not @forks.any(it => it.at == at)
}

// Each time that he didn't go on with the next word, including a stop before the end.
fn find_moves(route: [Match], span: Span) -> List<Fork> {
  var moves = List<Fork>(), place = span.start
  for step in route {
    if step.words.size() == 0 { continue }
    if step.words.start != place { moves.push(Fork { at: place, lure: step.words.start }) }
    place = step.words.end
  }

  if place < span.end { moves.push(Fork { at: place, lure: none }) }
  moves
}

// The words that a move passes over, if it's only a slip.
fn dropped_by(move: Fork, text: Passage, span: Span) -> Span? {
  end = move.lure else span.end
  if not (0 < end - move.at < script.shortest_skip) or move.kind(text) == :similar_phrases {
    return none
  }

  if text.lines().any(line => move.at <= line.start and line.end <= end) { return none }
  Span { start: move.at, end }
}

fn find_verdicts(text: Passage, said: [Said], marking: Marking, dropped: [Span]) -> List<Verdict> {
  List.filled_by(text.size(), at => match marking.marks[at] {
    :right => Verdict.right
    :wrong(k) if words.passes_for(said[k].letters, text.words[at].letters) => :right
    :wrong(k) => :wrong(said[k].letters)
    :unsaid => if dropped.any(span => span.has(at)) { :dropped } else { :skipped }
  })
}

fn find_extras(said: [Said], route: [Match]) -> Map<Int, List<Text>> {
  var extras = Map<Int, List<Text>>()
  for i in 1..route.size {
    if route[i].words.size() > 0 { continue }
    extras.get_or_insert(route[i - 1].words.end, []).push(said[route[i].said.start].letters)
  }

  extras
}

// Starting a line again isn't a fork, and nor is finding his way back to a place that he left.
fn find_forks(text: Passage, span: Span, moves: [Fork]) -> List<Fork> {
  var forks = List<Fork>(), left = List<Int>()
  for move in moves {
    if left.find_where(place => returns_to(move, place, text)) is some(i) {
      left[i] = move.at
    } else if move.kind(text) == :similar_phrases or not returns_to(move, move.at - 1, text) {
      left.push(move.at)
      if span.has(move.at) and not forks.has(move) { forks.push(move) }
    }
  }

  // If he had already reached the end, and only went back for something, he didn't stop early.
  forks.filter(it => it.lure is not none or not left.has(span.end))
}

fn returns_to(move: Fork, place: Int, text: Passage) -> Bool {
  lure = move.lure else return false
  lure <= place and text.line_number(lure) == text.line_number(place)
}
