// What each way of reading a recital costs. The cheapest reading is the one that the page reports.
//
// A *place* is a gap between words, so place 3 is just before word 3. A *route* is a list of
// *steps*, each of which matches the next of what he said with the words that it stands for, and
// leaves him at their end. The first step is empty, and only has his place before he begins.
import ./passage { Passage, Span }
import ./recital { Said }
import ./spelling { Match }
import ./words

// `is_edge` says, for each place, whether a line begins or ends there. `span` is what he set out
// to recite, though he may stray from it.
pub data Script { sounds: List<Text>, is_edge: List<Bool>, span: Span }
  where is_edge.size == sounds.size + 1 and span.end <= sounds.size

pub fn Script.new(text: Passage, span: Span) -> Script {
  claim result.span == span and result.sounds.size == text.words.size
  claim every at, word in text.words { result.sounds[at] == words.sound(word.letters) }
  claim every place, it in result.is_edge { it == text.is_edge(place) }

  Script { sounds: text.sounds(), is_edge: text.edges(), span }
}

// That's enough to say the longest passage twice over.
pub const max_said = 2 * passage.max_words

// A recital has more words than that.
pub data TooLong {}

// Skipping lines is so cheap that all the skips in a recital cost less than one wrong word. So a
// reading never blames a word where a skipped line would explain it.
pub const line_skip = 1
const stop_in_mid_line = 2
const overrun = 4_000
pub const mistake = 10_000

// Leaving out fewer words than this, and no whole line, is a slip and not a lost place.
pub const shortest_skip = 4

// So stopping that close to the end blames the last words, and costs more than all the skips too.
pub const stop_just_short = 1_300

// Any other jump takes two or three right words to show, so one stray word isn't taken for a jump.
const jump_ahead = 12_000
const jump_back = 19_000
const ragged_end = 2_000

// Sliding into a similar phrase is a better reading than a skipped line and a wrong word.
const slide_ahead = 5_000

// No real reading costs this much.
pub const impossible = 1_000_000_000

pub fn Script.places(self) -> Int { @is_edge.size }

pub fn Script.start_cost(self, place: Int) -> Int {
  if place == @span.start { 0 } else { impossible }
}

pub fn Script.stop_cost(self, place: Int) -> Int {
  if @is_just_short(place) { return stop_just_short }
  unfinished = if @is_edge[place] { 0 } else { stop_in_mid_line }
  unfinished + @pause_cost(place)
}

// Someone who has only dried up is as likely to be inside a line as at its end.
pub fn Script.pause_cost(self, place: Int) -> Int {
  if place > @span.end { overrun } else { 0 }
}

pub fn Script.is_just_short(self, place: Int) -> Bool {
  not @is_edge[place] and 0 < @span.end - place < shortest_skip
}

// People are likelier to leave and land between lines.
pub fn Script.raggedness(self, place: Int) -> Int {
  if @is_edge[place] { 0 } else { ragged_end }
}

// The cost of going from one place to another without saying anything, just after he said `last`.
pub fn Script.travel_cost(self, from: Int, to: Int, last: Said) -> Int {
  if to == from { return 0 }
  if to < from { return jump_back + @raggedness(from) + @raggedness(to) }
  if @is_edge[from] and @is_edge[to] { return line_skip }
  leap = if @sounds[to - 1] == last.sound or last.ends_at(to) { slide_ahead } else { jump_ahead }
  jump = leap + @raggedness(from) + @raggedness(to)
  if to == from + 1 { min(jump, mistake) } else { jump }
}

// The cost of saying one word. It stands for the word just before his new place, or else it's an
// extra word, if he hasn't moved or there's no word there.
pub fn Script.step_cost(self, from: Int, to: Int, last: Said, sound: Str) -> Int {
  if to == from { return mistake }
  if to == 0 { return @travel_cost(from, 0, last) + mistake }
  @travel_cost(from, to - 1, last) + if @sounds[to - 1] == sound { 0 } else { mistake }
}

// The cost of a respelling of the words from `start` on. A typo is a mistake here, as it is in any
// other word, so a reading without one is preferred.
pub fn Script.respelling_cost(self, from: Int, start: Int, last: Said, has_typo: Bool) -> Int {
  @travel_cost(from, start, last) + if has_typo { mistake } else { 0 }
}

const silence = Said { letters: "", sound: "" }

pub fn said_before(said: [Said], k: Int) -> read Said {
  if k > 0 { said[k - 1] } else { silence }
}

// The step in which he says just the word `k`, as `step_cost` reads it.
pub fn plain_step(k: Int, from: Int, to: Int) -> Match {
  start = if to == from or to == 0 { to } else { to - 1 }
  Match { said: Span { start: k, end: k + 1 }, words: Span { start, end: to } }
}

// Each respelling lies inside the recital and the passage, and isn't just one word for another.
pub fn Script.suits(self, said: [Said]) -> Bool {
  for k, word in said {
    for it in word.respellings {
      if not (1 <= it.count <= k + 1) { return false }
      if not it.spans.all(
        span => span.start < span.end < @places() and it.count + span.size() > 2
      ) {
        return false
      }
    }
  }

  true
}

pub spec fn Script.is_step(self, said: [Said], from: Int, step: Match) -> Bool {
  step.said.start < step.said.end <= said.size
    and step.words.end < @places()
    and if step.is_respelled() {
      any it in said[step.said.end - 1].respellings {
        it.count == step.said.size() and it.has_typo == step.has_typo and it.spans.has(step.words)
      }
    } else {
      (step.words.size() == 0) == (step.words.end == from or step.words.end == 0)
    }
}

pub spec fn Script.is_route(self, said: [Said], route: [Match]) -> Bool {
  route.size > 0
    and said.size <= Size.max_items()
    and route[0].said.end == 0
    and route[0].words.size() == 0
    and route[0].words.end < @places()
    and route[route.size - 1].said.end == said.size
    and every i in 1..route.size {
      route[i].said.start == route[i - 1].said.end
        and @is_step(said, route[i - 1].words.end, route[i])
    }
}

pub spec fn Script.cost_of(self, said: [Said], from: Int, step: Match) -> Int {
  last = said_before(said, step.said.start)
  if step.is_respelled() {
    return @respelling_cost(from, step.words.start, last, step.has_typo)
  }

  @step_cost(from, step.words.end, last, said[step.said.start].sound)
}

// The cost of a route's first `count` steps.
pub spec fn Script.cost_so_far(self, said: [Said], route: [Match], count: Int) -> Int {
  require @is_route(said, route) and 0 <= count < route.size

  if count == 0 { return @start_cost(route[0].words.end) }
  @cost_so_far(said, route, count - 1) + @cost_of(said, route[count - 1].words.end, route[count])
}

pub spec fn Script.cost(self, said: [Said], route: [Match]) -> Int {
  require @is_route(said, route)

  @cost_so_far(said, route, route.size - 1) + @stop_cost(route[route.size - 1].words.end)
}
