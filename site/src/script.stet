// What each way of reading a recital costs. The cheapest reading is the one that the page reports.
//
// A *place* is a gap between words, so place 3 is just before word 3. A *route* has the speaker's
// place before he begins, and then his place after each word that he says.
import ./passage { Passage, Span }

// `is_edge` says, for each place, whether a line begins or ends there. `span` is what he set out
// to recite, though he may stray from it.
pub data Script { sounds: List<Text>, is_edge: List<Bool>, span: Span }
  where is_edge.size == sounds.size + 1 and span.end <= sounds.size

pub fn Script.new(text: Passage, span: Span) -> Script {
  var is_edge = List.filled(text.size() + 1, false)
  for line in text.lines() {
    is_edge[line.start] = true
    is_edge[line.end] = true
  }

  Script { sounds: text.sounds(), is_edge, span }
}

// That's enough to say the longest passage twice over.
pub const max_said = 2 * passage.max_words

// Skipping lines is so cheap that all the skips in a recital cost less than one wrong word. So a
// reading never blames a word where a skipped line would explain it.
pub const line_skip = 1
const stop_in_mid_line = 2
const overrun = 4_000
pub const mistake = 10_000

// Any other jump takes two or three right words to show, so one stray word isn't taken for a jump.
const jump_ahead = 12_000
const jump_back = 19_000
const ragged_end = 2_000

// Sliding into a similar phrase is a better reading than a skipped line and a wrong word.
const slide_ahead = 5_000

// No real reading costs this much.
pub const impossible = 1_000_000_000

pub fn Script.places(self) -> Int { @is_edge.size }

pub fn Script.start_cost(self, place: Int) -> Int {
  if place == @span.start { 0 } else { impossible }
}

pub fn Script.stop_cost(self, place: Int) -> Int {
  unfinished = if @is_edge[place] { 0 } else { stop_in_mid_line }
  unfinished + if place > @span.end { overrun } else { 0 }
}

// People are likelier to leave and land between lines.
pub fn Script.raggedness(self, place: Int) -> Int {
  if @is_edge[place] { 0 } else { ragged_end }
}

// The cost of going from one place to another without saying anything, just after he said `last`.
pub fn Script.travel_cost(self, from: Int, to: Int, last: Str) -> Int {
  if to == from { return 0 }
  if to < from { return jump_back + @raggedness(from) + @raggedness(to) }
  if @is_edge[from] and @is_edge[to] { return line_skip }
  leap = if @sounds[to - 1] == last { slide_ahead } else { jump_ahead }
  jump = leap + @raggedness(from) + @raggedness(to)
  if to == from + 1 { min(jump, mistake) } else { jump }
}

// The cost of saying one word. It stands for the word just before his new place, or else it's an
// extra word, if he hasn't moved or there's no word there.
pub fn Script.step_cost(self, from: Int, to: Int, last: Str, sound: Str) -> Int {
  if to == from { return mistake }
  if to == 0 { return @travel_cost(from, 0, last) + mistake }
  @travel_cost(from, to - 1, last) + if @sounds[to - 1] == sound { 0 } else { mistake }
}

pub fn said_before(said: [Text], k: Int) -> Str {
  if k > 0 { said[k - 1] } else { "" }
}

pub spec fn Script.is_route(self, said: [Text], route: [Int]) -> Bool {
  route.size == said.size + 1 and every place in route { 0 <= place < @places() }
}

// The cost of a route's first `count` words.
pub spec fn Script.cost_so_far(self, said: [Text], route: [Int], count: Int) -> Int {
  require @is_route(said, route) and 0 <= count <= said.size

  if count == 0 { return @start_cost(route[0]) }
  @cost_so_far(said, route, count - 1)
    + @step_cost(route[count - 1], route[count], said_before(said, count - 1), said[count - 1])
}

pub spec fn Script.cost(self, said: [Text], route: [Int]) -> Int {
  require @is_route(said, route)

  @cost_so_far(said, route, said.size) + @stop_cost(route[said.size])
}
