// Marks each word of the passage by what was said for it.
import ./align
import ./passage { Span }
import ./recital { Said }
import ./script { Script, line_skip, max_said, mistake, stop_just_short }
import ./spelling { Match }
import ./words

part proofs/marks

// A wrong word holds the position, in the recital, of what was said instead.
pub type Mark = unsaid | right | wrong(instead: Int)

pub data Marking { route: List<Match>, marks: List<Mark> }

pub fn mark_recital(script: Script, said: [Said]) -> Marking {
  require said.size <= max_said and script.suits(said)
  require script.sounds.size <= passage.max_words
  claim script.is_route(said, result.route) and result.marks.size == script.sounds.size

  // Suppose that he really took the route `taken`. However many lines it skips, and whichever
  // respellings it uses, no more words are marked wrong, and no more of what he said goes without
  // credit, than the slips that he made.
  claim every taken: List<Match> {
    if script.is_route(said, taken) and only_skips_lines(script, taken) {
      made = slips(script, said, taken, taken.size - 1)
      result.marks.count(is_wrong) <= made
        and slips(script, said, result.route, result.route.size - 1) <= made
    }
  }

  // If he said whole lines and nothing else, it's read with no other kind of jump.
  claim every taken: List<Match> {
    if is_whole_lines(script, said, taken) {
      only_skips_lines(script, result.route)
        and not script.is_just_short(result.route[result.route.size - 1].words.end)
    }
  }

  claim if ends_on_last_word(script, said) {
    result.marks[script.span.end - 1] == :right or ends_in_place(script, said, result.route)
  }

  claim every i in 1..result.route.size { is_credited(script, said, result.marks, result.route[i]) }
  claim every at, mark in result.marks { is_earned(script, said, result.route, at, mark) }

  cheapest = align.cheapest_route(script, said)
  proof skips_add_no_slips(script, said, cheapest)
  proof whole_lines_are_read_so(script, said, cheapest)
  route = trust_last_word(script, said, cheapest)
  Marking { marks: mark_route(script, said, route), route }
}

// Many toasts end on one word, which is too little for the alignment to see a jump by. So if his
// last word would be blamed, and it's the span's last, which he has yet to say, he jumped to it.
fn trust_last_word(script: Script, said: [Said], route: [Match]) -> List<Match> {
  proved require script.is_route(said, route) and script.suits(said)
  claim script.is_route(said, result)
  claim slips(script, said, result, result.size - 1) <= slips(script, said, route, route.size - 1)
  claim if slips(script, said, route, route.size - 1) == 0 { result == route }
  claim if ends_on_last_word(script, said) {
    mark_route(script, said, result)[script.span.end - 1] == :right
      or ends_in_place(script, said, result)
  }

  if route.size == 1 or script.span.size() == 0 { return route }
  is_said = mark_route(script, said, route)[script.span.end - 1] == :right
  if is_said or not is_blamed(script, said, route[route.size - 1]) { return route }

  // If he typed it as several words, it takes the place of several steps.
  for i in reverse 1..route.size {
    invariant i == route.size or not ends_on_last_word(script, said)

    if route[i - 1].words.end == script.span.end { break }
    if closing_step(script, said, route[i].said.start) is some(step) { return route[..i] + [step] }
  }

  route
}

// Whether the step's word is extra, or is wrong and isn't a typo that's forgiven.
fn is_blamed(script: Script, said: [Said], step: Match) -> Bool {
  if step.is_respelled() { return false }
  if step.words.size() == 0 { return true }
  (word, wanted) = (said[step.said.start], script.sounds[step.words.start])
  word.sound != wanted
    and not words.sounds_like(words.sound(word.letters).char_list(), wanted.char_list())
}

// The step that ends the span, if that's what he says from his word `k` on.
fn closing_step(script: Script, said: [Said], k: Int) -> Match? {
  (rest, word, end) = (Span { start: k, end: said.size }, said[said.size - 1], script.span.end)
  if rest.size() == 1 and word.sound == script.sounds[end - 1] {
    return Match { said: rest, words: Span { start: end - 1, end } }
  }

  for it in word.respellings {
    if it.count == rest.size() and it.spans.first_where(span => span.end == end) is some(spelled) {
      return Match { said: rest, words: spelled, has_typo: it.has_typo }
    }
  }

  none
}

// A word that's said twice is right if it was right either time, so he can correct himself.
fn mark_route(script: Script, said: [Said], route: [Match]) -> List<Mark> {
  proved require script.is_route(said, route)
  claim result.size == script.sounds.size
  claim result.count(is_wrong) <= slips(script, said, route, route.size - 1)
  claim every i in 1..route.size { is_credited(script, said, result, route[i]) }

  // He's never given credit for a word that he didn't say.
  claim every at, mark in result { is_earned(script, said, route, at, mark) }

  var marks = List.filled(script.sounds.size, Mark.unsaid)
  for i in 1..route.size {
    step = route[i]
    (k, at) = (step.said.start, step.words.start)
    if step.words.size() == 0 { continue }
    if step.is_respelled() or script.sounds[at] == said[k].sound {
      for right in at..step.words.end { marks[right] = :right }
    } else if marks[at] != :right {
      marks[at] = :wrong(k)
    }
  }

  marks
}

pub spec fn is_wrong(mark: Mark) -> Bool { mark is :wrong(_) }

// The route begins at the start, and leaves nothing out on its way but whole lines.
pub spec fn only_skips_lines(script: Script, route: [Match]) -> Bool {
  route.size > 0 and route[0].words.end == script.span.start and every i in 1..route.size {
    goes_on(script, route[i - 1].words.end, route[i].words.start)
  }
}

pub spec fn goes_on(script: Script, from: Int, at: Int) -> Bool {
  at == from or (at > from and script.is_edge.get(from) == true and script.is_edge.get(at) == true)
}

// He says some of the span's lines, in order and with no slip, and stops at the end of one.
pub spec fn is_whole_lines(script: Script, said: [Said], route: [Match]) -> Bool {
  if not script.is_route(said, route) { return false }
  stop = route[route.size - 1].words.end
  only_skips_lines(script, route)
    and slips(script, said, route, route.size - 1) == 0
    and script.is_edge[stop]
    and stop <= script.span.end
}

// A slip is a word that's extra, or that isn't exactly the one it stands for.
pub spec fn is_slip(script: Script, said: [Said], step: Match) -> Bool {
  if step.is_respelled() { return step.has_typo }
  step.words.size() == 0 or script.sounds[step.words.start] != said[step.said.start].sound
}

pub spec fn slips(script: Script, said: [Said], route: [Match], count: Int) -> Int {
  require script.is_route(said, route) and 0 <= count < route.size
  claim result >= 0

  if count == 0 { return 0 }
  slips(script, said, route, count - 1) + if is_slip(script, said, route[count]) { 1 } else { 0 }
}

pub spec fn is_credited(script: Script, said: [Said], marks: [Mark], step: Match) -> Bool {
  is_slip(script, said, step)
    or every at in step.words.start..step.words.end { marks.get(at) == Mark.right }
}

// A word only has a mark if a step of the route stands for it.
pub spec fn is_earned(script: Script, said: [Said], route: [Match], at: Int, mark: Mark) -> Bool {
  mark == :unsaid or any i in 1..route.size {
    route[i].words.has(at) and mark == mark_for(script, said, route[i])
  }
}

// A respelling is right even with a typo, since it's only found if that's forgiven.
pub spec fn mark_for(script: Script, said: [Said], step: Match) -> Mark {
  if step.is_respelled() or not is_slip(script, said, step) {
    :right
  } else {
    :wrong(step.said.start)
  }
}

pub spec fn ends_on_last_word(script: Script, said: [Said]) -> Bool {
  script.span.size() > 0
    and said.size > 0
    and said[said.size - 1].sound == script.sounds[script.span.end - 1]
}

// His last word passes for the one that he had come to, or he had no more of the span to say.
pub spec fn ends_in_place(script: Script, said: [Said], route: [Match]) -> Bool {
  require script.is_route(said, route) and said.size > 0

  (step, word) = (route[route.size - 1], said[said.size - 1])
  route[route.size - 2].words.end == script.span.end
    or step.is_respelled()
    or (step.words.size() > 0
      and (word.sound == script.sounds[step.words.start]
        or words.is_close(
          words.sound(word.letters).chars.remaining(),
          script.sounds[step.words.start].chars.remaining(),
        )))
}
