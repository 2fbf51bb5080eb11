// Marks each word of the passage by what was said for it.
import ./align
import ./script { Script }

part proofs/marks

// A wrong word holds the position, in the recital, of what was said instead.
pub type Mark = unsaid | right | wrong(instead: Int)

pub data Marking { route: List<Int>, marks: List<Mark> }

pub fn mark_recital(text: Script, said: [Text]) -> Marking {
  require said.size <= script.max_said
  claim text.is_route(said, result.route) and result.marks.size == text.sounds.size

  // Suppose that he really took the route `taken`. However many lines it skips, no more words are
  // marked wrong, and no more of what he said goes without credit, than the slips that he made.
  claim every taken: List<Int> {
    if text.is_route(said, taken) and only_skips_lines(text, taken) {
      made = slips(text, said, taken, said.size)
      result.marks.count(is_wrong) <= made and slips(text, said, result.route, said.size) <= made
    }
  }

  claim every k in 0..said.size { is_credited(text, said, result.route, result.marks, k) }

  route = align.cheapest_route(text, said)
  proof skips_add_no_slips(text, said, route)
  Marking { marks: mark_route(text, said, route), route }
}

// Which word of the passage the recital's word `k` stands for, unless it's an extra one.
pub fn word_meant(route: [Int], k: Int) -> Int? {
  to = route[k + 1]
  if to == route[k] or to <= 0 { none } else { to - 1 }
}

// A word that's said twice is right if it was right either time, so he can correct himself.
fn mark_route(text: Script, said: [Text], route: [Int]) -> List<Mark> {
  proved require text.is_route(said, route)
  claim result.size == text.sounds.size
  claim result.count(is_wrong) <= slips(text, said, route, said.size)
  claim every k in 0..said.size { is_credited(text, said, route, result, k) }

  // He's never given credit for a word that he didn't say.
  claim every at, mark in result { mark != :right or said.has(text.sounds[at]) }

  var marks = List.filled(text.sounds.size, Mark.unsaid)
  for k, sound in said {
    invariant marks.count(is_wrong) <= slips(text, said, route, k)

    at = word_meant(route, k) else continue
    if text.sounds[at] == sound {
      marks[at] = :right
    } else if marks[at] != :right {
      marks[at] = :wrong(k)
    }
  }

  marks
}

pub spec fn is_wrong(mark: Mark) -> Bool { mark is :wrong(_) }

// The route begins at the start, and leaves nothing out on its way but whole lines.
pub spec fn only_skips_lines(text: Script, route: [Int]) -> Bool {
  route.first() == text.span.start and every k in 1..route.size {
    (from, at) = (route[k - 1], route[k] - 1)
    are_edges = text.is_edge.get(from) == true and text.is_edge.get(at) == true
    route[k] == from or at == from or (at > from and are_edges)
  }
}

// A slip is a word that's extra, or that isn't the one it stands for.
pub spec fn is_slip(text: Script, said: [Text], route: [Int], k: Int) -> Bool {
  require text.is_route(said, route) and 0 <= k < said.size

  route[k + 1] == route[k] or route[k + 1] == 0 or text.sounds[route[k + 1] - 1] != said[k]
}

pub spec fn slips(text: Script, said: [Text], route: [Int], count: Int) -> Int {
  require text.is_route(said, route) and 0 <= count <= said.size

  if count == 0 { return 0 }
  slips(text, said, route, count - 1) + if is_slip(text, said, route, count - 1) { 1 } else { 0 }
}

pub spec fn is_credited(text: Script, said: [Text], route: [Int], marks: [Mark], k: Int) -> Bool {
  require text.is_route(said, route) and 0 <= k < said.size

  is_slip(text, said, route, k) or marks.get(route[k + 1] - 1) == Mark.right
}
