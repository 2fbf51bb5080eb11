// Finds the stage directions in a text, such as "[pause for laughs]". They show, but aren't said.

pub data Piece { text: Str, is_direction: Bool }

// The directions, and what's before, between and after them. That may be nothing.
pub fn cut(text: Str) -> List<Piece> {
  // The views draw these, so no byte of what was pasted may be lost.
  claim result.size > 0 and result.flat_map(it => it.text.bytes) == text.bytes

  // All the directions are found, and nothing else is taken for one.
  claim every it in result[..result.size - 1] { is_rightly_named(it) }
  claim not result[result.size - 1].is_direction
    and has_no_direction(result[result.size - 1].text.bytes)

  var pieces = List<Piece>(), start = 0, opening: Int? = none
  for at, byte in text.bytes {
    invariant if opening is some(from) {
      start <= from < at
        and text.bytes[from] == '['
        and every i in from..at { text.bytes[i] != ']' and text.bytes[i] != '\n' }
    }

    invariant has_no_direction(text.bytes[start..at])
    invariant opens_none(text.bytes[start..(opening else at)])

    if byte == '\n' {
      opening = none
    } else if byte == '[' and opening is none {
      opening = at
    } else if byte == ']' and opening is some(from) {
      pieces.push(Piece { text: text[start..from], is_direction: false })
      pieces.push(Piece { text: text[from..at + 1], is_direction: true })
      start = at + 1
      opening = none
    }
  }

  pieces.push(Piece { text: text[start..], is_direction: false })
  pieces
}

// A direction runs from "[" to the next "]" on its line. What comes before one has no part of any.
pub spec fn is_rightly_named(piece: Piece) -> Bool {
  bytes = piece.text.bytes
  if not piece.is_direction { return has_no_direction(bytes) and opens_none(bytes) }
  bytes.size >= 2
    and bytes[0] == '['
    and bytes[bytes.size - 1] == ']'
    and every i in 0..bytes.size - 1 { bytes[i] != ']' and bytes[i] != '\n' }
}

pub spec fn has_no_direction(bytes: [u8]) -> Bool {
  every to, byte in bytes { byte != ']' or opens_none(bytes[..to]) }
}

// There's no "[" on the last line.
pub spec fn opens_none(bytes: [u8]) -> Bool {
  every from, byte in bytes {
    byte != '[' or any i in from..bytes.size { bytes[i] == '\n' }
  }
}

// The text with each byte of a direction turned into punctuation, so that the rest keeps its place.
pub fn masked(text: Str) -> Text {
  cut(text)
    .map(it => if it.is_direction { "*".repeat(it.text.size) } else { Text(it.text) })
    .join("")
}

// The spaces before a direction go with it, so "now [wave], all" is "now, all".
pub fn without(text: Str) -> Text {
  if not text.has('[') { return text }
  pieces = cut(text)
  var rest = ""
  for i, piece in pieces {
    if piece.is_direction { continue }
    rest.add(if i + 1 < pieces.size { piece.text.trim_end_chars(spaces) } else { piece.text })
  }

  rest
}

const spaces = ascii_set(" ")

// A blank text isn't.
pub fn is_all_directions(text: Str) -> Bool { not text.is_blank() and without(text).is_blank() }

pub fn are_in(text: Str) -> Bool { text.has('[') and cut(text).any(it => it.is_direction) }

// A line that's being typed, up to a "[" that he has yet to close.
pub fn before_unclosed(line: Str) -> Str { line[..masked(line).bytes.find('[') else line.size] }
