// Finds the stage directions in a text, such as "[pause for laughs]". They show, but aren't said.

pub data Piece { text: Str, is_direction: Bool }

// The directions, and what's before, between and after them. That may be nothing.
pub fn cut(text: Str) -> List<Piece> {
  var pieces = List<Piece>(), start = 0, opening: Int? = none
  for at, byte in text.bytes {
    if byte == '\n' {
      opening = none
    } else if byte == '[' and opening is none {
      opening = at
    } else if byte == ']' and opening is some(from) {
      pieces.push(Piece { text: text[start..from], is_direction: false })
      pieces.push(Piece { text: text[from..at + 1], is_direction: true })
      start = at + 1
      opening = none
    }
  }

  pieces.push(Piece { text: text[start..], is_direction: false })
  pieces
}

// The text with each byte of a direction turned into punctuation, so that the rest keeps its place.
pub fn masked(text: Str) -> Text {
  cut(text)
    .map(it => if it.is_direction { "*".repeat(it.text.size) } else { Text(it.text) })
    .join("")
}

// The spaces before a direction go with it, so "now [wave], all" is "now, all".
pub fn without(text: Str) -> Text {
  if not text.has('[') { return text }
  pieces = cut(text)
  var rest = ""
  for i, piece in pieces {
    if piece.is_direction { continue }
    rest.add(if i + 1 < pieces.size { piece.text.trim_end_chars(spaces) } else { piece.text })
  }

  rest
}

const spaces = ascii_set(" ")

// A blank text isn't.
pub fn is_all_directions(text: Str) -> Bool { not text.is_blank() and without(text).is_blank() }

pub fn are_in(text: Str) -> Bool { text.has('[') and cut(text).any(it => it.is_direction) }

// A line that's being typed, up to a "[" that he has yet to close.
pub fn before_unclosed(line: Str) -> Str { line[..masked(line).bytes.find('[') else line.size] }
