import ../directions

// Some text, with its directions in italics.
pub view Staged(text: Str) {
  for i, piece in directions.cut(text) key i {
    if piece.is_direction { <i class="direction">{piece.text}</i> } else { {piece.text} }
  }
}
