import ../directions

// Some text, with its directions in italics. Two of these for every word make a long passage slow
// to draw, so a view of the whole passage only uses one where there's a bracket.
pub view Staged(text: Str) {
  for i, piece in directions.cut(text) key i {
    if piece.is_direction { <i class="direction">{piece.text}</i> } else { {piece.text} }
  }
}
