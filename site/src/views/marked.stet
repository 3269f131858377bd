import ../rules/differences

// A text, with a highlighter over whatever differs from the other form's.
pub view Marked(text: Str, against: Str) {
  for at, piece in differences.against(text, against) key at {
    if piece.differs { <mark>{piece.text}</mark> } else { {piece.text} }
  }
}
