import ../rules/differences
import ../state/sheet

// One of a row's cells, with a mark on whatever differs from the other row's. Two addresses are
// bound to differ, so only the columns that say who a person is get the highlighter.
pub view Marked(field: Str, row: Size, against: Size) {
  (text, other) = (sheet.cell_text(row, field), sheet.cell_text(against, field))

  if field is "form.name" | "form.born" | "form.sex" {
    for at, piece in differences.against(text, other) key at {
      if piece.differs { <mark>{piece.text}</mark> } else { {piece.text} }
    }
  } else {
    <span class.differs={text != other}>{text}</span>
  }
}
