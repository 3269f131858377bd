fn marked(text: Str, other: Str) -> Text {
  against(text, other)
    .map(piece => if piece.differs { "[{piece.text}]" } else { piece.text })
    .join("")
}

expect marked("Peggy Flett", "Margaret Flett") == "[Peggy] Flett"
expect marked("2006-03-11", "2006-11-03") == "2006-[03]-[11]"
expect marked("Åse Ann Flett", "Åse Flett") == "Åse [Ann] Flett"

test "marking loses no text, and finds nothing between equals" (text: Text, other: Text) {
  expect against(text, other).map(piece => piece.text).join("") == text
  expect marked(text, text) == text
}
