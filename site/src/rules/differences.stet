// Finds the words of a name, or the parts of a date, in which two forms differ.

pub data Piece { text: Text, differs: Bool }

// Cuts `text` into pieces, and marks those that `other` doesn't have in the same place.
pub fn against(text: Str, other: Str) -> List<Piece> {
  (ours, theirs) = (words_and_gaps(text), words_and_gaps(other))
  List.filled_by(ours.size, at => {
    // If one has an extra word, such as a middle name, then places can't be compared.
    is_shared = if ours.size == theirs.size { ours[at] == theirs[at] } else { theirs.has(ours[at]) }
    Piece { text: ours[at], differs: not is_shared }
  })
}

fn words_and_gaps(text: Str) -> List<Text> {
  var pieces = List<Text>(), start = 0
  for at, byte in text.bytes {
    if byte is ' ' | '-' {
      pieces.push(text[start..at])
      pieces.push(text[at..at + 1])
      start = at + 1
    }
  }

  pieces.push(text[start..])
  pieces
}
