// Picking one of a column's choices by typing the start of it.
import unicode

fn starts_with(label: Str, typed: Str) -> Bool {
  unicode.fold_simple(label).starts_with(unicode.fold_simple(typed))
}

// Returns the place of the first label that starts with all that's been typed, whatever the case.
pub fn first_match(labels: [Text], typed: Str) -> Size? {
  claim if result is some(at) {
    at < labels.size
      and starts_with(labels[at], typed)
      and (every earlier in 0..at { not starts_with(labels[earlier], typed) })
  } else {
    every label in labels { not starts_with(label, typed) }
  }

  labels.find_where(label => starts_with(label, typed))
}
