// The order in which Next and Previous go through the undecided pairs, which is the table's.
import ./people { Pair }

pub type Direction = next | previous

// `row` is whichever of the pair's rows comes first in the table, and `place` is where that is.
pub data QueuedPair { pair: Pair, row: Size, place: Int }

pub type Queue { pub readonly pairs: List<QueuedPair>, places: Map<Size, Int> }

// `order` has the rows that match the filter. A pair is left out if neither of its rows does.
pub fn Queue.new(undecided: [Pair], order: [Size]) -> Queue {
  var places = Map<Size, Int>()
  for place, row in order { places[row] = place }

  queued = undecided.filter_map(pair => QueuedPair.of(pair, places))
  Queue { pairs: queued.sorted_by(each => each.rank()), places }
}

fn QueuedPair.of(pair: Pair, places: Map<Size, Int>) -> QueuedPair? {
  [pair.a, pair.b]
    .filter_map(row => places.get(row).map(place => QueuedPair { pair, row, place }))
    .min_by(each => each.place)
}

fn QueuedPair.rank(self) -> (Int, Int, Int) { (@place, @pair.a, @pair.b) }

// Steps from the current pair, or from the cursor if that pair isn't in the table. It wraps round.
pub fn Queue.step(self, direction: Direction, current: Pair?, cursor_row: Size?) -> QueuedPair? {
  from = @rank_to_leave(current, cursor_row)
  match direction {
    :next => @pairs.first_where(each => each.rank() > from) else try @pairs.first()
    :previous => @pairs.last_where(each => each.rank() < from) else try @pairs.last()
  }
}

fn Queue.rank_to_leave(self, current: Pair?, cursor_row: Size?) -> (Int, Int, Int) {
  if current is some(pair) and QueuedPair.of(pair, @places) is some(queued) { return queued.rank() }
  if cursor_row is some(row) and @places.get(row) is some(place) { return (place, -1, -1) }
  (-1, -1, -1)
}
