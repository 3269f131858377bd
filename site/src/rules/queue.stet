// The order in which Next and Previous go through the undecided pairs, which is the table's.
import ./people { Pair }

pub type Direction = next | previous

// `row` is whichever of the pair's rows comes first in the table, and `place` is where that is.
pub data Stop { pair: Pair, row: Size, place: Int }

pub type Queue { pub readonly stops: List<Stop>, places: Map<Size, Int> }

// `order` has the rows that match the filter. A pair is left out if neither of its rows does.
pub fn Queue.new(undecided: [Pair], order: [Size]) -> Queue {
  var places = Map<Size, Int>()
  for place, row in order { places[row] = place }

  stops = undecided.filter_map(pair => stop_for(pair, places))
  Queue { stops: stops.sorted_by(stop => stop.rank()), places }
}

fn stop_for(pair: Pair, places: Map<Size, Int>) -> Stop? {
  stops =
    [pair.a, pair.b].filter_map(row => places.get(row).map(place => Stop { pair, row, place }))
  stops.min_by(stop => stop.place)
}

fn Stop.rank(self) -> (Int, Int, Int) { (@place, @pair.a, @pair.b) }

// Steps from the current pair, or from the cursor if that pair isn't in the table. It wraps round.
pub fn Queue.step(self, direction: Direction, current: Pair?, cursor_row: Size?) -> Stop? {
  from = @rank_to_leave(current, cursor_row)
  match direction {
    :next => @stops.first_where(stop => stop.rank() > from) else try @stops.first()
    :previous => @stops.last_where(stop => stop.rank() < from) else try @stops.last()
  }
}

fn Queue.rank_to_leave(self, current: Pair?, cursor_row: Size?) -> (Int, Int, Int) {
  if current is some(pair) and stop_for(pair, @places) is some(stop) { return stop.rank() }
  if cursor_row is some(row) and @places.get(row) is some(place) { return (place, -1, -1) }
  (-1, -1, -1)
}
