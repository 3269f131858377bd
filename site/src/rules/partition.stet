// The rows of a table, divided into sets. A row is known by its position.
import json { Json }

// Each row names the row that leads its set, and a leader names itself.
pub type Partition { pub readonly leaders: List<Size> }
  claim every row in 0..@leaders.size {
    @leaders[row] < @leaders.size and @leaders[@leaders[row]] == @leaders[row]
  }

pub Partition is Json

// Every row starts in a set of its own.
pub fn Partition.new(size: Size) -> Partition {
  claim result.size() == size
  claim every row in 0..size { result.leaders[row] == row }

  Partition { leaders: List.filled_by(size, row => row) }
}

pub fn Partition.size(self) -> Size { @leaders.size }

// Makes one set out of those of `leader` and `other`.
pub fn Partition.join(edit self, leader: Size, other: Size) {
  require leader < @size() and other < @size()
  spec before = old @leaders
  claim @size() == before.size
  claim every row in 0..@size() {
    is_joined = before[row] == before[leader] or before[row] == before[other]
    @leaders[row] == if is_joined { leader } else { before[row] }
  }

  (one, another) = (@leaders[leader], @leaders[other])
  @leaders =
    @leaders.map(led_by => if led_by == one or led_by == another { leader } else { led_by })
}

// Moves `leader` and `others` to a set of their own. None of them may lead a set already.
pub fn Partition.split_off(edit self, leader: Size, others: [Size]) {
  require leader < @size() and @leaders[leader] != leader
  proved require every row in others { row < @size() and @leaders[row] != row }
  spec before = old @leaders
  claim @size() == before.size
  claim every row in 0..@size() {
    @leaders[row] == if row == leader or others.has(row) { leader } else { before[row] }
  }

  @leaders = List.filled_by(@size(), row => if row == leader or others.has(row) {
    leader
  } else {
    @leaders[row]
  })
}
