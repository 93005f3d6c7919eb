// The webbing, and the ripples that run along it. Cell 0 is by the near anchor.

// A ripple moves `speed` cells in a turn. A slacker line billows, so a gust catches more of it.
pub table Tension | speed: Int | gust_width: Int {
  slack           | 1          | 4
  firm            | 2          | 3
  tight           | 4          | 2
}

// The ratchet's next notch. It has none past tight.
pub table Tension.tighter(self) -> Tension {
  :slack          => :firm
  :firm or :tight => :tight
}

// The ripples in one cell, by the way that they're running. A crest is positive and a dip negative.
pub data Cell { onward: Int = 0, homeward: Int = 0 }

pub fn Cell.height(self) -> Int { @onward + @homeward }

// In cells. No ripple is fast enough to meet both anchors in one turn.
pub type Length = Size where it >= 4

pub type Line { pub readonly tension: Tension, pub readonly cells: List<Cell> }
  claim @cells.size >= 4

pub fn Line.still(length: Length, tension: Tension) -> Line {
  claim result.tension == tension and result.cells.size == length
  claim every cell in result.cells { cell == Cell {} }

  Line { tension, cells: List.filled(length, Cell {}) }
}

// Each ripple stays in its cell, and runs on from there at this tension's speed.
pub fn Line.at_tension(self, tension: Tension) -> Line {
  claim result.tension == tension and result.cells == @cells

  Line { tension, cells: @cells }
}

// The ripple that's running onward in cell `at`, once every ripple has moved `distance` cells. If
// it can't have come that far along the line, it has turned at the near anchor and flipped.
pub spec fn onward_after(cells: [Cell], distance: Int, at: Int) -> Int {
  if at >= distance { cells[at - distance].onward } else { -cells[distance - 1 - at].homeward }
}

// The same for a ripple that's running homeward, and the far anchor.
pub spec fn homeward_after(cells: [Cell], distance: Int, at: Int) -> Int {
  from = at + distance
  if from < cells.size { cells[from].homeward } else { -cells[2 * cells.size - 1 - from].onward }
}

// Moves the ripples on by one turn.
pub fn Line.travel(edit self) {
  claim @tension == old @tension and @cells.size == old @cells.size

  // **Ripples keep time,** and pass through each other unchanged.
  claim every at in 0..@cells.size {
    @cells[at].onward == onward_after(old @cells, @tension.speed, at)
      and @cells[at].homeward == homeward_after(old @cells, @tension.speed, at)
  }

  var cells = @cells
  for moved in 0..@tension.speed {
    invariant cells.size == @cells.size
    invariant every at in 0..cells.size {
      cells[at].onward == onward_after(@cells, moved, at)
        and cells[at].homeward == homeward_after(@cells, moved, at)
    }

    cells = moved_one_cell(cells)
  }

  @cells = cells
}

fn moved_one_cell(cells: [Cell]) -> List<Cell> {
  last = cells.size - 1
  List.filled_by(cells.size, at => Cell {
    onward: if at == 0 { -cells[at].homeward } else { cells[at - 1].onward },
    homeward: if at == last { -cells[at].onward } else { cells[at + 1].homeward },
  })
}

// Sends a ripple of this size toward each end, on top of any that are in the cell.
pub fn Line.push(edit self, at: Size, size: Int) {
  require at < @cells.size

  claim @tension == old @tension and @cells.size == old @cells.size
  claim @cells[at].onward == (old @cells)[at].onward + size
  claim @cells[at].homeward == (old @cells)[at].homeward + size
  claim every other in 0..@cells.size { other == at or @cells[other] == (old @cells)[other] }

  @cells[at].onward += size
  @cells[at].homeward += size
}

// Takes the ripples in one cell off the line.
pub fn Line.soak_up(edit self, at: Size) {
  require at < @cells.size

  @cells[at] = Cell {}
}
