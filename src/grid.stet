// The shapes on the ground. Columns run from west to east, and rows from north to south. Each range
// includes its first number and leaves out its last.

pub data Cell { column: Int, row: Int }

// The rectangle that one pass pictures.
pub data Strip { west: Int, east: Int, north: Int, south: Int }

pub fn Strip.has(self, cell: Cell) -> Bool {
  @west <= cell.column < @east and @north <= cell.row < @south
}

pub fn Strip.shares_columns(self, other: Strip) -> Bool {
  @west < other.east and other.west < @east
}

pub fn Strip.cells(self) -> List<Cell> {
  claim every cell: Cell { result.has(cell) == @has(cell) }

  var cells = List<Cell>()
  for row in @north..@south {
    for column in @west..@east { cells.push(Cell { column, row }) }
  }

  cells
}

pub Strip is Shown {
  fn text(self) -> Text { "columns {@west}-{@east - 1}, rows {@north}-{@south - 1}" }
}

// A strip as it was pictured. Its other cells were under cloud.
pub data Picture { strip: Strip, clear: List<Cell> }

// What a pass can do: aim anywhere in a band of columns that's as tall as the map, and picture a
// strip there that's exactly `swath` columns wide and at most `max_length` rows long.
pub data Reach { west: Size, east: Size, rows: Size, swath: Size, max_length: Size }

pub fn Reach.band(self) -> Strip { Strip { west: @west, east: @east, north: 0, south: @rows } }

pub spec fn Reach.allows(self, strip: Strip) -> Bool {
  @west <= strip.west
    and strip.east <= @east
    and strip.east - strip.west == @swath
    and 0 <= strip.north < strip.south <= @rows
    and strip.south - strip.north <= @max_length
}

test "a strip lists just the cells that it has" {
  strip = Strip { west: 2, east: 4, north: 1, south: 4 }
  cell = Cell { column: each(0..6), row: each(0..6) }
  expect strip.cells().size == 6 and strip.cells().has(cell) == strip.has(cell)
  expect "{strip}" == "columns 2-3, rows 1-3"
}
