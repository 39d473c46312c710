// Banks of cloud with ragged edges, which drift east. Only the satellites' cameras see them.
import ./chance { Percent, happens }
import ./grid { Cell }
import ./minutes { Minute }

pub data Sky { cover: Percent, seed: Int }

const bank_columns = 5
const bank_rows = 4
const minutes_to_drift_a_column = 30

pub fn Sky.is_clear(self, cell: Cell, now: Minute) -> Bool {
  claim terminates  // Claims about pictures call this, and a thorough proof needs it to end.

  column = cell.column - now / minutes_to_drift_a_column

  // A cell near the edge of a bank may belong to the next one.
  var edge = chance.source(@seed, [0, column, cell.row])
  bank_column = (column + edge.between(-1, 1)).floor_div(bank_columns)
  bank_row = (cell.row + edge.between(-1, 1)).floor_div(bank_rows)
  var bank = chance.source(@seed, [1, bank_column, bank_row])
  not happens(edit bank, @cover)
}

test "about as much of the ground is hidden as was asked for" {
  (cover, least, most) = each((0, 0, 0), (40, 3500, 4500), (100, 10_000, 10_000))
  sky = Sky { cover, seed: 1 }
  cells = grid.Strip { west: 0, east: 100, north: 0, south: 100 }.cells()
  expect least <= cells.count(cell => not sky.is_clear(cell, 500)) <= most
}

test "clouds drift east" (column: u8, row: u8) {
  sky = Sky { cover: 50, seed: 1 }
  expect sky.is_clear(Cell { column, row }, 0)
    == sky.is_clear(Cell { column: Int(column) + 2, row }, 60)
}
