// Each digit is a cell's worth.
fn drawn(rows: [Str]) -> Worth {
  var worth = Worth()
  for row, line in rows {
    for column, mark in line.bytes {
      if mark.to_digit(10) is some(value) { worth[Cell { column, row }] = u32(value) }
    }
  }

  worth
}

const whole_map = Reach { west: 0, east: 5, rows: 4, swath: 2, max_length: 3 }

test "a few dear cells beat many cheap ones, unless they're out of reach" {
  worth = drawn(["11...", "11...", "11..9", "11..."])
  expect best_cut(worth, whole_map)
    == Cut { strip: Strip { west: 3, east: 5, north: 2, south: 3 }, value: 9 }
  expect best_cut(worth, Reach { ..whole_map, east: 4 })
    == Cut { strip: Strip { west: 0, east: 2, north: 0, south: 3 }, value: 6 }
}

test "a strip spans a hole in a ragged remainder" {
  expect best_cut(drawn([".....", ".1...", ".....", "..1.."]), whole_map)
    == Cut { strip: Strip { west: 1, east: 3, north: 1, south: 4 }, value: 2 }
}

test "there's no strip if nothing in reach is worth a picture" {
  expect best_cut(Worth(), whole_map) is none
  expect best_cut(drawn([".....9"]), whole_map) is none
  expect best_cut(drawn(["99"]), Reach { ..whole_map, east: 1 }) is none
}

type Small = Int where 0 <= it <= 6
type Cheap = u32 where it <= 3

test "the cut is the first in a ranking of every strip" (
  cells: List<(Small, Small, Cheap)>,
  west: Small,
  width: Small,
  max_length: Small,
) {
  worth = Map.of(cells, ((column, row, value)) => (Cell { column, row }, u32(value)))
  reach = Reach { west, east: west + width, rows: 6, swath: each(1..4), max_length }
  var cuts = List<Cut>()
  for length in 1..=max_length {
    for column in west..=reach.east - reach.swath {
      for north in 0..=6 - length {
        strip = Strip { west: column, east: column + reach.swath, north, south: north + length }
        value =
          worth.entry_list().filter(entry => strip.has(entry.key)).sum(entry => Int(entry.value))
        expect add_up(worth, strip) == value
        if value > 0 { cuts.push(Cut { strip, value }) }
      }
    }
  }

  expect best_cut(worth, reach) == cuts.sorted_by(cut => -cut.value).first()
}
