// Cuts the most valuable strip out of a ragged set of cells.
import ./grid { Cell, Reach, Strip }

// What a picture of each cell would be worth. A cell that isn't listed is worth nothing.
pub type Worth = Map<Cell, u32>

pub data Cut { strip: Strip, value: Int }

pub spec fn row_value(worth: Worth, row: Int, west: Int, east: Int) -> Int {
  range_list(west, east).sum(column => worth.get(Cell { column, row }) else 0)
}

pub spec fn strip_value(worth: Worth, strip: Strip) -> Int {
  range_list(strip.north, strip.south).sum(row => row_value(worth, row, strip.west, strip.east))
}

// Says that the strip is within reach, is worth something, and that no other is worth more.
pub spec fn is_best(worth: Worth, reach: Reach, strip: Strip) -> Bool {
  reach.allows(strip) and strip_value(worth, strip) > 0 and every other: Strip {
    if reach.allows(other) { strip_value(worth, other) <= strip_value(worth, strip) }
  }
}

pub spec fn is_barren(worth: Worth, reach: Reach) -> Bool {
  every strip: Strip {
    if reach.allows(strip) { strip_value(worth, strip) <= 0 }
  }
}

fn add_up_row(worth: Worth, row: Int, west: Int, east: Int) -> Int {
  claim result == row_value(worth, row, west, east)

  var total = 0
  for column in west..east { total += worth.get(Cell { column, row }) else 0 }
  total
}

pub fn add_up(worth: Worth, strip: Strip) -> Int {
  claim result == strip_value(worth, strip)

  var total = 0
  for row in strip.north..strip.south { total += add_up_row(worth, row, strip.west, strip.east) }
  total
}

// Some consecutive rows, and their total.
data Run { north: Int = 0, south: Int = 0, value: Int = 0 }

// Of two equal totals the shorter is better, since its extra rows would only repeat other work.
fn Run.beats(self, other: Run) -> Bool {
  @value > other.value or @value == other.value and @south - @north < other.south - other.north
}

spec fn is_run(rows: [Int], max_length: Int, run: Run) -> Bool {
  0 <= run.north <= run.south <= rows.size
    and run.south - run.north <= max_length
    and run.value == rows[run.north..run.south].sum()
    and run.value >= 0
}

// Says that no run that starts above the row `before` adds up to more than `limit`.
spec fn bounds_runs(rows: [Int], max_length: Int, before: Int, limit: Int) -> Bool {
  every north: Int, south: Int {
    if 0 <= north < before and north < south <= rows.size and south - north <= max_length {
      rows[north..south].sum() <= limit
    }
  }
}

// Returns an empty run if none is worth anything.
fn best_run(rows: [Int], max_length: Size) -> Run {
  claim is_run(rows, max_length, result) and bounds_runs(rows, max_length, rows.size, result.value)

  var best = Run {}
  for north in 0..rows.size {
    var value = 0
    for last in north..min(north + max_length, rows.size) {
      invariant is_run(rows, max_length, best) and bounds_runs(rows, max_length, north, best.value)
      invariant value == rows[north..last].sum()
      invariant every south: Int {
        if north < south <= last { rows[north..south].sum() <= best.value }
      }

      value += rows[last]
      run = Run { north, south: last + 1, value }
      if run.beats(best) { best = run }
    }
  }

  best
}

spec fn is_run_at(worth: Worth, reach: Reach, west: Int, run: Run) -> Bool {
  0 <= run.north <= run.south <= reach.rows
    and run.south - run.north <= reach.max_length
    and run.value == range_list(run.north, run.south)
      .sum(row => row_value(worth, row, west, west + reach.swath))
    and run.value >= 0
}

// Returns the best run of rows for a strip whose western edge is at this column.
fn best_run_at(worth: Worth, reach: Reach, west: Size) -> Run {
  claim is_run_at(worth, reach, west, result)
  claim every strip: Strip {
    if reach.allows(strip) and strip.west == west { strip_value(worth, strip) <= result.value }
  }

  rows = List.filled_by(reach.rows, row => add_up_row(worth, row, west, west + reach.swath))
  proof slices_add_up(rows, worth, west, west + reach.swath)
  best_run(rows, reach.max_length)
}

proof fn slices_add_up(rows: [Int], worth: Worth, west: Int, east: Int) {
  require every row in 0..rows.size { rows[row] == row_value(worth, row, west, east) }
  claim every north: Int, south: Int {
    if 0 <= north <= south <= rows.size {
      rows[north..south].sum()
        == range_list(north, south).sum(row => row_value(worth, row, west, east))
    }
  }
}

// Ties go to the shortest strip, then to the westernmost, and then to the northernmost.
pub fn best_cut(worth: Worth, reach: Reach) -> Cut? {
  claim match result {
    some(cut) => is_best(worth, reach, cut.strip) and cut.value == strip_value(worth, cut.strip)
    none => is_barren(worth, reach)
  }

  if worth.is_empty() { return none }

  var best = Run {}, best_west = reach.west
  for west in reach.west..reach.east - reach.swath + 1 {
    invariant is_run_at(worth, reach, best_west, best)
    invariant best.value == 0 or reach.west <= best_west <= reach.east - reach.swath
    invariant every strip: Strip {
      if reach.allows(strip) and strip.west < west { strip_value(worth, strip) <= best.value }
    }

    run = best_run_at(worth, reach, west)
    if run.beats(best) {
      best = run
      best_west = west
    }
  }

  if best.value == 0 { return none }
  east = best_west + reach.swath
  Cut {
    strip: Strip { west: best_west, east, north: best.north, south: best.south },
    value: best.value,
  }
}
