// What the desk can tell its customers, from what it has heard so far.
import unicode
import ./forecast { Forecast }
import ./grid { Cell }
import ./minutes { Minute, clock }
import ./orders { Book }
import ./planner { Planner }

const usual_legend = """
  a-z waiting   ~ was cloudy   + booked   ? flown but unconfirmed   # delivered   . not ordered
  """

pub fn legend(book: Book) -> Text {
  if book.has_backups() { "{usual_legend}   & backup" } else { usual_legend }
}

// Draws a mark for each ordered cell.
pub fn draw(book: Book, mark: fn(Cell, orders.Order) -> u8) -> Text {
  var map = ""
  for row in 0..book.rows {
    map.add("  ")
    for column in 0..book.columns {
      cell = Cell { column, row }
      map.push_char(Char(if book.order_at(cell) is some(order) { mark(cell, order) } else { '.' }))
    }

    map.push('\n')
  }

  map
}

// Returns the marks for cells that aren't delivered. An unreported strip's mark replaces a cloudy
// one, and a later strip's an earlier one's, so a cell that has been passed on shows as booked. A
// backup that's still to be flown replaces any other.
fn remainder_marks(desk: Planner, now: Minute) -> Map<Cell, u8> {
  var marks = Map<Cell, u8>()
  for _, filed in desk.archive {
    for cell in filed.picture.strip.cells() { marks[cell] = '~' }
  }

  for pass, booking in desk.bookings {
    strip = booking.wanted() else continue
    mark: u8 = if desk.timetable.passes[pass].at < now { '?' } else { '+' }
    for cell in strip.cells() { marks[cell] = mark }
  }

  for booking in desk.bookings[desk.timetable.first_pass_from(now)..] {
    if booking.kind is :backup and booking.wanted() is some(strip) {
      for cell in strip.cells() { marks[cell] = '&' }
    }
  }

  marks
}

pub fn coverage_map(desk: Planner, now: Minute) -> Text {
  marks = remainder_marks(desk, now)
  draw(desk.ledger.book, (cell, order) => {
    if desk.ledger.delivered.has(cell) { '#' } else { marks.get(cell) else order.letter }
  })
}

// Rehearsals stop at the campaign's end, so that's all the time that an order due later is given.
fn prospects(outlook: Forecast, order: Size, due: Minute, end: Minute) -> Text {
  verdict = if outlook.is_endangered(order) { "ENDANGERED" } else { "on track" }
  goal = if due > end { "done by {clock(end)}" } else { "on time" }
  "{verdict} ({goal} in {outlook.on_time[order]}/{outlook.rehearsals})"
}

fn standing(desk: Planner, order: Size, now: Minute, outlook: Forecast) -> Text {
  due = desk.ledger.book.orders[order].due
  match desk.ledger.progress(order).finished {
    some(at) if at <= due => "done at {clock(at)}"
    some(at) => "done late, at {clock(at)}"
    none if now > due => "OVERDUE"
    none if now >= desk.timetable.end => "UNFINISHED"
    none => prospects(outlook, order, due, desk.timetable.end)
  }
}

fn order_table(desk: Planner, now: Minute, outlook: Forecast) -> Text {
  var rows: List<List<Text>> = [["", "order", "value", "delivered", "due", "standing"]]
  for index, order in desk.ledger.book.orders {
    progress = desk.ledger.progress(index)
    rows.push([
      "  {Char(order.letter)}",
      order.name,
      "{order.value}",
      "{progress.delivered}/{progress.ordered}",
      clock(order.due),
      standing(desk, index, now, outlook),
    ])
  }

  unicode.format_table(rows, [:left, :left, :right, :right, :right])
}

// `now` is the next minute to run.
pub fn write(desk: Planner, now: Minute, outlook: Forecast) -> Text {
  delivered = desk.ledger.delivered.size
  ordered = desk.ledger.book.owners.size
  "== {clock(now)}: {delivered} of {ordered} cells delivered ==\n"
    + coverage_map(desk, now)
    + "\n"
    + order_table(desk, now, outlook)
}
