// The desk's record of which ordered cells have been delivered, and when.
import ./grid { Cell, Picture }
import ./minutes { Minute }
import ./orders { Book }

pub type Ledger { pub readonly book: Book, pub readonly delivered: Map<Cell, Minute> }
  claim every cell, _ in @delivered { @book.owners.has(cell) }

pub fn Ledger.new(take book: Book) -> Ledger {
  claim result.delivered.is_empty()

  Ledger { book, delivered: Map() }
}

// Says that `after` is `before` with just these cells delivered now, if they're ordered and new.
pub spec fn credits(before: Ledger, clear: [Cell], now: Minute, after: Ledger) -> Bool {
  identical(after.book, before.book) and every cell: Cell {
    if before.delivered.has(cell) or not before.book.owners.has(cell) or not clear.has(cell) {
      after.delivered.get(cell) == before.delivered.get(cell)
    } else {
      after.delivered.get(cell) == now
    }
  }
}

pub fn Ledger.confirm(edit self, picture: Picture, now: Minute) {
  claim credits(old self, picture.clear, now, self)

  for cell in picture.clear {
    if @book.owners.has(cell) and not @delivered.has(cell) { @delivered[cell] = now }
  }
}

pub data Progress {
  ordered: Int,
  delivered: Int,
  finished: Minute?,  // when the last cell was delivered, if all have been
}

pub fn Ledger.progress(self, order: Size) -> Progress {
  // An order is never called finished before each of its cells has been delivered.
  claim if result.finished is some(finished) {
    every cell, owner in @book.owners {
      if owner == order { @delivered.get(cell) is some(time) and time <= finished }
    }
  }

  times = @book.cells_of(order).map(cell => @delivered.get(cell))
  confirmed = times.filter_map(time => time)
  Progress {
    ordered: times.size,
    delivered: confirmed.size,
    finished: if confirmed.size == times.size { confirmed.max() } else { none },
  }
}

pub fn Ledger.is_complete(self) -> Bool {
  claim if result {
    every cell, _ in @book.owners { @delivered.has(cell) }
  }

  proof pigeonhole(@delivered.keys(), cell => cell, @book.owners.keys())
  @delivered.size == @book.owners.size
}
