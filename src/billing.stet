// Works out, from the reported pictures, what each order is billed for.
import ./grid { Cell }
import ./messages { PassId }
import ./minutes { Minute }
import ./orders { Book }
import ./planner { Filed, Planner }

// What one picture delivered to one order.
pub data Delivery { confirmed_at: Minute, pass: PassId, order: Size, cells: Set<Cell> }

// Says that a cell that's owed for is billed just once, to its own order, and any other never.
spec fn is_billed_fairly(book: Book, listed: [Delivery], cell: Cell, is_owed: Bool) -> Bool {
  every order in 0..book.orders.size {
    listed.count(delivery => delivery.order == order and delivery.cells.has(cell))
      == if is_owed and book.owners.get(cell) == order { 1 } else { 0 }
  }
}

spec fn is_on_file(desk: Planner, delivery: Delivery) -> Bool {
  desk.archive.get(delivery.pass) is some(filed)
    and delivery.confirmed_at == filed.confirmed_at
    and every cell in delivery.cells { filed.picture.clear.has(cell) }
}

// Says that the picture's clear cells are billed, for the first so many orders.
spec fn is_covered(book: Book, filed: Filed, order_count: Int, billed: Set<Cell>) -> Bool {
  every cell in filed.picture.clear {
    if book.owners.get(cell) is some(owner) and owner < order_count { billed.has(cell) }
  }
}

// Lists each picture for each order that has a clear cell in it. A cell counts once, so it goes
// with the first of its clear pictures to be reported, and a later one may have no cells.
pub fn deliveries(desk: Planner) -> List<Delivery> {
  // No delivered cell is left off the bill, billed twice, or billed to another order.
  claim every cell: Cell {
    is_billed_fairly(desk.ledger.book, result, cell, desk.ledger.delivered.has(cell))
  }

  // A cell is billed with a reported picture that shows it clear.
  claim every delivery in result { is_on_file(desk, delivery) }

  book = desk.ledger.book
  var listed = List<Delivery>(), billed = Set<Cell>()
  for pass, filed in desk.archive {
    invariant every cell: Cell { is_billed_fairly(book, listed, cell, billed.has(cell)) }
    invariant every delivery in listed { is_on_file(desk, delivery) }
    invariant every cell in billed { desk.ledger.delivered.has(cell) }
    invariant every other, earlier in desk.archive {
      _rest.has(other) or is_covered(book, earlier, book.orders.size, billed)
    }

    spec before = billed
    for order in 0..book.orders.size {
      invariant every cell: Cell { is_billed_fairly(book, listed, cell, billed.has(cell)) }
      invariant every delivery in listed { is_on_file(desk, delivery) }
      invariant every cell in billed { desk.ledger.delivered.has(cell) }
      invariant every cell in before { billed.has(cell) }
      invariant is_covered(book, filed, order, billed)

      clear = filed.picture.clear.filter(cell => book.owners.get(cell) == order)
      if clear.is_empty() { continue }
      cells = Set.of(clear).difference(billed)
      billed.add_all(cells)
      listed.push(Delivery { confirmed_at: filed.confirmed_at, pass, order, cells })
    }
  }

  listed
}
