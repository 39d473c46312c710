// Works out, from the reported pictures, what each order is billed for.
import ./grid { Cell }
import ./messages { PassId }
import ./minutes { Minute }
import ./planner { Planner }

// What one picture delivered to one order.
pub data Delivery { confirmed_at: Minute, pass: PassId, order: Size, cells: Set<Cell> }

// Lists each picture for each order that has a clear cell in it. A cell counts once, so it goes
// with the first of its clear pictures to be reported, and a later one may have no cells.
pub fn deliveries(desk: Planner) -> List<Delivery> {
  book = desk.ledger.book
  var listed = List<Delivery>(), billed = Set<Cell>()
  for pass, filed in desk.archive {
    for order in 0..book.orders.size {
      clear = filed.picture.clear.filter(cell => book.owners.get(cell) == order)
      if clear.is_empty() { continue }
      cells = Set.of(clear).difference(billed)
      billed.add_all(cells)
      listed.push(Delivery { confirmed_at: filed.confirmed_at, pass, order, cells })
    }
  }

  listed
}
