// The rules that the tasking desk follows. It knows the orders and the timetable, and learns all
// else from the satellites' replies. This file has what it keeps, and each of its jobs has a part.
part planner/valuing, planner/reviewing, planner/sending, planner/filing, planner/terms

import ./booking { Booking, Kind }
import ./cutting { Worth, add_up, best_cut, strip_value }
import ./grid { Cell, Picture, Strip }
import ./ledger { Ledger, credits }
import ./logbook { Logbook }
import ./messages { Downlink, PassId, Reply, Uplink }
import ./minutes { Minute }
import ./orders { Book }
import ./situation { Situation }
import ./timetable { Timeliness, Timetable }

pub type Planner {
  pub readonly timetable: Timetable,

  // How long after a pass the desk waits for its report before it offers the cells to other passes.
  pub readonly patience: Minute,
  pub readonly ledger: Ledger,
  pub readonly bookings: List<Booking>,
  pub readonly archive: Map<PassId, Filed> = Map(),  // in the order of their first reports
  pub readonly logbooks: List<Logbook>,              // one for each satellite
  receipts_due: Set<PassId> = Set(),
  in_hand: Set<PassId> = Set(),  // given a strip and not yet reported, so it may hold cells
}
  claim @bookings.size == @timetable.passes.size
  claim every pass, booking in @bookings { booking.wanted() is none or @in_hand.has(pass) }
  claim every pass, booking in @bookings {
    if booking.wanted() is some(strip) { @timetable.passes[pass].reach.allows(strip) }
  }
  claim every pass in @receipts_due { pass < @bookings.size and @bookings[pass].stage is :reported }
  claim every pass, _ in @archive { pass < @bookings.size and @bookings[pass].stage is :reported }

  // The files account for the ledger, so a bill can be made from them.
  claim every cell: Cell {
    @ledger.delivered.has(cell) == (@ledger.book.owners.has(cell) and is_clear_in(@archive, cell))
  }

pub fn Planner.new(take book: Book, take timetable: Timetable, patience: Minute) -> Planner {
  claim result.ledger.delivered.is_empty()

  bookings = List.filled(timetable.passes.size, Booking())
  logbooks = timetable.contacts.map(contacts => Logbook(contacts))
  Planner { timetable, patience, ledger: Ledger(book), bookings, logbooks }
}
