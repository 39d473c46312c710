// What customers can count on, proved from the planning rules in `situation`. Each is about a harm
// that those rules have to prevent. The program itself doesn't run this module.
import ./booking { Booking, Kind }
import ./grid { Cell, Strip }
import ./messages { PassId }
import ./situation { Situation }

// Says that a picture by this pass could come down by the time that the cell is due, and before the
// fleet stops. It's put as a customer would put it, and the planning rules don't use it.
spec fn could_meet_deadline(situation: Situation, pass: Int, cell: Cell) -> Bool {
  flight = situation.timetable.passes.get(pass) else return false
  contacts = situation.timetable.contacts.get(flight.satellite) else return false
  owner = situation.ledger.book.owners.get(cell) else return false
  order = situation.ledger.book.orders.get(owner) else return false
  any minute in flight.at..situation.timetable.end {
    contacts.includes(minute) and minute <= order.due
  }
}

spec fn is_free(situation: Situation, pass: PassId) -> Bool {
  situation.bookings.get(pass)?.stage == :free
}

// Returns how things would stand if this pass had no booking.
spec fn without(situation: Situation, pass: PassId) -> Situation {
  bookings = range_list(0, situation.bookings.size).map(other => {
    if other == pass { Booking() } else { situation.bookings[other] }
  })

  Situation { ..situation, bookings }
}

proof fn term_is_at_most_sum(from: Int, until: Int, at: Int, term: fn(Int) -> Int) {
  require from <= at < until, every index in from..until { term(index) >= 0 }
  claim term(at) <= range_list(from, until).sum(term)

  sum_without(range_list(from, until), at - from, term)
}

proof fn cell_is_at_most_strip(
  situation: Situation,
  kind: Kind,
  pass: PassId,
  strip: Strip,
  cell: Cell,
) {
  require strip.has(cell)
  claim situation.cell_value(kind, pass, cell) <= situation.value(kind, pass, strip)

  term_is_at_most_sum(strip.north, strip.south, cell.row, row => {
    situation.value_along(kind, pass, row, strip.west, strip.east)
  })

  term_is_at_most_sum(strip.west, strip.east, cell.column, column => {
    situation.cell_value(kind, pass, Cell { column, row: cell.row })
  })
}

// No order waits for a picture that's known to come too late. To a pass that could meet its
// deadline, a cell has its full value until it's delivered, or booked for another pass that could.
// A backup doesn't count as that booking.
pub proof fn never_waits_for_a_late_report(situation: Situation, pass: PassId, cell: Cell) {
  require could_meet_deadline(situation, pass, cell)
  claim situation.cell_value(:ordinary, pass, cell) == situation.ordered_value(cell)
    or situation.ledger.delivered.has(cell)
    or any other, booking in situation.bookings {
      other != pass
        and booking.kind is :ordinary
        and booking.wanted() is some(booked)
        and booked.has(cell)
        and could_meet_deadline(situation, other, cell)
    }
}

// No order waits for a picture that will never come, whenever it's due. To a pass whose picture
// could come down, a cell has its full value until it's delivered, or booked for another such pass.
pub proof fn never_waits_for_a_report_after_the_end(
  situation: Situation,
  pass: PassId,
  cell: Cell,
) {
  require situation.can_report(pass)
  claim situation.cell_value(:ordinary, pass, cell) == situation.ordered_value(cell)
    or situation.ledger.delivered.has(cell)
    or any other, booking in situation.bookings {
      other != pass
        and booking.kind is :ordinary
        and booking.wanted() is some(booked)
        and booked.has(cell)
        and situation.can_report(other)
    }
}

// No cell is forgotten, or passed over for a backup. A free pass is left idle or given a backup
// only if each ordered cell that it could picture has been delivered, or has an ordinary booking
// whose report isn't overdue. If the spare pass could have met the cell's deadline, or got its
// picture down at all, so can that one.
pub proof fn is_spare_only_when_done(
  situation: Situation,
  pass: PassId,
  after: Booking,
  strip: Strip,
  cell: Cell,
) {
  require situation.calls_for(pass, after)
  require after.stage is :free or is_free(situation, pass) and after.kind is :backup
  require situation.can_reach(pass, strip) and strip.has(cell) and situation.ordered_value(cell) > 0
  claim situation.ledger.delivered.has(cell) or any other, booking in situation.bookings {
    booking.kind is :ordinary
      and booking.wanted() is some(booked)
      and booked.has(cell)
      and situation.timetable.passes.get(other) is some(flight)
      and situation.now < flight.at + max(situation.patience, 0)
      and (could_meet_deadline(situation, other, cell)
        or not could_meet_deadline(situation, pass, cell))
      and (situation.can_report(other) or not situation.can_report(pass))
  }

  cell_is_at_most_strip(situation, :ordinary, pass, strip, cell)
}

// No second chance is wasted. A pass is left idle over an undelivered cell that gets backups, and
// whose deadline it could meet, only if that cell has a backup that could meet it too.
pub proof fn idles_only_when_backed_up(
  situation: Situation,
  pass: PassId,
  after: Booking,
  strip: Strip,
  cell: Cell,
) {
  require situation.calls_for(pass, after) and after.stage is :free
  require situation.can_reach(pass, strip) and strip.has(cell) and situation.ordered_value(cell) > 0
  require situation.gets_backups(cell) and could_meet_deadline(situation, pass, cell)
  claim situation.ledger.delivered.has(cell) or any other, booking in situation.bookings {
    booking.kind is :backup
      and booking.wanted() is some(booked)
      and booked.has(cell)
      and could_meet_deadline(situation, other, cell)
  }

  cell_is_at_most_strip(situation, :backup, pass, strip, cell)
}

// No effort is duplicated for nothing. Each new backup has an undelivered cell of an order that was
// named, and could meet its deadline.
pub proof fn backs_up_only_what_it_could_save(
  situation: Situation,
  pass: PassId,
  after: Booking,
  strip: Strip,
) {
  require is_free(situation, pass) and situation.calls_for(pass, after)
  require after.kind is :backup and after.wanted() == strip
  claim any cell: Cell {
    strip.has(cell)
      and situation.gets_backups(cell)
      and not situation.ledger.delivered.has(cell)
      and could_meet_deadline(situation, pass, cell)
  }
}

// No backup lowers a cell's outstanding value, which would be the same if its pass were free.
pub proof fn backups_lower_nothing(situation: Situation, backup: PassId, pass: PassId, cell: Cell) {
  require situation.bookings.get(backup)?.kind == :backup
  claim situation.cell_value(:ordinary, pass, cell)
    == without(situation, backup).cell_value(:ordinary, pass, cell)
}
