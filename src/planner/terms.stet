// The terms that the planner's claims are written in, besides those of `situation`. None of this
// runs.
part of planner

spec fn Planner.situation(self, now: Minute) -> Situation {
  Situation {
    timetable: @timetable,
    patience: @patience,
    ledger: @ledger,
    bookings: @bookings,
    now,
  }
}

// Says that `worth` has the value of each cell in the pass's band.
spec fn is_listed_in(situation: Situation, kind: Kind, pass: PassId, worth: Worth) -> Bool {
  situation.timetable.passes.get(pass) is some(flight) and every cell: Cell {
    if flight.reach.band().has(cell) {
      (worth.get(cell) else 0) == situation.cell_value(kind, pass, cell)
    }
  }
}

proof fn strips_agree(situation: Situation, kind: Kind, pass: PassId, worth: Worth) {
  require is_listed_in(situation, kind, pass, worth)
  claim every strip: Strip {
    if situation.can_reach(pass, strip) {
      strip_value(worth, strip) == situation.value(kind, pass, strip)
    }
  }
}

// Says that this is one of the satellite's passes over the next two contact periods.
spec fn is_coming(schedule: Timetable, pass: Int, satellite: Size, now: Minute) -> Bool {
  0 <= pass < schedule.passes.size
    and schedule.passes[pass].satellite == satellite
    and satellite < schedule.contacts.size
    and now < schedule.passes[pass].at <= now + 2 * schedule.contacts[satellite].period
}

// Returns how things stand when a pass has its turn in a contact. The earlier passes have their new
// bookings, and the rest are as they were at the start.
spec fn at_turn_of(pass: Int, start: Situation, after: [Booking]) -> Situation {
  bookings = range_list(0, start.bookings.size).map(other => {
    if other < pass and other < after.size { after[other] } else { start.bookings[other] }
  })

  Situation { ..start, bookings }
}

spec fn is_sent(pass: PassId, booking: Booking, messages: [Uplink]) -> Bool {
  match booking.stage {
    :requested(strip) => messages.has(Uplink { pass, command: :capture(booking.revision, strip) })
    :canceling(_) => messages.has(Uplink { pass, command: :cancel(booking.revision) })
    :free | :accepted(_) | :reported => true
  }
}

spec fn may_send(desk: Planner, satellite: Size, message: Uplink) -> Bool {
  pass = desk.timetable.passes.get(message.pass) else return false
  booking = desk.bookings[message.pass]
  pass.satellite == satellite and match message.command {
    :capture(revision, strip) => revision == booking.revision and booking.stage == :requested(strip)
    :cancel(revision) => revision == booking.revision and booking.stage is :canceling(_)
    :receipt => booking.stage is :reported
  }
}

spec fn heard(booking: Booking, reply: Reply) -> Booking {
  var after = booking
  after.hear(reply)
  after
}

spec fn is_clear_in(archive: Map<PassId, Filed>, cell: Cell) -> Bool {
  any _, filed in archive { filed.picture.clear.has(cell) }
}
