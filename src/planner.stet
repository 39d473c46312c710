// The rules that the tasking desk follows. It knows the orders and the timetable, and learns all
// else from the satellites' replies.
import ./booking { Booking, Kind }
import ./cutting { Worth, add_up, best_cut }
import ./grid { Cell, Picture, Strip }
import ./ledger { Ledger, credits }
import ./logbook { Logbook }
import ./messages { Downlink, PassId, Reply, Uplink }
import ./minutes { Minute }
import ./orders { Book, Order }
import ./situation { Situation, strips_agree }
import ./timetable { Pass, Timetable }

// A picture that has been reported, and how it came to be taken.
pub data Filed {
  picture: Picture,
  assigned_at: Minute,
  confirmed_at: Minute,  // when its first report came
  kind: Kind,
  was_canceling: Bool,
  delivered: Int,  // how many cells its report delivered
}

pub type Planner {
  pub readonly timetable: Timetable,

  // How long after a pass the desk waits for its report before it offers the cells to other passes.
  pub readonly patience: Minute,
  pub readonly ledger: Ledger,
  pub readonly bookings: List<Booking>,
  pub readonly archive: Map<PassId, Filed> = Map(),  // in the order of their first reports
  pub readonly logbooks: List<Logbook>,              // one for each satellite
  receipts_due: Set<PassId> = Set(),
  in_hand: Set<PassId> = Set(),  // given a strip and not yet reported, so it may hold cells
}
  claim @bookings.size == @timetable.passes.size
  claim every pass, booking in @bookings { booking.wanted() is none or @in_hand.has(pass) }
  claim every pass, booking in @bookings {
    if booking.wanted() is some(strip) { @timetable.passes[pass].reach.allows(strip) }
  }
  claim every pass in @receipts_due { pass < @bookings.size and @bookings[pass].stage is :reported }
  claim every pass, _ in @archive { pass < @bookings.size and @bookings[pass].stage is :reported }

  // The files account for the ledger, so a bill can be made from them.
  claim every cell: Cell {
    @ledger.delivered.has(cell) == (@ledger.book.owners.has(cell) and is_clear_in(@archive, cell))
  }

spec fn is_clear_in(archive: Map<PassId, Filed>, cell: Cell) -> Bool {
  any _, filed in archive { filed.picture.clear.has(cell) }
}

pub fn Planner.new(take book: Book, take timetable: Timetable, patience: Minute) -> Planner {
  claim result.ledger.delivered.is_empty()

  bookings = List.filled(timetable.passes.size, Booking())
  logbooks = timetable.contacts.map(contacts => Logbook(contacts))
  Planner { timetable, patience, ledger: Ledger(book), bookings, logbooks }
}

// Returns the strip that this pass may keep other passes away from. A request that's still
// unacknowledged when its pass comes was probably lost, so the desk doesn't wait for its report.
fn Planner.held_by(self, pass: PassId, now: Minute) -> Strip? {
  flies_at = @timetable.passes[pass].at
  match @bookings[pass].stage {
    :requested(strip) if now < flies_at => strip
    :accepted(strip) if now < flies_at + @patience => strip
    :free | :requested(_) | :accepted(_) | :canceling(_) | :reported => none
  }
}

spec fn Planner.situation(self, now: Minute) -> Situation {
  Situation {
    timetable: @timetable,
    patience: @patience,
    ledger: @ledger,
    bookings: @bookings,
    now,
  }
}

data Hold { pass: PassId, strip: Strip }

fn Planner.held_by_others(self, kind: Kind, pass: PassId, now: Minute) -> List<Hold> {
  claim every cell: Cell, other: Int {
    if @timetable.passes[pass].reach.band().has(cell) {
      result.any(hold => hold.pass == other and hold.strip.has(cell))
        == (other != pass and @situation(now).counts_on(kind, other, cell))
    }
  }

  band = @timetable.passes[pass].reach.band()
  var holds = List<Hold>()
  for other in @in_hand {
    invariant every cell: Cell, seen: Int {
      if band.has(cell) {
        holds.any(hold => hold.pass == seen and hold.strip.has(cell))
          == (seen != pass and not _rest.has(seen) and @situation(now).counts_on(kind, seen, cell))
      }
    }

    if other == pass or @bookings[other].kind != kind { continue }
    if @held_by(other, now) is some(strip) and strip.shares_columns(band) {
      holds.push(Hold { pass: other, strip })
    }
  }

  holds
}

// A booking that would report too late for the cell's order gives way to a pass that's in time, and
// one that can't report at all gives way to a pass that can.
fn Planner.keeps_away(self, hold: Hold, pass: PassId, cell: Cell, due: Minute) -> Bool {
  hold.strip.has(cell)
    and (@timetable.is_in_time(hold.pass, due) or not @timetable.is_in_time(pass, due))
    and (@timetable.can_report(hold.pass) or not @timetable.can_report(pass))
}

fn Planner.may_back_up(self, pass: PassId, order: Order) -> Bool {
  order.gets_backups and @timetable.is_in_time(pass, order.due)
}

// Returns what each cell within the pass's reach is worth to a booking of this kind: its
// outstanding value or its backup value. Only bookings of the same kind hold it.
fn Planner.worth(self, kind: Kind, pass: PassId, now: Minute) -> Worth {
  claim @situation(now).is_listed_in(kind, pass, result)

  band = @timetable.passes[pass].reach.band()

  // The rest takes longer the larger the map, and a campaign may run on long after its work is
  // done.
  if @ledger.is_complete() { return Worth() }

  holds = @held_by_others(kind, pass, now)
  var worth = Worth()
  cells = band.cells()
  for at, cell in cells {
    invariant every seen: Cell {
      (worth.get(seen) else 0)
        == if cells[..at].has(seen) { @situation(now).cell_value(kind, pass, seen) } else { 0 }
    }

    order = @ledger.book.order_at(cell) else continue
    if @ledger.delivered.has(cell) { continue }
    if kind is :backup and not @may_back_up(pass, order) { continue }
    if holds.any(hold => @keeps_away(hold, pass, cell, order.due)) { continue }
    worth[cell] = order.value
  }

  worth
}

// Returns none if no strip within the pass's reach is worth anything.
fn Planner.best_strip(self, kind: Kind, pass: PassId, now: Minute) -> Strip? {
  worth = @worth(kind, pass, now)
  proof strips_agree(@situation(now), kind, pass, worth)
  best_cut(worth, @timetable.passes[pass].reach)?.strip
}

fn Planner.has_value(self, kind: Kind, pass: PassId, strip: Strip, now: Minute) -> Bool {
  worth = @worth(kind, pass, now)
  proof strips_agree(@situation(now), kind, pass, worth)
  add_up(worth, strip) > 0
}

fn Planner.has_later_contact(self, pass: PassId, now: Minute) -> Bool {
  flight = @timetable.passes[pass]
  @timetable.contacts[flight.satellite].next(now + 1) < flight.at
}

// A cancellation whose acknowledgment is lost wastes the pass. So a strip that's still worth
// something is given up only for one that's worth twice as much, and only if there's a later minute
// of contact in which to send that one.
fn Planner.should_cancel(self, pass: PassId, strip: Strip, now: Minute) -> Bool {
  proved require @situation(now).can_reach(pass, strip)
  claim result == @situation(now).should_give_up(pass, strip)

  worth = @worth(:ordinary, pass, now)
  proof strips_agree(@situation(now), :ordinary, pass, worth)
  value = add_up(worth, strip)
  if value == 0 { return true }
  if not @has_later_contact(pass, now) { return false }
  best_cut(worth, @timetable.passes[pass].reach) is some(cut) and cut.value >= 2 * value
}

// A backup makes way for any outstanding work that there's time to send, but not for a better
// backup.
fn Planner.should_cancel_backup(self, pass: PassId, strip: Strip, now: Minute) -> Bool {
  not @has_value(:backup, pass, strip, now)
    or @has_later_contact(pass, now) and @best_strip(:ordinary, pass, now) is not none
}

// Returns what a pass's booking should become, now that its satellite is in contact.
fn Planner.reviewed(self, pass: PassId, now: Minute) -> Booking {
  claim @situation(now).calls_for(pass, result)

  var booking = @bookings[pass]
  if booking.stage is :free {
    if @best_strip(:ordinary, pass, now) is some(strip) {
      booking.assign(strip, now)
    } else if @ledger.book.has_backups() and @best_strip(:backup, pass, now) is some(strip) {
      booking.assign(strip, now, :backup)
    }
  } else if booking.wanted() is some(strip) {
    if booking.kind is :backup and @has_value(:ordinary, pass, strip, now) {
      booking.make_ordinary()
    }

    is_given_up = match booking.kind {
      :ordinary => @should_cancel(pass, strip, now)
      :backup => @should_cancel_backup(pass, strip, now)
    }

    if is_given_up { booking.cancel(now) }
  }

  booking
}

// Says that this is one of the satellite's passes over the next two contact periods.
spec fn is_coming(schedule: Timetable, pass: Int, satellite: Size, now: Minute) -> Bool {
  0 <= pass < schedule.passes.size
    and schedule.passes[pass].satellite == satellite
    and satellite < schedule.contacts.size
    and now < schedule.passes[pass].at <= now + 2 * schedule.contacts[satellite].period
}

// The desk plans two contacts ahead, so that it has a second chance if the first fails.
fn Planner.passes_to_plan(self, satellite: Size, now: Minute) -> List<PassId> {
  claim every pass: PassId {
    result.has(pass) == is_coming(@timetable, pass, satellite, now)
  }

  claim every at in 0..result.size {
    every before in 0..at { result[before] < result[at] }
  }

  horizon = now + 2 * @timetable.contacts[satellite].period
  var passes = List<PassId>()
  for id in @timetable.first_pass_from(now + 1)..@timetable.first_pass_from(horizon + 1) {
    if @timetable.passes[id].satellite == satellite { passes.push(id) }
  }

  passes
}

// Returns how things stand when a pass has its turn in a contact. The earlier passes have their new
// bookings, and the rest are as they were at the start.
spec fn at_turn_of(pass: Int, start: Situation, after: [Booking]) -> Situation {
  bookings = range_list(0, start.bookings.size).map(other => {
    if other < pass and other < after.size { after[other] } else { start.bookings[other] }
  })

  Situation { ..start, bookings }
}

spec fn is_sent(pass: PassId, booking: Booking, messages: [Uplink]) -> Bool {
  match booking.stage {
    :requested(strip) => messages.has(Uplink { pass, command: :capture(booking.revision, strip) })
    :canceling(_) => messages.has(Uplink { pass, command: :cancel(booking.revision) })
    :free | :accepted(_) | :reported => true
  }
}

spec fn may_send(desk: Planner, satellite: Size, message: Uplink) -> Bool {
  pass = desk.timetable.passes.get(message.pass) else return false
  booking = desk.bookings[message.pass]
  pass.satellite == satellite and match message.command {
    :capture(revision, strip) => revision == booking.revision and booking.stage == :requested(strip)
    :cancel(revision) => revision == booking.revision and booking.stage is :canceling(_)
    :receipt => booking.stage is :reported
  }
}

// Plans a satellite's coming passes, earliest first, and returns what to send it in this minute of
// contact.
pub fn Planner.contact(edit self, satellite: Size, now: Minute) -> List<Uplink> {
  claim identical(@ledger, old @ledger)

  // A pass that's being canceled stays so, and is sent no other work.
  claim every pass, booking in old @bookings {
    if booking.stage is :canceling(_) {
      @bookings[pass] == booking and every message in result {
        message.pass != pass or message.command is not :capture(_, _)
      }
    }
  }

  // Each of this satellite's coming passes is reviewed in its turn, and no other pass is touched.
  claim every pass, booking in old @bookings {
    if is_coming(@timetable, pass, satellite, now) {
      at_turn_of(pass, (old self).situation(now), @bookings).calls_for(pass, @bookings[pass])
    } else {
      @bookings[pass] == booking
    }
  }

  // Each coming pass is sent its strip or its cancellation, until that's acknowledged.
  claim every pass: PassId {
    if is_coming(@timetable, pass, satellite, now) { is_sent(pass, @bookings[pass], result) }
  }

  // Nothing is sent but what's booked, and nothing about another satellite's pass.
  claim every message in result { may_send(self, satellite, message) }

  var messages = List<Uplink>()
  coming = @passes_to_plan(satellite, now)
  spec start = @situation(now)
  for turn, pass in coming {
    invariant every other in 0..@bookings.size {
      coming[..turn].has(other) or @bookings[other] == start.bookings[other]
    }

    invariant every done in coming[..turn] {
      at_turn_of(done, start, @bookings).calls_for(done, @bookings[done])
    }

    invariant every message in messages {
      may_send(self, satellite, message) and coming[..turn].has(message.pass)
    }

    invariant every done in coming[..turn] { is_sent(done, @bookings[done], messages) }

    spec before = @bookings
    prove identical(at_turn_of(pass, start, before), @situation(now))
    @bookings[pass] = @reviewed(pass, now)
    prove every done in 0..=pass {
      identical(at_turn_of(done, start, @bookings), at_turn_of(done, start, before))
    }

    if @bookings[pass].wanted() is not none { @in_hand.add(pass) }
    if @bookings[pass].unacknowledged() is some(command) { messages.push(Uplink { pass, command }) }
  }

  // A receipt is sent once for each report that's heard. If it's lost, the report comes again.
  for pass in @receipts_due.filter(pass => @timetable.passes[pass].satellite == satellite) {
    messages.push(Uplink { pass, command: :receipt })
    @receipts_due.swap_remove(pass)
  }

  messages
}

spec fn heard(booking: Booking, reply: Reply) -> Booking {
  var after = booking
  after.hear(reply)
  after
}

pub fn Planner.receive(edit self, message: Downlink, now: Minute) {
  // The reply goes to its own pass's booking, and to no other.
  claim every pass, booking in old @bookings {
    @bookings[pass] == if pass == message.pass { heard(booking, message.reply) } else { booking }
  }

  // Cells are delivered by the first report of their picture, and by nothing else.
  claim if message.reply is :report(some(picture))
      and (old @bookings)[message.pass].stage is not :reported {
    credits(old @ledger, picture.clear, now, @ledger)
  } else {
    identical(@ledger, old @ledger)
  }

  // That report's picture is filed with how it came to be taken, and nothing else is filed.
  claim every pass, booking in old @bookings {
    if pass == message.pass
        and booking.stage is not :reported
        and message.reply is :report(some(picture)) {
      @archive.get(pass) is some(filed)
        and filed.picture == picture
        and filed.assigned_at == booking.assigned_at
        and filed.confirmed_at == now
        and filed.kind == booking.kind
        and filed.was_canceling == (booking.stage is :canceling(_))
        and filed.delivered == @ledger.delivered.size - (old @ledger).delivered.size
    } else {
      @archive.get(pass) == (old @archive).get(pass)
    }
  }

  // A cancellation ends only with its own acknowledgment, or with the pass's report.
  claim every pass, booking in old @bookings {
    if booking.stage is :canceling(_) and @bookings[pass] != booking {
      message.pass == pass and match message.reply {
        :canceled(revision) => revision == booking.revision
        :report(_) => @bookings[pass].stage is :reported
        :accepted(_) =>
          @bookings[pass].stage == booking.stage and @bookings[pass].revision == booking.revision
      }
    }
  }

  flight = @timetable.passes[message.pass]
  @logbooks[flight.satellite].note(message.reply, flight, @bookings[message.pass], now)
  if message.reply is :report(report) {
    @receipts_due.add(message.pass)
    @in_hand.swap_remove(message.pass)
    booking = @bookings[message.pass]
    if booking.stage is not :reported and report is some(picture) {
      delivered_before = @ledger.delivered.size
      @ledger.confirm(picture, now)
      @archive[message.pass] = Filed {
        picture,
        assigned_at: booking.assigned_at,
        confirmed_at: now,
        kind: booking.kind,
        was_canceling: booking.stage is :canceling(_),
        delivered: @ledger.delivered.size - delivered_before,
      }
    }
  }

  @bookings[message.pass].hear(message.reply)
}
