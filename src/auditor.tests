// An auditor for whole campaigns. It keeps its own records, from the events and the sky, and judges
// the nodes by the rules in NOTES.md. It must not call the code that it judges.
import ./grid { Cell, Picture, Reach, Strip }
import ./messages { Command, Downlink, PassId, Uplink }
import ./minutes { Minute }
import ./orders { Book }
import ./simulation { Campaign, Event, Simulation }

// What the desk has said about a pass, and heard back.
pub data Request {
  revision: Size,
  strip: Strip,
  is_accepted: Bool = false,
  is_canceling: Bool = false,
}

pub data Auditor {
  requests: Map<PassId, Request> = Map(),  // not yet reported, nor canceled with an acknowledgment
  strips_given: Map<PassId, Int> = Map(),
  receipts_owed: Set<PassId> = Set(),
  taken: Map<PassId, Picture> = Map(),
  confirmed: Map<Cell, Minute> = Map(),
  reassigned: Int = 0,
  taken_in_spite_of_canceling: Int = 0,
}

fn is_in_contact(world: Simulation, satellite: Size, now: Minute) -> Bool {
  contacts = world.desk.timetable.contacts[satellite]
  (now - contacts.first).floor_mod(contacts.period) < contacts.length
}

fn has_contact(world: Simulation, satellite: Size, from: Minute, until: Minute) -> Bool {
  for minute in from..until {
    if is_in_contact(world, satellite, minute) { return true }
  }

  false
}

// Returns each cell that's worth a picture by this pass, with its value.
fn Auditor.outstanding(self, world: Simulation, pass: PassId, now: Minute) -> List<(Cell, Int)> {
  book = world.desk.ledger.book
  book.owners.filter_map((cell, owner) => {
    if @confirmed.has(cell) { return none }
    is_held = @requests.any((other, request) => {
      wait = if request.is_accepted { world.desk.patience } else { 0 }
      other != pass
        and request.strip.has(cell)
        and not request.is_canceling
        and now < world.desk.timetable.passes[other].at + wait
    })

    if is_held { none } else { (cell, Int(book.orders[owner].value)) }
  })
}

fn value_of(strip: Strip, outstanding: [(Cell, Int)]) -> Int {
  outstanding.sum(((cell, value)) => if strip.has(cell) { value } else { 0 })
}

fn every_strip(reach: Reach) -> List<Strip> {
  var strips = List<Strip>()
  for west in reach.west..=reach.east - reach.swath {
    for north in 0..reach.rows {
      for south in north + 1..=min(north + reach.max_length, reach.rows) {
        strips.push(Strip { west, east: west + reach.swath, north, south })
      }
    }
  }

  strips
}

// Returns none if no strip is worth anything.
fn best_strip(reach: Reach, outstanding: [(Cell, Int)]) -> Strip? {
  if outstanding.is_empty() { return none }
  strip = try every_strip(reach).min_by(strip => {
    (-value_of(strip, outstanding), strip.south - strip.north, strip.west, strip.north)
  })

  if value_of(strip, outstanding) > 0 { strip } else { none }
}

// Gives a pass its turn, and returns the command that the desk has to send it.
fn Auditor.review(edit self, world: Simulation, id: PassId, now: Minute) -> Command? {
  pass = world.desk.timetable.passes[id]
  outstanding = @outstanding(world, id, now)
  best = best_strip(pass.reach, outstanding)
  edit request = @requests.get(id) else {
    strip = try best
    @strips_given.increment(id)
    revision = @strips_given[id]
    @requests[id] = Request { revision, strip }
    if revision > 1 { @reassigned += 1 }
    return :capture(revision, strip)
  }

  value = value_of(request.strip, outstanding)
  is_outdone = best is some(other) and value_of(other, outstanding) >= 2 * value
  if value == 0 or is_outdone and has_contact(world, pass.satellite, now + 1, pass.at) {
    request.is_canceling = true
  }

  if request.is_canceling { return :cancel(request.revision) }
  if request.is_accepted { none } else { :capture(request.revision, request.strip) }
}

// Works out all that the desk has to send in this minute. So a pass that's wrongly left idle, or a
// command that goes unsent, fails the audit just as a wrong strip does.
fn Auditor.watch_commands(edit self, world: Simulation, sent: [Uplink], now: Minute) {
  schedule = world.desk.timetable
  var commands = List<Uplink>(), receipts = List<PassId>()
  for satellite, contacts in schedule.contacts {
    if not is_in_contact(world, satellite, now) { continue }
    for id, pass in schedule.passes {
      if pass.satellite != satellite { continue }
      if now < pass.at <= now + 2 * contacts.period and @review(world, id, now) is some(command) {
        commands.push(Uplink { pass: id, command })
      }

      if @receipts_owed.swap_remove(id) { receipts.push(id) }
    }
  }

  expect sent.filter(message => message.command is not :receipt) == commands
  expect sent.filter(message => message.command is :receipt).map(message => message.pass).sorted()
    == receipts.sorted()
}

fn Auditor.watch_reply(edit self, world: Simulation, message: Downlink, now: Minute) {
  latest = @requests.get(message.pass)?.revision
  match message.reply {
    :accepted(revision) => if revision == latest and not @requests[message.pass].is_canceling {
      @requests[message.pass].is_accepted = true
    }
    :canceled(revision) => if revision == latest { _ = @requests.swap_remove(message.pass) }
    :report(report) => {
      expect report == @taken.get(message.pass)
      _ = @requests.swap_remove(message.pass)
      @receipts_owed.add(message.pass)
      picture = report else return
      for cell in picture.clear {
        if world.desk.ledger.book.owners.has(cell) { _ = @confirmed.get_or_insert(cell, now) }
      }
    }
  }
}

fn Auditor.watch(edit self, world: Simulation, event: Event, now: Minute) {
  passes = world.desk.timetable.passes
  match event {
    :flew(pass, some(picture)) => {
      expect passes[pass].at == now and not @taken.has(pass)
      expect picture.strip == @requests[pass].strip
      expect picture.clear == picture.strip.cells().filter(cell => world.sky.is_clear(cell, now))
      if @requests[pass].is_canceling { @taken_in_spite_of_canceling += 1 }
      @taken[pass] = picture
    }
    :flew(_, none) => {}
    :desk_sent(_) => {}  // These are judged together, at the end of the minute.
    :desk_heard(message) => @watch_reply(world, message, now)
    :satellite_heard(message) => expect is_in_contact(world, passes[message.pass].satellite, now)
  }
}

pub fn audit(book: Book, campaign: Campaign) -> (Simulation, Auditor) {
  var world = Simulation(book, campaign), auditor = Auditor {}
  while not world.is_over() {
    now = world.now
    events = world.step()
    for event in events { auditor.watch(world, event, now) }
    sent = events.filter_map(event => if event is :desk_sent(message) { message } else { none })
    auditor.watch_commands(world, sent, now)
    if not events.is_empty() { expect world.desk.ledger.delivered == auditor.confirmed }
  }

  (world, auditor)
}
