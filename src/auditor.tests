// An auditor for whole campaigns. It keeps its own records, from the events and the sky, and judges
// the nodes by the rules in NOTES.md. It must not call the code that it judges.
import ./grid { Cell, Picture, Reach, Strip }
import ./messages { Command, Downlink, PassId, Uplink }
import ./minutes { Minute }
import ./orders { Book, Order }
import ./simulation { Campaign, Event, Simulation }

// What the desk has said about a pass, and heard back.
pub data Request {
  revision: Size,
  strip: Strip,
  already_confirmed: List<Cell>,  // of the strip's cells, when it was cut
  already_taken: List<PassId>,    // the pictures that existed then
  is_backup: Bool,
  is_accepted: Bool = false,
  is_canceling: Bool = false,
}

// What a satellite has heard about a pass that's still to be flown.
pub data Load { revision: Size, strip: Strip? }

// What can come of a backup.
pub type BackupTurn = given | made_ordinary | made_ordinary_and_canceled | worthless | made_way

pub data Auditor {
  requests: Map<PassId, Request> = Map(),  // not yet reported, nor canceled with an acknowledgment
  strips_given: Map<PassId, Int> = Map(),
  receipts_owed: Set<PassId> = Set(),
  loads: Map<PassId, Load> = Map(),
  awaiting_receipt: Set<PassId> = Set(),
  taken: Map<PassId, Picture> = Map(),
  taken_for: Map<PassId, Request> = Map(),  // each picture's request, as it stood at the pass
  reported: Set<PassId> = Set(),
  first_reports: List<(PassId, Minute)> = [],
  confirmed: Map<Cell, Minute> = Map(),
  confirmed_by: Map<Cell, PassId> = Map(),
  commands_sent: Int = 0,
  replies_sent: Int = 0,
  reassigned: Int = 0,
  taken_in_spite_of_canceling: Int = 0,
  backup_turns: Set<BackupTurn> = Set(),  // those that have come up
}

fn is_in_contact(world: Simulation, satellite: Size, now: Minute) -> Bool {
  contacts = world.desk.timetable.contacts[satellite]
  (now - contacts.first).floor_mod(contacts.period) < contacts.length
}

fn has_contact(world: Simulation, satellite: Size, from: Minute, until: Minute) -> Bool {
  for minute in from..until {
    if is_in_contact(world, satellite, minute) { return true }
  }

  false
}

// Says that the pass's satellite is in contact between the pass and the order's cutoff.
fn is_in_time(world: Simulation, id: PassId, order: Order) -> Bool {
  pass = world.desk.timetable.passes[id]
  has_contact(world, pass.satellite, pass.at, min(order.due + 1, world.desk.timetable.end))
}

fn can_report(world: Simulation, id: PassId) -> Bool {
  pass = world.desk.timetable.passes[id]
  has_contact(world, pass.satellite, pass.at, world.desk.timetable.end)
}

// Says that one of these other passes' requests holds the cell against this pass.
fn is_held(
  requests: Map<PassId, Request>,
  world: Simulation,
  pass: PassId,
  cell: Cell,
  now: Minute,
) -> Bool {
  book = world.desk.ledger.book
  order = book.orders[book.owners[cell]]
  requests.any((other, request) => {
    wait = if request.is_accepted { world.desk.patience } else { 0 }
    other != pass
      and request.strip.has(cell)
      and not request.is_canceling
      and now < world.desk.timetable.passes[other].at + wait
      and (is_in_time(world, other, order) or not is_in_time(world, pass, order))
      and (can_report(world, other) or not can_report(world, pass))
  })
}

// Returns each cell that's worth a picture by this pass, with its value.
fn Auditor.outstanding(self, world: Simulation, pass: PassId, now: Minute) -> List<(Cell, Int)> {
  book = world.desk.ledger.book
  ordinary = @requests.filter((_, request) => not request.is_backup)
  book.owners.filter_map((cell, owner) => {
    if @confirmed.has(cell) or is_held(ordinary, world, pass, cell, now) { return none }
    (cell, Int(book.orders[owner].value))
  })
}

// Returns each cell that's worth a backup by this pass, with its value.
fn Auditor.to_back_up(self, world: Simulation, pass: PassId, now: Minute) -> List<(Cell, Int)> {
  book = world.desk.ledger.book
  backups = @requests.filter((_, request) => request.is_backup)
  book.owners.filter_map((cell, owner) => {
    order = book.orders[owner]
    if not order.gets_backups or @confirmed.has(cell) { return none }
    if not is_in_time(world, pass, order) or is_held(backups, world, pass, cell, now) {
      return none
    }

    (cell, Int(order.value))
  })
}

fn value_of(strip: Strip, outstanding: [(Cell, Int)]) -> Int {
  outstanding.sum(((cell, value)) => if strip.has(cell) { value } else { 0 })
}

fn every_strip(reach: Reach) -> List<Strip> {
  var strips = List<Strip>()
  for west in reach.west..=reach.east - reach.swath {
    for north in 0..reach.rows {
      for south in north + 1..=min(north + reach.max_length, reach.rows) {
        strips.push(Strip { west, east: west + reach.swath, north, south })
      }
    }
  }

  strips
}

// Returns none if no strip is worth anything.
fn best_strip(reach: Reach, outstanding: [(Cell, Int)]) -> Strip? {
  if outstanding.is_empty() { return none }
  strip = try every_strip(reach).min_by(strip => {
    (-value_of(strip, outstanding), strip.south - strip.north, strip.west, strip.north)
  })

  if value_of(strip, outstanding) > 0 { strip } else { none }
}

// Gives a pass its turn, and returns the command that the desk has to send it.
fn Auditor.review(edit self, world: Simulation, id: PassId, now: Minute) -> Command? {
  pass = world.desk.timetable.passes[id]
  outstanding = @outstanding(world, id, now)
  to_back_up = @to_back_up(world, id, now)
  best = best_strip(pass.reach, outstanding)
  edit request = @requests.get(id) else {
    strip = try (best else best_strip(pass.reach, to_back_up))
    @strips_given.increment(id)
    revision = @strips_given[id]
    already_confirmed = strip.cells().filter(cell => @confirmed.has(cell))
    already_taken = @taken.keys()
    is_backup = best is none
    @requests[id] = Request { revision, strip, already_confirmed, already_taken, is_backup }
    if is_backup { @backup_turns.add(:given) }
    if revision > 1 { @reassigned += 1 }
    return :capture(revision, strip)
  }

  if request.is_canceling { return :cancel(request.revision) }
  value = value_of(request.strip, outstanding)
  has_time = has_contact(world, pass.satellite, now + 1, pass.at)
  if request.is_backup and value == 0 {
    is_worthless = value_of(request.strip, to_back_up) == 0
    request.is_canceling = is_worthless or best is not none and has_time
    if request.is_canceling {
      @backup_turns.add(if is_worthless { :worthless } else { :made_way })
    }
  } else {
    is_outdone = best is some(other) and value_of(other, outstanding) >= 2 * value
    request.is_canceling = value == 0 or is_outdone and has_time
    if replace(edit request.is_backup, false) {
      @backup_turns.add(
        if request.is_canceling { :made_ordinary_and_canceled } else { :made_ordinary }
      )
    }
  }

  if request.is_canceling { return :cancel(request.revision) }
  if request.is_accepted { none } else { :capture(request.revision, request.strip) }
}

// Works out all that the desk has to send in this minute. So a pass that's wrongly left idle, or a
// command that goes unsent, fails the audit just as a wrong strip does.
fn Auditor.watch_commands(edit self, world: Simulation, sent: [Uplink], now: Minute) {
  schedule = world.desk.timetable
  var commands = List<Uplink>(), receipts = List<PassId>()
  for satellite, contacts in schedule.contacts {
    if not is_in_contact(world, satellite, now) { continue }
    for id, pass in schedule.passes {
      if pass.satellite != satellite { continue }
      if now < pass.at <= now + 2 * contacts.period and @review(world, id, now) is some(command) {
        commands.push(Uplink { pass: id, command })
      }

      if @receipts_owed.swap_remove(id) { receipts.push(id) }
    }
  }

  expect sent.filter(message => message.command is not :receipt) == commands
  expect sent.filter(message => message.command is :receipt).map(message => message.pass).sorted()
    == receipts.sorted()
  for id, request in @requests {
    expect (world.desk.bookings[id].kind is :backup) == request.is_backup
  }

  @commands_sent += sent.size
}

fn Auditor.watch_reply(edit self, world: Simulation, message: Downlink, now: Minute) {
  latest = @requests.get(message.pass)?.revision
  match message.reply {
    :accepted(revision) => if revision == latest and not @requests[message.pass].is_canceling {
      @requests[message.pass].is_accepted = true
    }
    :canceled(revision) => if revision == latest { _ = @requests.swap_remove(message.pass) }
    :report(report) => {
      expect report == @taken.get(message.pass)
      _ = @requests.swap_remove(message.pass)
      if not @reported.has(message.pass) { @first_reports.push((message.pass, now)) }
      @reported.add(message.pass)
      @receipts_owed.add(message.pass)
      picture = report else return
      for cell in picture.clear {
        if not world.desk.ledger.book.owners.has(cell) or @confirmed.has(cell) { continue }
        @confirmed[cell] = now
        @confirmed_by[cell] = message.pass
      }
    }
  }
}

// Follows a command on board. A satellite answers each one, until the pass is flown.
fn Auditor.watch_arrival(edit self, world: Simulation, message: Uplink, now: Minute) {
  pass = world.desk.timetable.passes[message.pass]
  expect is_in_contact(world, pass.satellite, now)
  if pass.at <= now {
    if message.command is :receipt { _ = @awaiting_receipt.swap_remove(message.pass) }
    return
  }

  @replies_sent += 1
  edit load = @loads.get_or_insert(message.pass, Load { revision: 0, strip: none })
  match message.command {
    :capture(revision, strip) => if revision > load.revision { load = Load { revision, strip } }
    :cancel(revision) => if revision >= load.revision { load = Load { revision, strip: none } }
    :receipt => {}
  }
}

fn Auditor.watch_flight(edit self, world: Simulation, pass: PassId, taken: Picture?, now: Minute) {
  expect taken?.strip == @loads.get(pass)?.strip
  @awaiting_receipt.add(pass)
  picture = taken else return
  expect picture.strip == @requests[pass].strip and not @taken.has(pass)
  expect picture.clear == picture.strip.cells().filter(cell => world.sky.is_clear(cell, now))
  if @requests[pass].is_canceling { @taken_in_spite_of_canceling += 1 }
  @taken[pass] = picture
  @taken_for[pass] = @requests[pass]
}

// Within a minute, passes fly first, then reports go down, and then commands go up.
fn Auditor.watch_minute(edit self, world: Simulation, events: [Event], now: Minute) {
  var flown = List<PassId>(), sent = List<Uplink>(), arrived = List<Uplink>()
  for event in events {
    match event {
      :flew(pass, picture) => {
        @watch_flight(world, pass, picture, now)
        flown.push(pass)
      }
      :desk_heard(message) => @watch_reply(world, message, now)
      :desk_sent(message, _) => sent.push(message)
      :satellite_heard(message) => arrived.push(message)
    }
  }

  passes = world.desk.timetable.passes
  expect flown.size == passes.count(pass => pass.at == now)
  expect flown.all(pass => passes[pass].at == now)
  @replies_sent += @awaiting_receipt.count(
    pass => is_in_contact(world, passes[pass].satellite, now)
  )
  @watch_commands(world, sent, now)
  for event in events {
    if event is :desk_sent(message, kind) and message.command is :capture(_, _) {
      expect (kind is :backup) == @requests[message.pass].is_backup
    }
  }

  for message in arrived { @watch_arrival(world, message, now) }

  // Each message is handed to a link, which alone may lose it.
  expect world.links.sum(link => link.commands().sent) == @commands_sent
  expect world.links.sum(link => link.replies().sent) == @replies_sent
  if not events.is_empty() { expect world.desk.ledger.delivered == @confirmed }
}

pub fn audit(book: Book, campaign: Campaign) -> (Simulation, Auditor) {
  var world = Simulation(book, campaign), auditor = Auditor {}
  for now in 0..campaign.end {
    expect not world.is_over()
    events = world.step()
    auditor.watch_minute(world, events, now)
  }

  expect world.is_over()
  (world, auditor)
}
