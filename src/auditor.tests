// An auditor for whole campaigns. It keeps its own records, from the events and the sky, and judges
// the nodes by the rules in NOTES.md. It must not call the code that it judges.
import ./grid { Cell, Picture, Reach, Strip }
import ./messages { Downlink, PassId, Uplink }
import ./minutes { Minute }
import ./orders { Book }
import ./simulation { Campaign, Event, Simulation }

// What the desk has said about a pass, and heard back.
pub data Request {
  revision: Size,
  strip: Strip,
  is_accepted: Bool = false,
  is_canceling: Bool = false,
}

pub data Auditor {
  requests: Map<PassId, Request> = Map(),  // not yet reported, nor canceled with an acknowledgment
  taken: Map<PassId, Picture> = Map(),
  confirmed: Map<Cell, Minute> = Map(),
  reassigned: Int = 0,
  taken_in_spite_of_canceling: Int = 0,
}

fn Auditor.value(self, world: Simulation, strip: Strip, now: Minute) -> Int {
  strip.cells().sum(cell => {
    is_held = @requests.any((pass, request) => {
      wait = if request.is_accepted { world.desk.patience } else { 0 }
      request.strip.has(cell)
        and not request.is_canceling
        and now < world.desk.timetable.passes[pass].at + wait
    })

    value = Int(world.desk.ledger.book.order_at(cell)?.value else 0)
    if is_held or @confirmed.has(cell) { 0 } else { value }
  })
}

fn every_strip(reach: Reach) -> List<Strip> {
  var strips = List<Strip>()
  for west in reach.west..=reach.east - reach.swath {
    for north in 0..reach.rows {
      for south in north + 1..=min(north + reach.max_length, reach.rows) {
        strips.push(Strip { west, east: west + reach.swath, north, south })
      }
    }
  }

  strips
}

fn Auditor.watch_command(edit self, world: Simulation, message: Uplink, now: Minute) {
  match message.command {
    :capture(revision, strip) => if @requests.get(message.pass) is some(request) {
      expect request == Request { revision, strip }  // It's only a repeat. This is rule 4.
    } else {
      choices = every_strip(world.desk.timetable.passes[message.pass].reach)
      expect choices.has(strip)
      expect @value(world, strip, now) == choices.map(other => @value(world, other, now)).max()
      @requests[message.pass] = Request { revision, strip }
      if revision > 1 { @reassigned += 1 }
    }
    :cancel(_) => @requests[message.pass].is_canceling = true
    :receipt => {}
  }
}

fn Auditor.watch_reply(edit self, world: Simulation, message: Downlink, now: Minute) {
  latest = @requests.get(message.pass)?.revision
  match message.reply {
    :accepted(revision) => if revision == latest and not @requests[message.pass].is_canceling {
      @requests[message.pass].is_accepted = true
    }
    :canceled(revision) => if revision == latest { _ = @requests.swap_remove(message.pass) }
    :report(report) => {
      expect report == @taken.get(message.pass)
      _ = @requests.swap_remove(message.pass)
      picture = report else return
      for cell in picture.clear {
        if world.desk.ledger.book.owners.has(cell) { _ = @confirmed.get_or_insert(cell, now) }
      }
    }
  }
}

fn Auditor.watch(edit self, world: Simulation, event: Event, now: Minute) {
  passes = world.desk.timetable.passes
  match event {
    :flew(pass, some(picture)) => {
      expect passes[pass].at == now and not @taken.has(pass)
      expect picture.strip == @requests[pass].strip
      expect picture.clear == picture.strip.cells().filter(cell => world.sky.is_clear(cell, now))
      if @requests[pass].is_canceling { @taken_in_spite_of_canceling += 1 }
      @taken[pass] = picture
    }
    :flew(_, none) => {}
    :desk_sent(message) => @watch_command(world, message, now)
    :desk_heard(message) => @watch_reply(world, message, now)
    :satellite_heard(message) => {
      contacts = world.desk.timetable.contacts[passes[message.pass].satellite]
      expect (now - contacts.first).floor_mod(contacts.period) < contacts.length
    }
  }
}

pub fn audit(book: Book, campaign: Campaign) -> (Simulation, Auditor) {
  var world = Simulation(book, campaign), auditor = Auditor {}
  while not world.is_over() {
    now = world.now
    events = world.step()
    for event in events { auditor.watch(world, event, now) }
    if not events.is_empty() { expect world.desk.ledger.delivered == auditor.confirmed }
  }

  (world, auditor)
}
