// Whole campaigns, watched by an auditor that sees only the events and the sky, and judges them by
// the rules in NOTES.md.
import ./effort
import ./grid { Cell, Reach, Strip }
import ./minutes { hour }

const farms = """
  order a 5 20 Dear
  order b 2 30 Fair
  order c 1 40 Cheap
  map
  aaa...bbbb..cc
  aaaa..bb.b.ccc
  .aa...bbbb.cc.
  ..cc.......aa.
  """

// What the desk has said about a pass, and heard back.
data Request { revision: Size, strip: Strip, is_accepted: Bool = false, is_canceling: Bool = false }

type Auditor {
  requests: Map<PassId, Request> = Map(),  // not yet reported, nor canceled with an acknowledgment
  taken: Map<PassId, Picture> = Map(),
  confirmed: Map<Cell, Minute> = Map(),
  reassigned: Int = 0,
  taken_in_spite_of_canceling: Int = 0,
}

fn Auditor.value(self, world: Simulation, strip: Strip, now: Minute) -> Int {
  strip.cells().sum(cell => {
    is_held = @requests.any((pass, request) => {
      wait = if request.is_accepted { world.desk.patience } else { 0 }
      request.strip.has(cell)
        and not request.is_canceling
        and now < world.desk.timetable.passes[pass].at + wait
    })

    value = Int(world.desk.ledger.book.order_at(cell)?.value else 0)
    if is_held or @confirmed.has(cell) { 0 } else { value }
  })
}

fn every_strip(reach: Reach) -> List<Strip> {
  var strips = List<Strip>()
  for west in reach.west..=reach.east - reach.swath {
    for north in 0..reach.rows {
      for south in north + 1..=min(north + reach.max_length, reach.rows) {
        strips.push(Strip { west, east: west + reach.swath, north, south })
      }
    }
  }

  strips
}

fn Auditor.watch_command(edit self, world: Simulation, message: Uplink, now: Minute) {
  match message.command {
    :capture(revision, strip) => if @requests.get(message.pass) is some(request) {
      expect request == Request { revision, strip }  // It's only a repeat. This is rule 4.
    } else {
      choices = every_strip(world.desk.timetable.passes[message.pass].reach)
      expect choices.has(strip)
      expect @value(world, strip, now) == choices.map(other => @value(world, other, now)).max()
      @requests[message.pass] = Request { revision, strip }
      if revision > 1 { @reassigned += 1 }
    }
    :cancel(_) => @requests[message.pass].is_canceling = true
    :receipt => {}
  }
}

fn Auditor.watch_reply(edit self, world: Simulation, message: Downlink, now: Minute) {
  latest = @requests.get(message.pass)?.revision
  match message.reply {
    :accepted(revision) => if revision == latest and not @requests[message.pass].is_canceling {
      @requests[message.pass].is_accepted = true
    }
    :canceled(revision) => if revision == latest { _ = @requests.swap_remove(message.pass) }
    :report(report) => {
      expect report == @taken.get(message.pass)
      _ = @requests.swap_remove(message.pass)
      picture = report else return
      for cell in picture.clear {
        if world.desk.ledger.book.owners.has(cell) { _ = @confirmed.get_or_insert(cell, now) }
      }
    }
  }
}

fn Auditor.watch(edit self, world: Simulation, event: Event, now: Minute) {
  passes = world.desk.timetable.passes
  match event {
    :flew(pass, some(picture)) => {
      expect passes[pass].at == now and not @taken.has(pass)
      expect picture.strip == @requests[pass].strip
      expect picture.clear == picture.strip.cells().filter(cell => world.sky.is_clear(cell, now))
      if @requests[pass].is_canceling { @taken_in_spite_of_canceling += 1 }
      @taken[pass] = picture
    }
    :flew(_, none) => {}
    :desk_sent(message) => @watch_command(world, message, now)
    :desk_heard(message) => @watch_reply(world, message, now)
    :satellite_heard(message) => {
      contacts = world.desk.timetable.contacts[passes[message.pass].satellite]
      expect (now - contacts.first).floor_mod(contacts.period) < contacts.length
    }
  }
}

fn audit(campaign: Campaign) -> (Simulation, Auditor) {
  var world = Simulation(orders.parse(farms), campaign), auditor = Auditor {}
  while not world.is_over() {
    now = world.now
    events = world.step()
    for event in events { auditor.watch(world, event, now) }
    if not events.is_empty() { expect world.desk.ledger.delivered == auditor.confirmed }
  }

  (world, auditor)
}

const fleet = Fleet { satellites: 3, contact_period: 3 * hour, contact_length: 4 }
const rough = Faults { loss: 30, outages: 20, late: 40, echoes: 30, max_delay: 8 * hour }

fn campaign(clouds: Percent, faults: Faults, seed: Int, hours: Int) -> Campaign {
  Campaign { fleet, climate: Climate { clouds, faults }, patience: hour, end: hours * hour, seed }
}

type FewSatellites = Int where 1 <= it <= 4
type FewMinutes = Int where 1 <= it <= 6
type Delay = Int where 1 <= it <= 600

test "the rules hold in any weather, on any network" (
  clouds: Percent,
  odds: (Percent, Percent, Percent, Percent),
  max_delay: Delay,
  patience: Delay,
  satellites: FewSatellites,
  contact_length: FewMinutes,
  seed: Int,
) {
  faults = Faults { loss: odds.0, outages: odds.1, late: odds.2, echoes: odds.3, max_delay }
  _ = audit(Campaign {
    ..campaign(clouds, faults, seed, 20),
    fleet: Fleet { satellites, contact_period: 2 * hour, contact_length },
    patience,
  })
}

test "on a rough network, cancellations both work and fail, and every cell is delivered" {
  var reassigned = 0, taken_in_spite = 0
  for seed in 0..20 {
    (world, auditor) = audit(campaign(50, rough, seed, 150))
    expect world.desk.ledger.is_complete()
    reassigned += auditor.reassigned
    taken_in_spite += auditor.taken_in_spite_of_canceling
  }

  expect reassigned > 0 and taken_in_spite > 0
}

test "nothing is delivered through solid cloud or a dead network" {
  (clouds, loss) = each((100, 0), (0, 100))
  (world, _) = audit(campaign(clouds, Faults { loss }, 1, 30))
  expect world.desk.ledger.delivered.is_empty()
}

test "in the end, a satellite has a receipt for each report but its latest" {
  (world, _) = audit(campaign(50, Faults {}, 1, 30))
  for satellite in world.satellites {
    for report in satellite.reports() {
      expect world.desk.timetable.passes[report.pass].at > world.now - fleet.contact_period
    }
  }
}

test "every reported look at an ordered cell is tallied once" {
  (world, auditor) = audit(campaign(50, rough, each(0..5), 40))
  var clear = 0, all = 0
  for pass, picture in auditor.taken {
    if world.desk.bookings[pass].stage is not :reported { continue }
    clear += picture.clear.count(cell => world.desk.ledger.book.owners.has(cell))
    all += picture.strip.cells().count(cell => world.desk.ledger.book.owners.has(cell))
  }

  work = effort.tally(world.desk)
  expect work.count(:first_clear) == auditor.confirmed.size
  expect work.duplicates() == clear - auditor.confirmed.size and work.count(:cloudy) == all - clear
}
