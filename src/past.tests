// A made-up past has to fit what the desk knows, and be as likely as it is in real runs.
import ./fixtures {
  AnyFaults, FewMinutes, FewSatellites, calm_climate, mixed_deadlines, one_chance, start_world,
  usual_faults,
}
import ./forecast
import ./minutes { hour }

test "with no cloud and no faults, a rehearsal from any time matches the real run" {
  now = each(0..12) * hour
  var world = start_world(calm_climate, each(0..4))
  while world.now < now { _ = world.step() }
  var rng = chance.source(9, [])
  var rehearsal = Simulation.with_made_up_past(world.desk, now, calm_climate, edit rng)
  while world.now < 24 * hour {
    _ = world.step()
    _ = rehearsal.step()
  }

  expect rehearsal.desk.ledger.delivered == world.desk.ledger.delivered
}

fn deliveries_by_the_end(take world: Simulation) -> Map<Cell, Minute> {
  while not world.is_over() { _ = world.step() }
  world.desk.ledger.delivered
}

// Replies are held up by exactly a minute or not at all, so nothing here is left to chance.
test "where nothing is left to chance, a rehearsal from any minute matches the real run" (
  satellites: FewSatellites,
  contact_length: FewMinutes,
  is_late: Bool,
  seed: Int,
) {
  sure = Climate { clouds: 0, faults: Faults { late: if is_late { 100 } else { 0 } } }
  fleet = Fleet { satellites, contact_period: 2 * hour, contact_length }
  campaign = Campaign { fleet, climate: sure, patience: hour, end: 8 * hour, seed }
  var book = orders.parse(mixed_deadlines)
  gets_backups = each(false, true)
  for edit order in book.orders { order.gets_backups = gets_backups }
  var world = Simulation(book, campaign), rng = chance.source(9, [])
  real = deliveries_by_the_end(world)
  while not world.is_over() {
    if world.step().is_empty() { continue }
    expect deliveries_by_the_end(
      Simulation.with_made_up_past(world.desk, world.now, sure, edit rng)
    ) == real
  }
}

test "a strip whose acknowledgment is still on its way isn't taken to be lost" {
  var desk = one_chance(60, 99)
  _ = desk.contact(0, 0)
  expect forecast.make(desk, 1, calm_climate, 3, 1)
    == forecast.Forecast { rehearsals: 3, on_time: [3] }
}

test "a silence that the odds can't explain is put down to a dead link" {
  var desk = one_chance(60, 99)
  _ = desk.contact(0, 0)
  expect forecast.make(desk, 2, calm_climate, 3, 1)
    == forecast.Forecast { rehearsals: 3, on_time: [0] }
}

// Four of the five strips are acknowledged. The fifth is on board 95 times in 100, and the next
// day's contact works 90 times in 100.
test "a strip is taken to be on board if the others of its contact were acknowledged" {
  climate = Climate { clouds: 0, faults: Faults { ..usual_faults, late: 0 } }
  fleet = Fleet { satellites: 1, contact_period: 24 * hour, contact_length: 5 }
  field = orders.parse("order a 1 48 A\nmap\n" + "aa\n".repeat(70))
  campaign = Campaign { fleet, climate, patience: 4 * hour, end: 48 * hour, seed: 25 }
  var world = Simulation(field, campaign)
  while world.now < 24 * hour { _ = world.step() }
  expect 320 < forecast.make(world.desk, world.now, climate, 400, 25).on_time[0] < 365
}

// What the desk can't see of a world.
type Unseen = requested_on_board | canceled_on_board | canceled_but_pictured | reply_on_its_way

fn tally_unseen(world: Simulation, edit counts: Map<Unseen, Int>) {
  for id, pass in world.desk.timetable.passes {
    contents = world.satellites[pass.satellite].slots.get(id)?.contents else continue
    match (world.desk.bookings[id].stage, contents) {
      (:requested(_), :loaded(_) | :flown(some(_))) => counts.increment(:requested_on_board)
      (:canceling(_), :loaded(_)) => counts.increment(:canceled_on_board)
      (:canceling(_), :flown(some(_))) => counts.increment(:canceled_but_pictured)
      else => {}
    }
  }

  for link in world.links {
    var drained = copy link
    for message in drained.arrivals_at_desk(world.now + link.faults.max_delay) {
      if world.desk.bookings[message.pass].wanted() is not none and message.reply is :report(_) {
        counts.increment(:reply_on_its_way)
      }
    }
  }
}

test "what the desk can't see is as common in its rehearsals as in real runs" {
  faults = each(
    Faults { loss: 60 },
    Faults { outages: 30, late: 80, max_delay: 10 * hour },
    Faults { loss: 50, outages: 20, late: 40, echoes: 30, max_delay: 8 * hour },
  )

  climate = Climate { clouds: 70, faults }
  fleet = Fleet { satellites: 4, contact_period: 3 * hour, contact_length: 2 }
  var real = Map<Unseen, Int>(), made_up = Map<Unseen, Int>(), rng = chance.source(9, [])
  for seed in 0..200 {
    campaign = Campaign { fleet, climate, patience: hour, end: 30 * hour, seed }
    var world = Simulation(orders.parse(mixed_deadlines), campaign)
    while not world.is_over() {
      _ = world.step()
      if world.now % (2 * hour) != 0 { continue }
      tally_unseen(world, edit real)
      tally_unseen(
        Simulation.with_made_up_past(world.desk, world.now, climate, edit rng),
        edit made_up,
      )
    }
  }

  // Where nothing is late, no report is ever on its way.
  expect real.size == if faults.late == 0 { 3 } else { 4 }
  for kind in Unseen.all {
    expected = real.get(kind) else 0
    expect ((made_up.get(kind) else 0) - expected).abs() <= expected / 5
  }
}

// What has become of the unacknowledged strips that were cut together for one satellite.
type Luck = none_on_board | some_on_board | all_on_board

// Counts each such batch by its luck, and by whether another of its strips has been acknowledged.
fn tally_batches(world: Simulation, edit counts: Map<(Luck, Bool), Int>) {
  var on_board = Map<(Size, Minute), List<Bool>>(), acknowledged = Set<(Size, Minute)>()
  for id, pass in world.desk.timetable.passes {
    booking = world.desk.bookings[id]
    batch = (pass.satellite, booking.assigned_at)
    if booking.stage is :accepted(_) { acknowledged.add(batch) }
    if booking.stage is not :requested(_) { continue }
    contents = world.satellites[pass.satellite].slots.get(id)?.contents
    on_board.get_or_insert(batch, []).push(contents is some(:loaded(_) | :flown(some(_))))
  }

  for batch, strips in on_board {
    luck: Luck = if not strips.has(true) {
      :none_on_board
    } else if strips.has(false) {
      :some_on_board
    } else {
      :all_on_board
    }

    counts.increment((luck, acknowledged.has(batch)))
  }
}

test "strips that share their contacts share their luck, in rehearsals as in real runs" {
  set_time_limit(120s)
  (faults, contact_length) = each(
    (Faults { outages: 50, late: 50, max_delay: 20 * hour }, 1),
    (Faults { loss: 40, outages: 40 }, 2),
    (usual_faults, 1),
    (Faults { loss: 60, outages: 30, late: 40, echoes: 30, max_delay: 8 * hour }, 5),
  )

  climate = Climate { clouds: 50, faults }
  fleet = Fleet { satellites: 2, contact_period: 6 * hour, contact_length }
  field = orders.parse("order a 1 24 A\nmap\n" + "aa\n".repeat(120))
  var real = Map<(Luck, Bool), Int>()
  var made_up = Map<(Luck, Bool), Int>()
  var rng = chance.source(9, [])
  for seed in 0..500 {
    var world = Simulation(field, Campaign { fleet, climate, patience: hour, end: 15 * hour, seed })
    while not world.is_over() {
      _ = world.step()
      if world.now % (5 * hour) != 0 { continue }
      tally_batches(world, edit real)
      tally_batches(
        Simulation.with_made_up_past(world.desk, world.now, climate, edit rng),
        edit made_up,
      )
    }
  }

  for luck in Luck.all {
    for is_partly_acknowledged in [false, true] {
      expected = real.get((luck, is_partly_acknowledged)) else 0
      drawn = made_up.get((luck, is_partly_acknowledged)) else 0
      expect (drawn - expected).abs() <= expected / 5 + 2 * expected.isqrt()
    }
  }
}

// Returns the minutes of contact in which the satellite could have sent a reply that's heard now,
// for all that the desk knows.
fn could_have_sent(world: Simulation, message: Downlink, now: Minute) -> List<Minute> {
  pass = world.desk.timetable.passes[message.pass]
  booking = world.desk.bookings[message.pass]
  link = world.links[pass.satellite]
  (from, until) = match message.reply {
    :report(_) => (pass.at, now + 1)
    :accepted(revision) | :canceled(revision) =>
      (if revision == booking.revision { booking.assigned_at } else { 0 }, min(pass.at, now))
  }

  longest = if link.faults.late + link.faults.echoes > 0 { link.faults.max_delay } else { 0 }
  earliest = if message.reply is :report(_) { now - longest } else { now - longest - 1 }
  List
    .filled_by(now + 1, minute => minute)
    .filter(minute => max(from, earliest) <= minute < until and link.contacts.is_open(minute))
}

test "no rehearsal has a contact fail, if a reply has come that no other could have carried" (
  drawn: AnyFaults,
  contact_length: FewMinutes,
  seed: Int,
) {
  faults = drawn.faults()
  climate = Climate { clouds: 100, faults }
  fleet = Fleet { satellites: 1, contact_period: 3 * hour, contact_length }
  campaign = Campaign { fleet, climate, patience: hour, end: 20 * hour, seed }
  var world = Simulation(orders.parse(mixed_deadlines), campaign), rng = chance.source(9, [])
  var got_through = Set<Minute>()
  while not world.is_over() {
    now = world.now
    events = world.step()
    for event in events {
      :desk_heard(message) = event else continue
      minutes = could_have_sent(world, message, now)
      if minutes[minutes.size - 1] - minutes[0] < contact_length { got_through.add(minutes[0]) }
    }

    // A rehearsal has no use for a contact from before the oldest strip that's still out.
    if events.is_empty() { continue }
    out = world.desk.bookings.filter(booking => booking.stage is not :free | :reported)
    since = out.map(booking => booking.assigned_at).min() else continue
    link = Simulation.with_made_up_past(world.desk, world.now, climate, edit rng).links[0]
    for minute in got_through { expect minute < since or link.fate_at(minute) != :outage }
  }
}
