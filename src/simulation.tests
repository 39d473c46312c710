// Whole campaigns, watched by the auditor.
import ./auditor { Auditor, BackupTurn }
import ./effort
import ./fixtures {
  AnyFaults, Delay, FewMinutes, FewSatellites, rough_faults, small_campaign, small_fleet,
}
import ./minutes { hour }

const mixed_values = """
  order a 5 20 Dear
  order b 2 30 Fair
  order c 1 40 Cheap
  map
  aaa...bbbb..cc
  aaaa..bb.b.ccc
  .aa...bbbb.cc.
  ..cc.......aa.
  """

fn audit(campaign: Campaign) -> (Simulation, Auditor) {
  auditor.audit(orders.parse(mixed_values), campaign)
}

type Due = Int where 0 <= it <= 40 * hour

test "the rules hold in any weather, on any network" (
  clouds: Percent,
  drawn: AnyFaults,
  patience: Delay,
  satellites: FewSatellites,
  contact_length: FewMinutes,
  dues: [Due; 3],
  backups: [Bool; 3],
  seed: Int,
) {
  var book = orders.parse(mixed_values)
  for index, due in dues { book.orders[index].due = due }
  faults = drawn.faults()
  settings = Campaign {
    ..small_campaign(clouds, faults, seed, 20),
    fleet: Fleet { satellites, contact_period: 2 * hour, contact_length },
    patience,
  }

  _ = auditor.audit(book, settings)
  for index, gets_backups in backups { book.orders[index].gets_backups = gets_backups }
  _ = auditor.audit(book, settings)
}

test "a contact that the desk's logbook vouches for really got through" (
  drawn: AnyFaults,
  contact_length: FewMinutes,
  seed: Int,
) {
  faults = drawn.faults()
  var world = Simulation(orders.parse(mixed_values), Campaign {
    ..small_campaign(70, faults, seed, 30),
    fleet: Fleet { ..small_fleet, contact_period: each(contact_length, 2 * hour), contact_length },
  })

  while not world.is_over() { _ = world.step() }
  for satellite, link in world.links {
    for contact in -1..=link.contacts.latest(world.now) {
      if world.desk.logbooks[satellite].got_through(contact, faults.longest_delay()) {
        expect link.fate_at(link.contacts.opening(contact)) != :outage
      }
    }
  }
}

test "the rules hold through every turn that a backup can take" {
  var book = orders.parse(mixed_values), turns = Set<BackupTurn>()
  for index in 1..3 { book.orders[index].gets_backups = true }
  for seed in 0..20 {
    settings = Campaign {
      ..small_campaign(50, rough_faults, seed, 40),
      fleet: Fleet { ..small_fleet, satellites: 6 },
    }

    turns.add_all(auditor.audit(book, settings).1.backup_turns)
  }

  expect turns == Set.of(BackupTurn.all)
}

test "on a rough network, cancellations both work and fail, and every cell is delivered" {
  var reassigned = 0, taken_in_spite = 0
  for seed in 0..20 {
    (world, auditor) = audit(small_campaign(50, rough_faults, seed, 150))
    expect world.desk.ledger.is_complete()
    reassigned += auditor.reassigned
    taken_in_spite += auditor.taken_in_spite_of_canceling
  }

  expect reassigned > 0 and taken_in_spite > 0
}

// Says that some pass can be sent a strip with this cell, and then report it by this time.
fn could_deliver(world: Simulation, cell: Cell, time: Minute) -> Bool {
  schedule = world.desk.timetable
  schedule.passes.any(pass => {
    contacts = schedule.contacts[pass.satellite]
    pass.reach.band().has(cell) and contacts.next(0) < pass.at and contacts.next(pass.at) <= time
  })
}

type SomeHours = Int where 0 <= it <= 36
type ContactHours = Int where 1 <= it <= 12

// One strip can cover the whole plot, so its cells never compete for a pass.
test "with no cloud or faults, a small plot's cell is missed only if no pass could deliver it" (
  due: SomeHours,
  hours: SomeHours,
  patience: SomeHours,
  satellites: FewSatellites,
  contact_every: ContactHours,
  contact_length: FewMinutes,
) {
  var plot = orders.parse("order a 1 {due} Plot\nmap\n" + "..........aa............\n".repeat(2))
  plot.orders[0].gets_backups = each(false, true)
  for seed in 0..10 {
    var world = Simulation(plot, Campaign {
      ..small_campaign(0, Faults {}, seed, hours),
      fleet: Fleet { satellites, contact_period: contact_every * hour, contact_length },
      patience: patience * hour,
    })

    // That holds at the order's due time, and again when the fleet stops.
    for until in [due * hour, hours * hour] {
      while not world.is_over() and world.now <= until { _ = world.step() }
      for cell, _ in plot.owners {
        expect world.desk.ledger.delivered.has(cell) == could_deliver(world, cell, world.now - 1)
      }
    }
  }
}

test "nothing is delivered through solid cloud or a dead network" {
  (clouds, loss) = each((100, 0), (0, 100))
  (world, _) = audit(small_campaign(clouds, Faults { loss }, 1, 30))
  expect world.desk.ledger.delivered.is_empty()
}

test "in the end, a satellite has a receipt for each report but its latest" {
  (world, _) = audit(small_campaign(50, Faults {}, 1, 30))
  var satellites = copy world.satellites
  for edit satellite in satellites {
    for report in satellite.reports() {
      expect world.desk.timetable.passes[report.pass].at > world.now - small_fleet.contact_period
    }
  }
}

test "every reported look at an ordered cell is tallied once" {
  (world, auditor) = audit(small_campaign(50, rough_faults, each(0..5), 40))
  var clear = 0, all = 0
  for pass, picture in auditor.taken {
    if world.desk.bookings[pass].stage is not :reported { continue }
    clear += picture.clear.count(cell => world.desk.ledger.book.owners.has(cell))
    all += picture.strip.cells().count(cell => world.desk.ledger.book.owners.has(cell))
  }

  work = effort.tally(world.desk)
  expect work.count(:first_clear) == auditor.confirmed.size
  expect work.duplicates() == clear - auditor.confirmed.size and work.count(:cloudy) == all - clear
}

test "a sound network loses nothing between the nodes" {
  var world = Simulation(orders.parse(mixed_values), small_campaign(50, Faults {}, each(0..5), 60))
  var commands_heard = 0, replies_heard = 0
  while not world.is_over() {
    events = world.step()
    commands_heard += events.count(event => event is :satellite_heard(_))
    expect commands_heard == world.links.sum(link => link.commands().sent)

    // An acknowledgment takes until the next minute.
    replies_heard += events.count(event => event is :desk_heard(_))
    acknowledged = events.count(event => {
      event is :satellite_heard(message) and message.command is not :receipt
    })

    expect replies_heard + acknowledged == world.links.sum(link => link.replies().sent)
  }
}

test "a world is made to its campaign's settings, and reaches all of the map" {
  tall = orders.parse("order a 1 9 A\nmap\n" + "aaaaa\n".repeat(40))
  world = Simulation(tall, small_campaign(35, rough_faults, 1, 20))
  expect world.desk.patience == hour and world.desk.timetable.end == 20 * hour
  expect world.sky.cover == 35 and world.satellites.size == 3
  passes = world.desk.timetable.passes
  expect passes.all(pass => pass.reach.rows == 40)
    and passes.map(pass => pass.reach.east).max() == 5
  for link in world.links {
    expect link.faults == rough_faults
      and link.contacts.period == 3 * hour
      and link.contacts.length == 4
  }
}

test "each satellite's contacts fail by themselves" {
  always = Fleet { satellites: 2, contact_period: 1, contact_length: 1 }
  settings = Campaign { ..small_campaign(0, Faults { outages: 50 }, 1, 1), fleet: always }
  links = Simulation(orders.parse(mixed_values), settings).links
  is_same = List.filled_by(1000, now => links[0].fate_at(now) == links[1].fate_at(now))
  expect 450 < is_same.count(same => same) < 550
}
