import ./link { Faults }
import ./minutes { hour }
import ./orders
import ./simulation { Campaign }
import ./timetable { Fleet }

const farms = """
  order a 1 0 Impossible
  order b 3 20 Tight
  order c 1 200 Easy
  map
  aa.bbbb..cc
  a..bbbb.ccc
  ...bb.b.cc.
  """

const rough = Climate {
  clouds: 40,
  faults: Faults { loss: 20, outages: 10, late: 25, echoes: 5, max_delay: 10 * hour },
}

fn start(climate: Climate, seed: Int) -> Simulation {
  fleet = Fleet { satellites: 3, contact_period: 4 * hour, contact_length: 5 }
  Simulation(orders.parse(farms), Campaign {
    fleet,
    climate,
    patience: 4 * hour,
    end: 100 * hour,
    seed,
  })
}

test "an order is endangered once a quarter of the rehearsals miss it" {
  outlook = Forecast { rehearsals: 20, on_time: [16, 15] }
  expect not outlook.is_endangered(0) and outlook.is_endangered(1)
}

test "an impossible order is always missed, and an easy one only under solid cloud" {
  (clouds, easy) = each((40, 10), (100, 0))
  climate = Climate { ..rough, clouds }
  outlook = make(start(climate, 1).desk, 0, climate, 10, 1)
  expect outlook.on_time[0] == 0 and outlook.on_time[2] == easy
}

test "with no cloud and no faults, a rehearsal from any time matches the real run" {
  calm = Climate { clouds: 0, faults: Faults {} }
  now = each(0..12) * hour
  var world = start(calm, each(0..4))
  while world.now < now { _ = world.step() }
  var rng = chance.source(9, [])
  var rehearsal = Simulation.around(world.desk, now, calm, edit rng)
  while world.now < 24 * hour {
    _ = world.step()
    _ = rehearsal.step()
  }

  expect rehearsal.desk.ledger.delivered == world.desk.ledger.delivered
}

test "orders that are called endangered are missed far more often than those that aren't" {
  var warned = List<Bool>(), reassured = List<Bool>()
  for seed in 0..100 {
    var world = start(rough, seed)
    while world.now < 12 * hour { _ = world.step() }
    outlook = make(world.desk, world.now, rough, 20, seed)
    while world.now <= 20 * hour { _ = world.step() }
    is_missed = world.desk.ledger.progress(1).finished is none
    if outlook.is_endangered(1) { warned.push(is_missed) } else { reassured.push(is_missed) }
  }

  expect warned.size >= 10 and 2 * warned.count(is_missed => is_missed) > warned.size
  expect reassured.size >= 10 and 4 * reassured.count(is_missed => is_missed) < reassured.size
}
