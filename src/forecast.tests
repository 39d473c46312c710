import ./fixtures { calm_climate, one_chance, start_world, usual_faults }
import ./link { Faults }
import ./minutes { hour }

const usual_climate = Climate { clouds: 40, faults: usual_faults }

test "an order is endangered once a quarter of the rehearsals miss it" {
  outlook = Forecast { rehearsals: 20, on_time: [16, 15] }
  expect not outlook.is_endangered(0) and outlook.is_endangered(1)
}

test "an impossible order is always missed, and an easy one only under solid cloud" {
  (clouds, easy) = each((40, 10), (100, 0))
  climate = Climate { ..usual_climate, clouds }
  outlook = make(start_world(climate, 1).desk, 0, climate, 10, 1)
  expect outlook.on_time[0] == 0 and outlook.on_time[2] == easy
}

test "a rehearsal counts a report in the minute that it's due, but none after the campaign" {
  (reports_at, end, on_time) = each((60, 99, 3), (61, 99, 0), (50, 51, 3), (50, 50, 0))
  expect make(one_chance(reports_at, end), 0, calm_climate, 3, 1)
    == Forecast { rehearsals: 3, on_time: [on_time] }
}

test "an order's only chance is forecast at its true odds, and differently for each seed" {
  climate = Climate { clouds: 30, faults: Faults {} }
  on_time = List.filled_by(4, seed => make(one_chance(60, 99), 0, climate, 400, seed).on_time[0])
  expect on_time.all(count => 250 < count < 310) and on_time.min() != on_time.max()
}

test "orders that are called endangered are missed far more often than those that aren't" {
  set_time_limit(120s)
  var warned = List<Bool>(), reassured = List<Bool>()
  for seed in 0..1000 {
    var world = start_world(usual_climate, seed)
    while world.now < 12 * hour { _ = world.step() }
    outlook = make(world.desk, world.now, usual_climate, 20, seed)
    while world.now <= 20 * hour { _ = world.step() }
    is_missed = world.desk.ledger.progress(1).finished is none
    if outlook.is_endangered(1) { warned.push(is_missed) } else { reassured.push(is_missed) }
  }

  expect warned.size >= 10 and 2 * warned.count(is_missed => is_missed) > warned.size
  expect reassured.size >= 10 and 4 * reassured.count(is_missed => is_missed) < reassured.size
}
