// Finds the endangered orders. The desk rehearses the rest of the campaign several times, with
// made-up clouds and faults, starting from what it has heard. It can't see the real ones.
import random
import ./chance
import ./ledger { Ledger }
import ./minutes { Minute }
import ./planner { Planner }
import ./simulation { Climate, Simulation }

// `on_time` says, for each order, in how many of the rehearsals it was finished by its due time.
pub data Forecast { rehearsals: Int, on_time: List<Int> }

// An order is endangered if it was missed in at least a quarter of the rehearsals.
pub fn Forecast.is_endangered(self, order: Size) -> Bool {
  4 * (@rehearsals - @on_time[order]) >= @rehearsals
}

// Returns the last minute in which a delivery could still save an order.
fn last_deadline(desk: Planner) -> Minute? {
  var deadlines = List<Minute>()
  for index, order in desk.ledger.book.orders {
    if desk.ledger.progress(index).finished is none { deadlines.push(order.due) }
  }

  deadlines.max()
}

// Returns the ledger as it might stand once every order is settled.
fn rehearse(desk: Planner, now: Minute, climate: Climate, edit rng: random.Rng) -> Ledger {
  // Making up a world takes time, so it's skipped once there's nothing left to save.
  last = last_deadline(desk) else return desk.ledger
  until = min(last + 1, desk.timetable.end)
  if now >= until { return desk.ledger }

  var world = Simulation.with_made_up_past(desk, now, climate, edit rng)
  while world.now < until and not world.desk.ledger.is_complete() { _ = world.step() }
  world.desk.ledger
}

pub fn make(desk: Planner, now: Minute, climate: Climate, rehearsals: Int, seed: Int) -> Forecast {
  promised = desk.ledger.book.orders
  var on_time = List.filled(promised.size, 0)
  for rehearsal in 0..rehearsals {
    var rng = chance.source(seed, [now, rehearsal])
    outcome = rehearse(desk, now, climate, edit rng)
    for index, order in promised {
      if outcome.progress(index).finished is some(at) and at <= order.due { on_time[index] += 1 }
    }
  }

  Forecast { rehearsals, on_time }
}
