// A rehearsal begins in the middle of a campaign, so it needs a past that fits what the desk knows.
// For each satellite:
// 1. `silence.list` finds the passes that the desk is waiting to hear from.
// 2. `fates.draw` decides how each past contact went, from that silence and the desk's `logbook`.
// 3. `silence.explain` replays each booked pass over those contacts, to learn what's on board and
//    which messages are still on their way.
part of simulation

pub fn Simulation.with_made_up_past(
  take desk: Planner,
  now: Minute,
  climate: Climate,
  edit rng: random.Rng,
) -> Simulation {
  var world = Simulation.without_past(desk, now, climate, edit rng)
  for silent in silence.list(world.desk, now) {
    drawn = fates.draw(world.desk, silent, now, climate.faults, edit rng)
    edit link = world.links[silent.satellite]
    link.set_fates(drawn)

    var slots = Map<PassId, Slot>()
    for pass in silent.booked {
      guess = silence.explain(world.desk, pass, now, world.sky, climate.faults, drawn, edit rng)
      slots[pass] = guess.slot
      link.take_over(guess.link)
    }

    world.satellites[silent.satellite] = Satellite(slots)
  }

  world
}
