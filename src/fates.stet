// Makes up how a satellite's past contacts went. Each has one fate for all of the satellite's
// passes, which is drawn by the odds, given what went unanswered in it and what the desk's logbook
// says.
import random
import ./chance { Percent }
import ./link { Fate, Fates, Faults }
import ./minutes { Minute }
import ./planner { Planner }
import ./silence { Silence }

// The messages of one minute of contact that the desk has heard nothing of, `age` minutes later.
data Unheard { age: Minute, commands: Int, reports: Int }

// A fate that a contact could have had, with the log of its odds. Delays that fit the silence
// equally well share a candidate, which has the shortest of them and says how much longer they go.
data Candidate { fate: Fate, spread: Minute = 0, log_odds: F64 }

fn fraction(percent: Percent) -> F64 { F64(percent) / 100.0 }

// Chances are multiplied as logarithms, since a long silence can be too unlikely for a float.
fn log_power(chance: F64, times: Int) -> F64 {
  if times == 0 { 0.0 } else { F64(times) * chance.ln() }
}

// Returns the log of the chance that nothing is heard, from a contact whose replies take this long.
fn log_silence(unheard: [Unheard], delay: Minute, faults: Faults) -> F64 {
  loss = fraction(faults.loss)
  var total = 0.0
  for minute in unheard {
    echo = fraction(faults.echoes) * F64(min(minute.age, faults.max_delay)) / F64(faults.max_delay)
    no_reply = (if delay <= minute.age { loss } else { 1.0 }) * (1.0 - echo)
    total += log_power(no_reply, minute.reports)

    // A command is answered only if it arrives, and not until the next minute.
    if minute.age > 0 {
      total += log_power(loss + (1.0 - loss) * no_reply, minute.commands)
    }
  }

  total
}

// Returns each way that a contact could have gone.
fn weigh(
  unheard: [Unheard],
  got_through: Bool,
  prompt_answers: Int,
  faults: Faults,
) -> List<Candidate> {
  outages = fraction(faults.outages)
  late = fraction(faults.late)
  var candidates = List<Candidate>()
  candidates.push(Candidate {
    fate: :working(0),
    log_odds: ((1.0 - outages) * (1.0 - late)).ln() + log_silence(unheard, 0, faults),
  })

  // Unless the contact worked, each prompt answer was a delayed one that happened to come during
  // it. This is only roughly how often that happens.
  luck = log_power(F64(min(unheard.size, faults.max_delay)) / F64(faults.max_delay), prompt_answers)
  if not got_through {
    candidates.push(Candidate { fate: :outage, log_odds: outages.ln() + luck })
  }

  // Delays differ only in which minutes' replies they would have let through by now.
  var shortest = 1
  for age in unheard.map(minute => minute.age).reversed() + [faults.max_delay] {
    longest = min(age, faults.max_delay)
    if longest < shortest { continue }
    share = F64(longest - shortest + 1) / F64(faults.max_delay)
    prior = ((1.0 - outages) * late * share).ln()
    candidates.push(Candidate {
      fate: :working(shortest),
      spread: longest - shortest,
      log_odds: prior + luck + log_silence(unheard, longest, faults),
    })

    shortest = longest + 1
  }

  candidates
}

// If the odds allow no fate at all, the silence is left for each pass to explain.
fn choose(candidates: [Candidate], edit rng: random.Rng) -> Fate {
  likeliest = candidates.max_by(candidate => candidate.log_odds)
    else panic("a contact may always have worked")
  weights = candidates.map(candidate => (candidate.log_odds - likeliest.log_odds).exp())
  position = rng.weighted(weights) else return :working(0)
  chosen = candidates[position]
  match chosen.fate {
    :outage | :working(0) => chosen.fate
    :working(shortest) => :working(rng.between(shortest, shortest + chosen.spread))
  }
}

fn unheard_at(desk: Planner, silence: Silence, minute: Minute, now: Minute) -> Unheard {
  // Even a pass with no strip sends its report in each minute of contact, until that's heard.
  var commands = 0, reports = silence.idle.count(pass => desk.timetable.passes[pass].at <= minute)
  for pass in silence.booked {
    booking = desk.bookings[pass]
    if desk.timetable.passes[pass].at <= minute {
      reports += 1
    } else if booking.assigned_at <= minute and booking.unanswered_at(minute) is not none {
      commands += 1
    }
  }

  Unheard { age: now - 1 - minute, commands, reports }
}

// Returns the fates back to the oldest strip that's still out. A contact that's under way has one
// too.
pub fn draw(
  desk: Planner,
  silence: Silence,
  now: Minute,
  faults: Faults,
  edit rng: random.Rng,
) -> Fates {
  contacts = desk.timetable.contacts[silence.satellite]
  logbook = desk.logbooks[silence.satellite]
  since = silence.booked.map(pass => desk.bookings[pass].assigned_at).min() else now

  var fates = Map<Int, Fate>()
  for contact in contacts.latest(since)..=contacts.latest(now) {
    opening = contacts.opening(contact)
    var unheard = List<Unheard>()
    for minute in max(opening, 0)..min(opening + contacts.length, now) {
      unheard.push(unheard_at(desk, silence, minute, now))
    }

    if unheard.is_empty() { continue }
    got_through = logbook.got_through(contact, faults.longest_delay())
    candidates = weigh(unheard, got_through, logbook.prompt_answers(contact), faults)
    fates[contact] = choose(candidates, edit rng)
  }

  Frozen.of(fates)
}
