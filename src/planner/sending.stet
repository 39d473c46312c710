// What the desk does in a minute of contact: it reviews the coming passes, and sends their
// commands.
part of planner

// The desk plans two contacts ahead, so that it has a second chance if the first fails.
fn Planner.passes_to_plan(self, satellite: Size, now: Minute) -> List<PassId> {
  claim every pass: PassId {
    result.has(pass) == is_coming(@timetable, pass, satellite, now)
  }

  claim every at in 0..result.size {
    every before in 0..at { result[before] < result[at] }
  }

  horizon = now + 2 * @timetable.contacts[satellite].period
  var passes = List<PassId>()
  for id in @timetable.first_pass_from(now + 1)..@timetable.first_pass_from(horizon + 1) {
    if @timetable.passes[id].satellite == satellite { passes.push(id) }
  }

  passes
}

// Plans a satellite's coming passes, earliest first, and returns what to send it in this minute of
// contact.
pub fn Planner.contact(edit self, satellite: Size, now: Minute) -> List<Uplink> {
  claim identical(@ledger, old @ledger)

  // A pass that's being canceled stays so, and is sent no other work.
  claim every pass, booking in old @bookings {
    if booking.stage is :canceling(_) {
      @bookings[pass] == booking and every message in result {
        message.pass != pass or message.command is not :capture(_, _)
      }
    }
  }

  // Each of this satellite's coming passes is reviewed in its turn, and no other pass is touched.
  claim every pass, booking in old @bookings {
    if is_coming(@timetable, pass, satellite, now) {
      at_turn_of(pass, (old self).situation(now), @bookings).calls_for(pass, @bookings[pass])
    } else {
      @bookings[pass] == booking
    }
  }

  // Each coming pass is sent its strip or its cancellation, until that's acknowledged.
  claim every pass: PassId {
    if is_coming(@timetable, pass, satellite, now) { is_sent(pass, @bookings[pass], result) }
  }

  // Nothing is sent but what's booked, and nothing about another satellite's pass.
  claim every message in result { may_send(self, satellite, message) }

  var messages = List<Uplink>()
  coming = @passes_to_plan(satellite, now)
  spec start = @situation(now)
  for turn, pass in coming {
    invariant every other in 0..@bookings.size {
      coming[..turn].has(other) or @bookings[other] == start.bookings[other]
    }

    invariant every done in coming[..turn] {
      at_turn_of(done, start, @bookings).calls_for(done, @bookings[done])
    }

    invariant every message in messages {
      may_send(self, satellite, message) and coming[..turn].has(message.pass)
    }

    invariant every done in coming[..turn] { is_sent(done, @bookings[done], messages) }

    spec before = @bookings
    prove identical(at_turn_of(pass, start, before), @situation(now))
    @bookings[pass] = @reviewed(pass, now)
    prove every done in 0..=pass {
      identical(at_turn_of(done, start, @bookings), at_turn_of(done, start, before))
    }

    if @bookings[pass].wanted() is not none { @in_hand.add(pass) }
    if @bookings[pass].unacknowledged() is some(command) { messages.push(Uplink { pass, command }) }
  }

  // A receipt is sent once for each report that's heard. If it's lost, the report comes again.
  for pass in @receipts_due.filter(pass => @timetable.passes[pass].satellite == satellite) {
    messages.push(Uplink { pass, command: :receipt })
    @receipts_due.swap_remove(pass)
  }

  messages
}
