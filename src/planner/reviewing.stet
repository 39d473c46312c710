// Whether a pass should be given a strip, keep the one that it has, or have it canceled.
part of planner

fn Planner.has_later_contact(self, pass: PassId, now: Minute) -> Bool {
  flight = @timetable.passes[pass]
  @timetable.contacts[flight.satellite].next(now + 1) < flight.at
}

// A cancellation whose acknowledgment is lost wastes the pass. So a strip that's still worth
// something is given up only for one that's worth twice as much, and only if there's a later minute
// of contact in which to send that one.
fn Planner.should_cancel(self, pass: PassId, strip: Strip, now: Minute) -> Bool {
  proved require @situation(now).can_reach(pass, strip)
  claim result == @situation(now).should_give_up(pass, strip)

  worth = @worth(:ordinary, pass, now)
  proof strips_agree(@situation(now), :ordinary, pass, worth)
  value = add_up(worth, strip)
  if value == 0 { return true }
  if not @has_later_contact(pass, now) { return false }
  best_cut(worth, @timetable.passes[pass].reach) is some(cut) and cut.value >= 2 * value
}

// A backup makes way for any outstanding work that there's time to send, but not for a better
// backup.
fn Planner.should_cancel_backup(self, pass: PassId, strip: Strip, now: Minute) -> Bool {
  not @has_value(:backup, pass, strip, now)
    or @has_later_contact(pass, now) and @best_strip(:ordinary, pass, now) is not none
}

// Returns what a pass's booking should become, now that its satellite is in contact.
fn Planner.reviewed(self, pass: PassId, now: Minute) -> Booking {
  claim @situation(now).calls_for(pass, result)

  var booking = @bookings[pass]
  if booking.stage is :free {
    if @best_strip(:ordinary, pass, now) is some(strip) {
      booking.assign(strip, now)
    } else if @best_strip(:backup, pass, now) is some(strip) {
      booking.assign(strip, now, :backup)
    }
  } else if booking.wanted() is some(strip) {
    if booking.kind is :backup and @has_value(:ordinary, pass, strip, now) {
      booking.make_ordinary()
    }

    is_given_up = match booking.kind {
      :ordinary => @should_cancel(pass, strip, now)
      :backup => @should_cancel_backup(pass, strip, now)
    }

    if is_given_up { booking.cancel(now) }
  }

  booking
}
