// What the desk does with a reply: it tells the pass's booking, and files any new picture.
part of planner

// A picture that has been reported, and how it came to be taken.
pub data Filed {
  picture: Picture,
  assigned_at: Minute,
  confirmed_at: Minute,  // when its first report came
  kind: Kind,
  was_canceling: Bool,
  delivered: Int,  // how many cells its report delivered
}

pub fn Planner.receive(edit self, message: Downlink, now: Minute) {
  // The reply goes to its own pass's booking, and to no other.
  claim every pass, booking in old @bookings {
    @bookings[pass] == if pass == message.pass { heard(booking, message.reply) } else { booking }
  }

  // Cells are delivered by the first report of their picture, and by nothing else.
  claim if message.reply is :report(some(picture))
      and (old @bookings)[message.pass].stage is not :reported {
    credits(old @ledger, picture.clear, now, @ledger)
  } else {
    identical(@ledger, old @ledger)
  }

  // That report's picture is filed with how it came to be taken, and nothing else is filed.
  claim every pass, booking in old @bookings {
    if pass == message.pass
        and booking.stage is not :reported
        and message.reply is :report(some(picture)) {
      @archive.get(pass) is some(filed)
        and filed.picture == picture
        and filed.assigned_at == booking.assigned_at
        and filed.confirmed_at == now
        and filed.kind == booking.kind
        and filed.was_canceling == (booking.stage is :canceling(_))
        and filed.delivered == @ledger.delivered.size - (old @ledger).delivered.size
    } else {
      @archive.get(pass) == (old @archive).get(pass)
    }
  }

  // A cancellation ends only with its own acknowledgment, or with the pass's report.
  claim every pass, booking in old @bookings {
    if booking.stage is :canceling(_) and @bookings[pass] != booking {
      message.pass == pass and match message.reply {
        :canceled(revision) => revision == booking.revision
        :report(_) => @bookings[pass].stage is :reported
        :accepted(_) =>
          @bookings[pass].stage == booking.stage and @bookings[pass].revision == booking.revision
      }
    }
  }

  flight = @timetable.passes[message.pass]
  @logbooks[flight.satellite].note(message.reply, flight, @bookings[message.pass], now)
  if message.reply is :report(report) {
    @receipts_due.add(message.pass)
    @in_hand.swap_remove(message.pass)
    booking = @bookings[message.pass]
    if booking.stage is not :reported and report is some(picture) {
      delivered_before = @ledger.delivered.size
      @ledger.confirm(picture, now)
      @archive[message.pass] = Filed {
        picture,
        assigned_at: booking.assigned_at,
        confirmed_at: now,
        kind: booking.kind,
        was_canceling: booking.stage is :canceling(_),
        delivered: @ledger.delivered.size - delivered_before,
      }
    }
  }

  @bookings[message.pass].hear(message.reply)
}
