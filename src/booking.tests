const first = Strip { west: 0, east: 2, north: 0, south: 3 }
const second = Strip { west: 4, east: 6, north: 1, south: 2 }

fn being_canceled() -> Booking {
  var booking = Booking()
  booking.assign(first, 0)
  booking.cancel(0)
  booking
}

test "a request is repeated until it's accepted" {
  var booking = Booking()
  booking.assign(first, 0)
  expect booking.unacknowledged() == :capture(1, first)
  booking.hear(:accepted(1))
  expect booking.unacknowledged() is none and booking.wanted() == first
}

test "a late acceptance doesn't undo a cancellation" {
  var booking = being_canceled()
  booking.hear(:accepted(1))
  expect booking.unacknowledged() == :cancel(1) and booking.wanted() is none
}

test "replies about an earlier strip are ignored" {
  var booking = being_canceled()
  booking.hear(:canceled(1))
  booking.assign(second, 1)
  booking.hear(:accepted(1))
  expect booking.stage == :requested(second)
  booking.cancel(1)
  booking.hear(:canceled(1))
  expect booking.stage == :canceling(second)
}

test "a report closes the pass for good" {
  var booking = being_canceled()
  booking.hear(:report(none))
  booking.hear(:canceled(1))
  expect booking.stage is :reported
}

test "a canceled strip's request went unanswered until the cancellation, unless it was accepted" {
  var booking = Booking()
  booking.assign(first, 0)
  booking.cancel(5)
  expect booking.unanswered_at(4) == :capture(1, first) and booking.unanswered_at(5) == :cancel(1)

  booking.hear(:accepted(1))
  expect booking.on_board == first
  expect booking.unanswered_at(4) is none and booking.unanswered_at(5) == :cancel(1)

  booking.hear(:canceled(1))
  booking.assign(second, 9)
  booking.hear(:accepted(1))
  expect booking.on_board is none and booking.unanswered_at(9) == :capture(2, second)
}

test "a backup that's made ordinary is as if it had been so from the start" {
  var backup = Booking(), ordinary = Booking()
  backup.assign(first, 5, :backup)
  ordinary.assign(first, 5)
  if each(false, true) {
    backup.hear(:accepted(1))
    ordinary.hear(:accepted(1))
  }

  expect backup.kind is :backup and backup.unacknowledged() == ordinary.unacknowledged()
  backup.make_ordinary()
  expect backup == ordinary
}

test "a booking keeps its kind while it's being canceled, and the next has its own" {
  (kind, next_kind) = (each(Kind.all), each(Kind.all))
  var booking = Booking()
  booking.assign(first, 0, kind)
  booking.cancel(0)
  expect booking.kind == kind
  booking.hear(:canceled(1))
  booking.assign(second, 1, next_kind)
  expect booking.kind == next_kind
}
