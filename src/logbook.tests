import ./grid { Picture, Reach, Strip }

const strip = Strip { west: 0, east: 1, north: 0, south: 1 }

// Contacts 0, 1, 2 and 3 open at minutes 0, 100, 200 and 300, for five minutes. The pass is given
// its strip at minute 100, and the desk then hears these replies.
fn after_hearing(flies_at: Minute, replies: [(Reply, Minute)]) -> Logbook {
  reach = Reach { west: 0, east: 1, rows: 1, swath: 1, max_length: 1 }
  var logbook = Logbook(Contacts { first: 0, period: 100, length: 5 }), booking = Booking()
  booking.assign(strip, 100)
  for (reply, now) in replies {
    logbook.note(reply, Pass { satellite: 0, at: flies_at, reach }, booking, now)
    booking.hear(reply)
  }

  logbook
}

fn Logbook.known(self, longest_delay: Minute) -> List<Int> {
  [0, 1, 2, 3].filter(contact => @got_through(contact, longest_delay))
}

test "an acknowledgment vouches for a contact only if no other could have carried it" {
  expect after_hearing(250, [(:accepted(1), each(101, 150, 200))]).known(600) == [1]
  expect after_hearing(250, [(:accepted(1), 201)]).known(96).is_empty()
  expect after_hearing(250, [(:accepted(1), 201)]).known(95) == [2]
}

test "a late acknowledgment doesn't vouch for the contact that it's heard in" {
  logbook = after_hearing(150, [(:accepted(1), 202)])
  expect logbook.known(600) == [1] and logbook.prompt_answers(1) + logbook.prompt_answers(2) == 0
}

test "a report vouches for a contact after its pass, and a picture for one before" {
  expect after_hearing(150, [(:report(none), 299)]).known(600) == [2]
  expect after_hearing(150, [(:report(none), 300)]).known(600).is_empty()
  expect after_hearing(150, [(:report(Picture { strip, clear: [] }), 300)]).known(600) == [1]
  expect after_hearing(150, [(:report(none), 200), (:report(none), 300)]).known(0) == [2, 3]
}

test "an answer is prompt if it's new, and comes during a contact" {
  (now, count) = each((101, 1), (105, 1), (106, 0))
  expect after_hearing(250, [(:accepted(1), now), (:accepted(1), now)]).prompt_answers(1) == count
}
