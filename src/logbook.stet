// What the replies that the desk has heard say about the contacts that carried them. A reply
// doesn't say when it was sent, so one that's heard in a contact may be left over from an earlier
// one.
import ./booking { Booking }
import ./messages { Reply }
import ./minutes { Minute }
import ./timetable { Contacts, Pass }

// Sums up the replies that this contact is the last that could have carried.
data Entry {
  not_before: Minute = 0,   // one of them can't have been sent before this
  last_heard: Minute = 0,   // when the last to come was sent, if it came without delay
  prompt_answers: Int = 0,  // how many came during the contact, and told the desk something new
}

// The desk keeps one for each satellite.
pub type Logbook { contacts: Contacts, entries: Map<Int, Entry> }

pub fn Logbook.new(contacts: Contacts) -> Logbook { Logbook { contacts, entries: Map() } }

// `booking` is the pass's, as it stood before this reply.
pub fn Logbook.note(edit self, reply: Reply, pass: Pass, booking: Booking, now: Minute) {
  // An acknowledgment is sent before its pass, and takes until the next minute.
  heard = if reply is :report(_) { now } else { now - 1 }
  (from, until) = match reply {
    :report(_) => (pass.at, heard)
    :accepted(_) | :canceled(_) => (booking.asked_since(reply), min(heard, pass.at - 1))
  }

  edit entry = @entry_for(from, until)
  entry.last_heard = max(entry.last_heard, heard)
  if until == heard and @contacts.is_open(heard) and booking.is_news(reply) {
    entry.prompt_answers += 1
  }

  // A picture also shows that its strip got through.
  if reply is :report(some(_)) { _ = @entry_for(booking.assigned_at, pass.at - 1) }
}

// Records that a message got through at some time from `from` to `until`.
fn Logbook.entry_for(edit self, from: Minute, until: Minute) -> edit Entry {
  edit entry = @entries.get_or_insert(@contacts.latest(until), Entry {})
  entry.not_before = max(entry.not_before, from)
  entry
}

// Says that a message has got through that no other contact could have carried.
pub fn Logbook.got_through(self, contact: Int, longest_delay: Minute) -> Bool {
  entry = @entries.get(contact) else return false
  earliest = max(entry.not_before, entry.last_heard - longest_delay)
  @contacts.next(earliest) >= @contacts.opening(contact)
}

pub fn Logbook.prompt_answers(self, contact: Int) -> Int {
  @entries.get(contact)?.prompt_answers else 0
}
