// What the replies that the desk has heard say about the contacts that carried them. A reply
// doesn't say when it was sent, so one that's heard in a contact may be left over from an earlier
// one.
import ./booking { Booking }
import ./messages { Reply }
import ./minutes { Minute }
import ./timetable { Contacts, Pass }

// Sums up the messages that this contact is the last that could have carried. Both of its times are
// times of sending.
data Entry {
  not_sent_before: Minute = 0,  // one of them can't have been sent before this
  last_sent_by: Minute = 0,     // when the last reply to come was sent, if it came without delay
  prompt_answers: Int = 0,      // how many came during the contact, and told the desk something new
}

// The desk keeps one for each satellite.
pub type Logbook { contacts: Contacts, entries: Map<Int, Entry> }

pub fn Logbook.new(contacts: Contacts) -> Logbook { Logbook { contacts, entries: Map() } }

// `booking` is the pass's, as it stood before this reply.
pub fn Logbook.note(edit self, reply: Reply, pass: Pass, booking: Booking, now: Minute) {
  // An acknowledgment is sent before its pass, and takes until the next minute.
  sent_by = if reply is :report(_) { now } else { now - 1 }
  (from, until) = match reply {
    :report(_) => (pass.at, sent_by)
    :accepted(_) | :canceled(_) => (booking.asked_since(reply), min(sent_by, pass.at - 1))
  }

  is_prompt = until == sent_by and @contacts.is_open(sent_by) and booking.is_news(reply)
  prompt_answers = if is_prompt { 1 } else { 0 }
  @record(until, Entry { not_sent_before: from, last_sent_by: sent_by, prompt_answers })

  // A picture also shows that its strip got through.
  if reply is :report(some(_)) {
    @record(pass.at - 1, Entry { not_sent_before: booking.assigned_at })
  }
}

// Adds a message that was sent no later than `until` to its contact's entry.
fn Logbook.record(edit self, until: Minute, message: Entry) {
  edit entry = @entries.get_or_insert(@contacts.latest(until), Entry {})
  entry.not_sent_before = max(entry.not_sent_before, message.not_sent_before)
  entry.last_sent_by = max(entry.last_sent_by, message.last_sent_by)
  entry.prompt_answers += message.prompt_answers
}

// Says that a message has got through that no other contact could have carried.
pub fn Logbook.got_through(self, contact: Int, longest_delay: Minute) -> Bool {
  entry = @entries.get(contact) else return false
  earliest = max(entry.not_sent_before, entry.last_sent_by - longest_delay)
  @contacts.next(earliest) >= @contacts.opening(contact)
}

pub fn Logbook.prompt_answers(self, contact: Int) -> Int {
  @entries.get(contact)?.prompt_answers else 0
}
