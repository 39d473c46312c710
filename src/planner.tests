import ./fixtures { desk_for, report_of }
import ./messages { Command, Reply }
import ./timetable { Contacts }

fn dear_and_cheap(cheap_value: Int) -> Book {
  orders.parse("order a 6 9 Dear\norder b {cheap_value} 9 Cheap\nmap\nab\nab\nab")
}

const dear = Strip { west: 0, east: 1, north: 0, south: 3 }
const cheap = Strip { west: 1, east: 2, north: 0, south: 3 }

// Each of three satellites has one pass, which can picture one whole column.
fn new_desk(cheap_value: Int = 1) -> Planner {
  contacts = List.filled(3, Contacts { first: 0, period: 150, length: 60 })
  book = dear_and_cheap(cheap_value)
  desk_for(book, end: 400, passes: [100, 200, 300], contacts: contacts, patience: 50)
}

fn Planner.commands(edit self, satellite: Size, now: Minute) -> List<Command> {
  @contact(satellite, now).map(message => message.command)
}

fn Planner.hear(edit self, pass: PassId, reply: Reply, now: Minute) {
  @receive(Downlink { pass, reply }, now)
}

test "the order is divided among the passes, dearest strip first" {
  var desk = new_desk()
  expect desk.commands(0, 0) == [:capture(1, dear)]
  expect desk.commands(1, 0) == [:capture(1, cheap)]
  expect desk.commands(2, 0).is_empty()
}

test "a pass isn't planned once it's due, or more than two contacts ahead" {
  var desk = new_desk()
  expect desk.commands(0, 100).is_empty() and desk.commands(2, -1).is_empty()
  expect desk.commands(2, 0) == [:capture(1, dear)]
}

test "a command is repeated until it's accepted, which delivers nothing" {
  var desk = new_desk()
  expect desk.commands(0, 0) == desk.commands(0, 1)
  desk.hear(0, :accepted(1), 2)
  expect desk.commands(0, 2).is_empty() and desk.ledger.delivered.is_empty()
}

test "the cloudy remainder is recut for another satellite" {
  var desk = new_desk()
  _ = desk.commands(0, 0)
  desk.receive(report_of(0, dear, clear: [0]), 150)
  expect desk.commands(1, 150) == [:capture(1, Strip { ..dear, north: 1 })]
}

test "an unconfirmed strip is passed on when the desk's patience runs out" {
  (now, strip) = each((149, cheap), (150, dear))
  var desk = new_desk()
  _ = desk.commands(0, 0)
  desk.hear(0, :accepted(1), 1)
  expect desk.commands(1, now) == [:capture(1, strip)]
}

test "a strip that was never accepted is passed on as soon as its pass is due" {
  (now, strip) = each((99, cheap), (100, dear))
  var desk = new_desk()
  _ = desk.commands(0, 0)
  expect desk.commands(1, now) == [:capture(1, strip)]
}

test "a repeated report counts once, and gets another receipt" {
  var desk = new_desk()
  _ = desk.commands(0, 0)
  for now in [150, 151] {
    desk.receive(report_of(0, dear, clear: [0, 1, 2]), now)
    expect not desk.commands(1, now).has(:receipt)
    expect desk.commands(0, now) == [:receipt] and desk.commands(0, now).is_empty()
    expect desk.ledger.delivered.values() == [150, 150, 150]
  }
}

// Pass 0's report is overdue, so pass 2 has been sent to the same strip. Then the report arrives,
// with these rows clear.
fn after_late_report(clear: [Int], cheap_value: Int = 1) -> Planner {
  var desk = new_desk(cheap_value)
  _ = desk.commands(0, 0)
  _ = desk.commands(2, 150)
  desk.hear(2, :accepted(1), 151)
  desk.receive(report_of(0, dear, clear), 151)
  desk
}

test "a canceled pass gets new work only after the acknowledgment" {
  var desk = after_late_report(clear: [0, 1, 2])
  for now in 152..299 { expect desk.commands(2, now) == [:cancel(1)] }
  desk.hear(2, :canceled(1), 299)
  expect desk.commands(2, 299) == [:capture(2, cheap)]
}

test "a picture that's taken in spite of a cancellation still counts" {
  var desk = after_late_report(clear: [0, 1, 2])
  _ = desk.commands(1, 152)
  desk.bookings[1].cancel(152)
  desk.receive(report_of(1, cheap, clear: [0, 1, 2]), 210)
  expect desk.ledger.is_complete()
}

test "the cells of a strip that's being canceled are offered to other passes" {
  var desk = after_late_report(clear: [])
  desk.bookings[2].cancel(152)
  expect desk.commands(1, 152) == [:capture(1, dear)]
}

test "a strip with some value left is given up only for twice as much, and in good time" {
  (cheap_value, now, is_canceled) =
    each((3, 152, false), (4, 152, true), (4, 208, true), (4, 209, false))
  var desk = after_late_report([0, 1], cheap_value)
  expect desk.commands(2, now).has(:cancel(1)) == is_canceled
}

test "a pass is sent its commands, however often it has been given new work" {
  var desk = new_desk()
  for revision in 1..=20 {
    expect desk.commands(0, revision) == [:capture(revision, dear)]
    desk.bookings[0].cancel(revision)
    expect desk.commands(0, revision) == [:cancel(revision)]
    desk.hear(0, :canceled(revision), revision)
  }
}

// Pass 0 flies at minute 10 and pass 1 at minute 100, and each reports at the time that's given.
// Either can picture the whole map, where the north is due at minute 120 and the south at 180.
fn rival_passes(reports_at: [Minute], end: Minute = 400) -> Planner {
  book = orders.parse("order a 1 2 North\norder b 1 3 South\nmap\na\nb")
  contacts = reports_at.map(period => Contacts { first: 0, period, length: 1 })
  desk_for(book, end, passes: [10, 100], contacts: contacts, patience: 400)
}

const whole = Strip { west: 0, east: 1, north: 0, south: 2 }
const north = Strip { ..whole, south: 1 }
const south = Strip { ..whole, north: 1 }

test "a booking gives up just the cells that it's too late for, to a pass that isn't" {
  (booked_reports_at, other_reports_at, end, taken_over) = each(
    (120, 110, 400, none),
    (121, 120, 400, some(north)),
    (130, 121, 400, none),
    (181, 121, 400, some(south)),
    (181, 120, 400, some(whole)),
    (190, 181, 400, none),
    (110, 109, 111, none),
    (110, 109, 110, some(whole)),
    (111, 110, 110, none),
    (399, 398, 400, none),
    (400, 399, 400, some(whole)),
    (401, 400, 400, none),
  )

  (is_accepted, now) = each((false, 0), (true, 0), (true, 50))
  var desk = rival_passes([booked_reports_at, other_reports_at], end)
  expect desk.commands(0, 0) == [:capture(1, whole)]
  if is_accepted { desk.hear(0, :accepted(1), 0) }
  _ = desk.commands(1, now)
  expect desk.bookings[1].wanted() == taken_over
}

test "a timely booking isn't canceled for a late one, which goes only if it has nothing left" {
  (reports_at, is_canceled) = each((180, false), (181, true))
  var desk = rival_passes([reports_at, 120])
  _ = desk.commands(0, 0)
  _ = desk.commands(1, 0)
  expect desk.commands(1, 0) == [:capture(1, if is_canceled { whole } else { north })]
  expect desk.commands(0, 0) == [if is_canceled { :cancel(1) } else { :capture(1, whole) }]
}

test "a booking that can't report is canceled for one that can, though both are late" {
  var desk = rival_passes([400, 399])
  _ = desk.commands(0, 0)
  _ = desk.commands(1, 0)
  expect desk.commands(1, 0) == [:capture(1, whole)] and desk.commands(0, 0) == [:cancel(1)]
}

test "a pass that flies in a minute of contact can report in that minute" {
  var desk = rival_passes([110, 100], end: 101)
  _ = desk.commands(0, 0)
  expect desk.commands(1, 0) == [:capture(1, whole)]
}

// Five satellites each have one pass, at minutes 100 to 500, which can picture one whole column.
// They're in contact for the first 60 of every 300 minutes, and the dear order is due when given.
fn desk_with_backups(letters: Str, dear_due: Minute = 900) -> Planner {
  var book = dear_and_cheap(1)
  book.orders[0].due = dear_due
  book.orders[1].due = 900
  for edit order in book.orders { order.gets_backups = letters.has(order.letter) }
  contacts = List.filled(5, Contacts { first: 0, period: 300, length: 60 })
  desk_for(book, end: 1000, passes: [100, 200, 300, 400, 500], contacts: contacts, patience: 50)
}

// Reviews the passes in this order, and returns how each is then booked.
fn Planner.plan(edit self, passes: [PassId], now: Minute) -> List<(Kind, Strip)?> {
  for pass in passes { _ = @contact(pass, now) }
  passes.map(pass => @bookings[pass].wanted().map(strip => (@bookings[pass].kind, strip)))
}

test "spare passes back up the named orders, dearest first and once each" {
  (letters, backups) = each(
    ("ab", [some(dear), some(cheap), none]),
    ("b", [some(cheap), none, none]),
    ("", [none, none, none]),
  )

  var desk = desk_with_backups(letters)
  expect desk.plan([0, 1], 0) == [(:ordinary, dear), (:ordinary, cheap)]
  expect desk.plan([2, 3, 4], 0) == backups.map(backup => backup.map(strip => (Kind.backup, strip)))
}

test "a pass backs up only an order that it's in time for" {
  (due, strip) = each((600, dear), (599, cheap))
  var desk = desk_with_backups("ab", due)
  _ = desk.plan([0, 1], 0)
  expect desk.plan([3], 0) == [(:backup, strip)]
}

test "a backup holds its cells against another until its pass, or for longer once accepted" {
  (is_accepted, now, is_held) =
    each((false, 99, true), (false, 100, false), (true, 149, true), (true, 150, false))
  var desk = desk_with_backups("a")
  expect desk.plan([2, 3, 0], 0)[2] == (:backup, dear)
  if is_accepted { desk.hear(0, :accepted(1), 1) }
  expect (desk.plan([4], now) == [none]) == is_held
}

test "a backup doesn't keep an ordinary booking from a cloudy cell" {
  var desk = desk_with_backups("a")
  _ = desk.plan([0, 3, 4], 0)
  desk.receive(report_of(0, dear, clear: []), 150)
  expect desk.plan([1, 4], 150) == [(:ordinary, dear), (:backup, dear)]
}

test "a backup whose strip is outstanding again becomes ordinary, with no new command" {
  var desk = desk_with_backups("a")
  _ = desk.plan([0, 3, 4], 0)
  desk.hear(4, :accepted(1), 1)
  desk.receive(report_of(0, dear, clear: [1, 2]), 300)
  expect desk.commands(4, 300).is_empty()
  booking = desk.bookings[4]
  expect booking.kind is :ordinary and booking.stage == :accepted(dear)
  expect booking.revision == 1 and booking.assigned_at == 0
}

test "a backup that becomes ordinary is judged at once by the usual rule" {
  var desk = desk_with_backups("b")
  _ = desk.plan([0, 1, 4], 0)
  desk.receive(report_of(0, dear, clear: []), 300)
  desk.receive(report_of(1, cheap, clear: []), 300)
  expect desk.commands(4, 300) == [:cancel(1)] and desk.bookings[4].kind is :ordinary
}

test "a backup of delivered cells is canceled, and its pass waits for the acknowledgment" {
  var desk = desk_with_backups("ab")
  _ = desk.plan([0, 3, 4], 0)
  desk.receive(report_of(0, dear, clear: [0, 1, 2]), 300)
  for now in 359..400 { expect desk.commands(4, now) == [:cancel(1)] }
  desk.hear(4, :canceled(1), 399)
  expect desk.plan([4], 399) == [(:backup, cheap)] and desk.bookings[4].revision == 2
}

test "a backup makes way for any outstanding value, if there's time to send that" {
  (now, command) = each((358, Command.cancel(1)), (359, :capture(1, dear)))
  var desk = desk_with_backups("a")
  _ = desk.plan([3, 0, 4], 0)
  desk.receive(report_of(0, cheap, clear: [1, 2]), 300)
  expect desk.commands(4, now) == [command] and desk.bookings[4].kind is :backup
}

test "a backup isn't canceled for a better one" {
  var desk = desk_with_backups("ab")
  expect desk.plan([2, 3, 0, 4], 0)[2..] == [(:backup, dear), (:backup, cheap)]
  expect desk.plan([4, 1], 100) == [(:backup, cheap), (:backup, dear)]
}

test "a backup that's being canceled stays a backup, and holds nothing" {
  var desk = desk_with_backups("a")
  _ = desk.plan([0, 3, 4], 0)
  desk.bookings[4].cancel(0)
  expect desk.plan([1], 0) == [(:backup, dear)]
  desk.receive(report_of(0, dear, clear: []), 300)
  expect desk.commands(4, 300) == [:cancel(1)] and desk.bookings[4].kind is :backup
}
