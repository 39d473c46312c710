import ./fixtures { desk_for, report_of }
import ./grid { Strip }
import ./timetable { Contacts }
import ./orders

const whole = Strip { west: 0, east: 1, north: 0, south: 3 }

// Two satellites fly over three cells, at minutes 10 and 100.
fn two_passes(backups: Str = "") -> Planner {
  contacts = List.filled(2, Contacts { first: 0, period: 100, length: 100 })
  var book = orders.parse("order a 1 9 A\nmap\na\na\na")
  book.back_up(backups)
  desk_for(book, end: 200, passes: [10, 100], contacts: contacts)
}

test "a duplicate is put down to what the desk knew when it cut the strip" {
  (cut_at, cause) =
    each((9, Look.not_yet_flown), (10, :unconfirmed), (49, :unconfirmed), (50, :confirmed))
  var desk = two_passes()
  if cut_at < 50 { _ = desk.contact(1, cut_at) }
  desk.receive(report_of(0, whole, clear: [1]), 50)
  if cut_at >= 50 { _ = desk.contact(1, cut_at) }
  desk.receive(report_of(1, whole, clear: [0, 1]), 110)
  effort = tally(desk)
  expect effort.looks == Map.of_pairs([(Look.first_clear, 2), (:cloudy, 3), (cause, 1)])
  expect effort.duplicates() == 1 and effort.clear_looks[Cell { column: 0, row: 1 }] == 2
}

test "the later picture is the duplicate, even if it's reported first, and a repeat is none" {
  var desk = two_passes()
  _ = desk.contact(1, 20)
  for pass in [1, 0, 0] { desk.receive(report_of(pass, whole, clear: [0]), 110) }
  expect tally(desk).looks == Map.of_pairs([(Look.first_clear, 1), (:cloudy, 4), (:unconfirmed, 1)])
}

fn booked_and_backed_up() -> Planner {
  var desk = two_passes("a")
  for satellite in 0..2 { _ = desk.contact(satellite, 0) }
  desk
}

test "a backup delivers the cells that it reports first, even in the same minute, and only once" {
  (passes, delivered) = each(([0, 1, 1], 1), ([1, 1, 0], 2))
  var desk = booked_and_backed_up()
  for pass in passes {
    clear = if pass == 0 { [0, 2] } else { [0, 1] }
    desk.receive(report_of(pass, whole, clear), 110)
  }

  expect tally(desk).backups == Backups { pictures: 1, delivered, duplicates: 1 }
}

test "a backup that's being canceled still counts, and one that has become ordinary doesn't" {
  (clear, backups) = each(
    (List.filled_by(3, row => row), Backups { pictures: 1, duplicates: 3 }),
    (List<Int>(), Backups {}),
  )

  var desk = booked_and_backed_up()
  desk.receive(report_of(0, whole, clear), 50)
  _ = desk.contact(1, 50)
  expect (desk.bookings[1].stage is :canceling(_)) == (clear.size == 3)
  desk.receive(report_of(1, whole, clear: [0, 1, 2]), 110)
  expect tally(desk).backups == backups
}
