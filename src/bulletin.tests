import ./fixtures { desk_for, report_of }
import ./grid { Strip }
import ./messages { Downlink, PassId }
import ./timetable { Contacts }

// Three passes, at minutes 10, 20 and 30, are booked for the first three columns. The first has
// reported at minute `reported_at`, with its bottom cell under cloud.
fn desk_after_report(reported_at: Minute) -> Planner {
  book = orders.parse("order a 9 1 Apples\norder b 1 2 Beans\nmap\nabbb.\nbbbb.")
  contacts = [Contacts { first: 0, period: 100, length: 1 }]
  var desk = desk_for(book, end: 200, passes: [10, 20, 30], contacts: contacts, patience: 50)
  _ = desk.contact(0, 0)
  strip = Strip { west: 0, east: 1, north: 0, south: 2 }
  desk.receive(report_of(0, strip, clear: [0]), reported_at)
  desk
}

const outlook = Forecast { rehearsals: 4, on_time: [4, 1] }

test "a bulletin shows where each cell and each order stands" {
  expect write(desk_after_report(15), 25, outlook) == """
    == 0h25: 1 of 8 cells delivered ==
      #?+b.
      ~?+b.

         order   value  delivered   due  standing
      a  Apples      9        1/1  1h00  done at 0h15
      b  Beans       1        0/7  2h00  ENDANGERED (on time in 1/4)

    """
}

test "an accepted strip is booked until its pass has flown, and is then unconfirmed" {
  var desk = desk_after_report(15)
  desk.receive(Downlink { pass: 1, reply: :accepted(1) }, 15)
  expect coverage_map(desk, 20) == "  #++b.\n  ~++b.\n"
  expect coverage_map(desk, 21) == "  #?+b.\n  ~?+b.\n"
}

test "a cloudy cell that's passed on is booked, and a canceled strip's cells are waiting" {
  contacts = List.filled(2, Contacts { first: 0, period: 100, length: 100 })
  book = orders.parse("order a 9 1 Apples\norder b 1 2 Beans\nmap\nab")
  var desk = desk_for(book, end: 200, passes: [10, 50], contacts: contacts)
  _ = desk.contact(0, 0)
  _ = desk.contact(1, 0)
  expect coverage_map(desk, 1) == "  ++\n"

  desk.receive(report_of(0, Strip { west: 0, east: 1, north: 0, south: 1 }, clear: []), 20)
  _ = desk.contact(1, 20)
  expect coverage_map(desk, 21) == "  ~b\n"

  desk.receive(Downlink { pass: 1, reply: :canceled(1) }, 21)
  _ = desk.contact(1, 21)
  expect coverage_map(desk, 22) == "  +b\n"
}

test "an order is on time until the end of the minute that it's due" {
  expect standing(desk_after_report(60), 0, 61, outlook) == "done at 1h00"
  expect standing(desk_after_report(61), 0, 62, outlook) == "done late, at 1h01"
  expect standing(desk_after_report(15), 1, 120, outlook).starts_with("ENDANGERED")
  expect standing(desk_after_report(15), 1, 121, outlook) == "OVERDUE"
}

test "an order that isn't due until after the campaign is left unfinished" {
  book = orders.parse("order a 1 9 A\nmap\na")
  desk = desk_for(book, end: 60)
  expect standing(desk, 0, 59, outlook) == "on track (done by 1h00 in 4/4)"
  expect standing(desk, 0, 60, outlook) == "UNFINISHED"
}

test "a forecast names the campaign's end only for an order that's due after it" {
  (end, goal) = each((480, "done by 8h00"), (540, "on time"), (600, "on time"))
  book = orders.parse("order a 1 9 A\norder b 1 9 B\nmap\nab")
  desk = desk_for(book, end)
  expect standing(desk, 0, 0, outlook) == "on track ({goal} in 4/4)"
  expect standing(desk, 1, 0, outlook) == "ENDANGERED ({goal} in 1/4)"
}

test "each order is given its own forecast" {
  book = orders.parse("order a 1 9 A\norder b 1 9 B\norder c 1 9 C\norder d 1 9 D\nmap\nabcd")
  desk = desk_for(book, end: 600)
  rows = order_table(desk, 0, Forecast { rehearsals: 8, on_time: [8, 1, 7, 6] }).lines()
  expect rows[1..].map(row => "{row.cut_text("9h00  ").1 else row}") == [
    "on track (on time in 8/8)",
    "ENDANGERED (on time in 1/8)",
    "on track (on time in 7/8)",
    "ENDANGERED (on time in 6/8)",
  ]
}

test "the legend has the mark of a backup only if some order gets them" {
  usual =
    "a-z waiting   ~ was cloudy   + booked   ? flown but unconfirmed   # delivered   . not ordered"
  var book = orders.parse("order a 1 9 A\norder b 1 9 B\nmap\nab")
  expect legend(book) == usual
  book.back_up("b")
  expect legend(book) == "{usual}   & backup"
}

// Three passes, at minutes 10, 20 and 30, can each picture the whole row. The second is the backup,
// and only the order a is named for one.
fn desk_with_backup(booked: PassId) -> Planner {
  var book = orders.parse("order a 1 9 A\norder b 1 9 B\nmap\naa.b")
  book.back_up("a")
  contacts = List.filled(3, Contacts { first: 0, period: 100, length: 100 })
  var desk =
    desk_for(book, end: 200, passes: [10, 20, 30], contacts: contacts, patience: 50, swath: 4)
  for satellite in [booked, 1] { _ = desk.contact(satellite, 0) }
  desk
}

test "a backup's mark replaces an earlier or a later strip's, until it's flown" {
  (booked, now, row) =
    each((0, 1, "&&.&"), (0, 20, "&&.&"), (0, 21, "??.?"), (2, 20, "&&.&"), (2, 21, "++.+"))
  expect coverage_map(desk_with_backup(booked), now) == "  {row}\n"
}

test "a backup isn't shown on a delivered cell, or once it's ordinary or being canceled" {
  // The backup becomes ordinary if it's reviewed first, and is canceled if it's reviewed second.
  (reviews, row) = each(([2, 2], "##.&"), ([1, 2], "##.+"), ([2, 1], "##.+"))
  var desk = desk_with_backup(0)
  strip = Strip { west: 0, east: 4, north: 0, south: 1 }
  desk.receive(report_of(0, strip, clear: [0, 1]), 10)
  for satellite in reviews { _ = desk.contact(satellite, 11) }
  expect (desk.bookings[1].stage is :canceling(_)) == (reviews == [2, 1])
  expect coverage_map(desk, 12) == "  {row}\n"
}
