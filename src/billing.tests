import ./fixtures { desk_for, report_of }
import ./grid { Strip }
import ./messages { Downlink }
import ./timetable { Contacts }
import ./orders

const whole = Strip { west: 0, east: 5, north: 0, south: 1 }

fn delivery(confirmed_at: Minute, pass: PassId, order: Size, columns: [Int]) -> Delivery {
  cells = Set.of(columns.map(column => Cell { column, row: 0 }))
  Delivery { confirmed_at, pass, order, cells }
}

// The first order comes after the second, both in the alphabet and on the map.
fn three_passes() -> Planner {
  contacts = [Contacts { first: 0, period: 10, length: 10 }]
  book = orders.parse("order w 3 9 W\norder b 5 9 B\nmap\nbb.ww")
  desk_for(book, end: 200, passes: [0, 10, 20], contacts: contacts, swath: 5)
}

test "a picture is listed for each order with a clear cell in it, as the orders were given" {
  var desk = three_passes()
  desk.receive(report_of(0, whole, clear: [0, 1, 2, 4]), 50)
  expect deliveries(desk) == [delivery(50, 0, 0, [4]), delivery(50, 0, 1, [0, 1])]
}

test "nothing is listed for cloud, for ground that isn't ordered, or without a picture" {
  var desk = three_passes()
  desk.receive(report_of(0, whole, clear: []), 50)
  desk.receive(report_of(1, whole, clear: [2]), 50)
  desk.receive(Downlink { pass: 2, reply: :report(none) }, 50)
  expect deliveries(desk).is_empty()
}

test "pictures are listed as they were first heard, even within a minute" {
  var desk = three_passes()
  desk.receive(report_of(2, whole, clear: [0]), 50)
  desk.receive(report_of(0, whole, clear: [3]), 50)
  desk.receive(report_of(1, whole, clear: [1]), 60)
  desk.receive(report_of(2, whole, clear: [0]), 70)
  expect deliveries(desk)
    == [delivery(50, 2, 1, [0]), delivery(50, 0, 0, [3]), delivery(60, 1, 1, [1])]
}

test "a cell is billed once, with the first clear picture that's heard of" {
  later = each(50, 60)
  var desk = three_passes()
  desk.receive(report_of(1, whole, clear: [0, 3]), 50)
  desk.receive(report_of(0, whole, clear: [0, 1, 3]), later)
  expect deliveries(desk) == [
    delivery(50, 1, 0, [3]),
    delivery(50, 1, 1, [0]),
    delivery(later, 0, 0, []),
    delivery(later, 0, 1, [1]),
  ]
}
