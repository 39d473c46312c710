import ./fixtures { picture_of }
import ./grid { Strip }

const whole = Strip { west: 0, east: 4, north: 0, south: 1 }

fn two_orders() -> Ledger {
  Ledger(orders.parse("order a 1 9 A\norder b 1 9 B\nmap\naa.b"))
}

test "cloudy and unordered cells aren't delivered" {
  var ledger = two_orders()
  ledger.confirm(picture_of(whole, clear: [0, 2]), 10)
  expect ledger.delivered.keys() == [Cell { column: 0, row: 0 }]
  expect ledger.progress(0) == Progress { ordered: 2, delivered: 1, finished: none }
  expect ledger.progress(1) == Progress { ordered: 1, delivered: 0, finished: none }
}

test "a cell counts once, from when it was first confirmed" {
  var ledger = two_orders()
  ledger.confirm(picture_of(whole, clear: [0, 0]), 10)
  ledger.confirm(picture_of(whole, clear: [0, 1]), 20)
  expect not ledger.is_complete()
  ledger.confirm(picture_of(whole, clear: [0, 1, 3]), 30)
  expect ledger.progress(0) == Progress { ordered: 2, delivered: 2, finished: 20 }
  expect ledger.is_complete()
}
