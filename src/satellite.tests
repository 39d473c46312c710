import ./grid { Strip }

test "each pass has its own command, report and receipt" {
  strip = Strip { west: 0, east: 1, north: 0, south: 1 }
  var satellite = Satellite()
  expect satellite.receive(Uplink { pass: 7, command: :capture(1, strip) })
    == Downlink { pass: 7, reply: :accepted(1) }
  expect satellite.fly(3, _ => true) is none
  expect satellite.fly(7, _ => false) == Picture { strip, clear: [] }
  expect satellite.reports().size == 2
  expect satellite.receive(Uplink { pass: 7, command: :receipt }) is none
  expect satellite.reports() == [Downlink { pass: 3, reply: :report(none) }]
}
