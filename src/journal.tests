import ./grid { Cell, Reach, Strip }
import ./messages { Downlink, Uplink }
import ./timetable { Pass }

// Pass 1 belongs to satellite 4.
fn logged(event: Event) -> Text {
  reach = Reach { west: 0, east: 2, rows: 3, swath: 2, max_length: 3 }
  passes = [0, 4].map(satellite => Pass { satellite, at: 0, reach })
  line(event, 125, Timetable { passes, contacts: [], end: 200 })
}

test "the log tells a cancellation from its acknowledgment" {
  expect logged(:desk_sent(Uplink { pass: 1, command: :cancel(3) }, each(:ordinary, :backup)))
    == "2h05 satellite 4 pass 1: desk sends cancel #3"
  expect logged(:desk_heard(Downlink { pass: 1, reply: :canceled(3) }))
    == "2h05 satellite 4 pass 1: desk hears canceled #3"
}

test "the log says how much of a picture was clear" {
  strip = Strip { west: 0, east: 2, north: 0, south: 3 }
  expect logged(:flew(1, Picture { strip, clear: [Cell { column: 1, row: 2 }] }))
    == "2h05 satellite 4 pass 1: flown: columns 0-1, rows 0-2, with 1 of 6 cells clear"
  expect logged(:flew(1, none)) == "2h05 satellite 4 pass 1: flown: no picture"
}

test "the log marks a backup's capture as the desk sends it, and nothing else" {
  strip = Strip { west: 0, east: 2, north: 0, south: 3 }
  capture = Uplink { pass: 1, command: :capture(2, strip) }
  sent = "2h05 satellite 4 pass 1: desk sends capture #2 of columns 0-1, rows 0-2"
  expect logged(:desk_sent(capture, :ordinary)) == sent
  expect logged(:desk_sent(capture, :backup)) == "{sent} (backup)"
  expect logged(:desk_sent(Uplink { pass: 1, command: :receipt }, :backup))
    == "2h05 satellite 4 pass 1: desk sends receipt"
}
