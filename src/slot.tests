const first = Strip { west: 0, east: 2, north: 0, south: 1 }
const second = Strip { west: 4, east: 6, north: 1, south: 2 }

test "a pass reports its clear cells until it has a receipt" {
  var slot = Slot()
  expect slot.obey(:capture(1, first)) == :accepted(1) and slot.report() is none
  picture = Picture { strip: first, clear: [Cell { column: 1, row: 0 }] }
  expect slot.fly(cell => cell.column > 0) == picture
  expect slot.report() == :report(picture)
  expect slot.obey(:receipt) is none and slot.report() is none
}

test "a request that's overtaken by its cancellation stays canceled" {
  var slot = Slot()
  expect slot.obey(:cancel(1)) == :canceled(1)
  expect slot.obey(:capture(1, first)) == :canceled(1)
  expect slot.fly(_ => true) is none and slot.report() == :report(none)
}

test "stale commands don't disturb a newer strip" {
  var slot = Slot()
  _ = slot.obey(:capture(2, second))
  expect slot.obey(each(Command.cancel(1), :capture(1, first), :receipt)) == :accepted(2)
  expect slot.contents == :loaded(second)
}

test "a cancellation that comes after the pass isn't acknowledged" {
  var slot = Slot()
  _ = slot.obey(:capture(1, first))
  picture = slot.fly(_ => true)
  expect slot.obey(:cancel(1)) is none and slot.report() == :report(picture)
}
