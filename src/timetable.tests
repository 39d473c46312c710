test "a contact is brief, and comes round again" {
  contacts = Contacts { first: 10, period: 100, length: 3 }
  expect [9, 10, 12, 13, 109, 110].map(now => contacts.is_open(now))
    == [false, true, true, false, false, true]
  expect [0, 11, 13].map(from => contacts.next(from)) == [10, 11, 110]
}

test "passes are in order, fit the map, and between them reach all of it" {
  columns = each(1, 3, 30)
  fleet = Fleet { satellites: 3, contact_period: 240, contact_length: 5 }
  passes = generate(fleet, columns, 5, 100 * hour, each(0..5)).passes
  expect passes.map(pass => pass.at).is_sorted()
  for pass in passes {
    expect 0 <= pass.at < 100 * hour
    expect pass.reach.west + pass.reach.swath <= pass.reach.east <= columns
  }

  for column in 0..columns {
    expect passes.any(pass => pass.reach.west <= column < pass.reach.east)
  }
}

test "each satellite comes round every two or three hours to the end, with the next camera" {
  fleet = Fleet { satellites: 7, contact_period: 240, contact_length: 5 }
  schedule = generate(fleet, 30, 50, 100 * hour, each(0..5))
  for satellite in 0..7 {
    passes = schedule.passes.filter(pass => pass.satellite == satellite)
    orbit = passes[1].at - passes[0].at
    expect 2 * hour <= orbit <= 3 * hour
    expect passes[0].at < orbit and passes[passes.size - 1].at + orbit >= 100 * hour
    for turn, pass in passes {
      expect pass.at == passes[0].at + turn * orbit and pass.reach.rows == 50
      expect (pass.reach.swath, pass.reach.max_length) == [(2, 14), (3, 10), (4, 7)][satellite % 3]
    }
  }
}
