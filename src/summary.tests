import ./auditor { Auditor, audit }
import ./fixtures { desk_for, report_of, rough_faults, small_campaign }
import ./grid { Cell, Strip }
import ./link { Faults }
import ./messages { Downlink, PassId, Uplink }
import ./orders { Book }
import ./timetable { Contacts, Timetable }

// Returns a desk that has heard, at this time, of a picture of a plot that's due at 2h00.
fn one_cell_confirmed(time: Int) -> Planner {
  contacts = [Contacts { first: 0, period: 10, length: 10 }]
  book = orders.parse("order p 1234567 2 Plot\nmap\np")
  var desk = desk_for(book, end: 200, passes: [65], contacts: contacts)
  desk.receive(report_of(0, Strip { west: 0, east: 1, north: 0, south: 1 }, clear: [0]), time)
  desk
}

test "a delivery is late from the minute after it's due, and is worth the same" {
  (time, confirmed, mark) = each((119, "1h59", ""), (120, "2h00", ""), (121, "2h01", "  late"))
  expect bill(one_cell_confirmed(time)) == """
    == Deliveries: 1 cells, worth 1234567 ==
      confirmed  flown  pass  order  cells    worth
           {confirmed}   1h05     0      p      1  1234567{mark}

    """
}

test "the map gives each cell's number of clear looks" {
  book = orders.parse("order a 1 9 A\nmap\naaaaaaaaaaaa.")
  desk = desk_for(book, end: 0)
  var work = Effort {
    looks: Map.of_pairs([
      (Look.first_clear, 11),
      (:cloudy, 7),
      (:confirmed, 30),
      (:unconfirmed, 20),
      (:not_yet_flown, 5),
    ]),
    clear_looks: Map(),
  }

  for column in 1..12 { work.clear_looks[Cell { column, row: 0 }] = column }
  expect duplicated_effort(desk, work) == """
    == Duplicated effort: 55 of 66 clear looks at ordered cells ==
      0-23456789**.
      Clear looks at each cell: - is one, and * is ten or more.

      11  first clear look
       7  under cloud
      30  duplicate: known to be delivered, but inside the best strip
      20  duplicate: already pictured, but the report hadn't come
       5  duplicate: overlapped a strip that was still to be flown

    """
}

test "the account of backups has its counts aligned, and the same words for any count" {
  expect backups(Backups { pictures: 1, delivered: 7, duplicates: 130 }) == """
    == Backups ==
        1  pictures
        7  cells delivered
      130  duplicates

    """
}

// Returns a link that has been given this many commands, and ten times as many replies.
fn used_link(faults: Faults, commands: Int) -> Link {
  var link = Link(Contacts { first: 0, period: 10, length: 1 }, faults, 1)
  for _ in 0..commands { link.send_up(Uplink { pass: 0, command: :receipt }, 0) }
  for _ in 0..10 * commands {
    link.send_down(Downlink { pass: 0, reply: :report(none) }, 0)
  }

  link
}

test "the network's table adds up every link" {
  links = [
    used_link(Faults { echoes: 100 }, 1),
    used_link(Faults { loss: 100, echoes: 100 }, 2),
    used_link(Faults { late: 100 }, 4),
    used_link(Faults { outages: 100 }, 8),
  ]

  expect network(links) == """
    == Network ==
                sent  lost  late  echoed
      commands    15    10     0       3
      replies    150   100    40      30

    """
}

// Tallies the reported pictures from what the auditor saw as each strip was cut.
fn effort_seen_by(seen: Auditor, book: Book) -> Effort {
  var work = Effort { looks: Map(), clear_looks: Map() }
  reported = seen.taken.keys().filter(pass => seen.reported.has(pass))
  for cell, _ in book.owners {
    first = reported.filter(pass => seen.taken[pass].clear.has(cell)).first()
    for pass in reported.filter(pass => seen.taken[pass].strip.has(cell)) {
      request = seen.taken_for[pass]
      is_clear = seen.taken[pass].clear.has(cell)
      if is_clear { work.clear_looks.increment(cell) }
      if request.is_backup and is_clear and first != pass { work.backups.duplicates += 1 }
      work.looks.increment(match first {
        _ if not is_clear => :cloudy
        _ if first == pass => :first_clear
        _ if request.already_confirmed.has(cell) => :confirmed
        some(earlier) if request.already_taken.has(earlier) => :unconfirmed
        else => :not_yet_flown
      })
    }
  }

  work.backups.pictures = reported.count(pass => seen.taken_for[pass].is_backup)
  work.backups.delivered = seen.confirmed_by.count((_, pass) => seen.taken_for[pass].is_backup)
  work
}

// Returns the number in each line of the account of the passes.
fn passes_seen_by(seen: Auditor, passes: Int) -> List<Int> {
  pictured = seen.reported.filter(pass => seen.taken.has(pass))
  [
    passes,
    pictured.count(pass => not seen.taken_for[pass].is_canceling),
    pictured.count(pass => seen.taken_for[pass].is_canceling),
    seen.reported.count(pass => not seen.taken.has(pass)),
    passes - seen.reported.size,
    seen.strips_given.count((_, strips) => strips > 1),
  ]
}

fn words_of(text: Str) -> Text { text.words().list().join(" ") }

const mixed_rows = "aaa.bbbbaa\nbaaa.bb.ab\n".repeat(4)

test "the closing account of a rough campaign is what the auditor saw" {
  (due, letters) = each((9, ""), (40, "b"))
  var book = orders.parse("order a 5 9 A\norder b 1 {due} B\nmap\n{mixed_rows}")
  book.back_up(letters)
  var lines_used = Set<Int>(), looks_seen = Set<Look>(), backups_delivered = 0
  for seed in 0..20 {
    (world, seen) = audit(book, small_campaign(50, rough_faults, seed, 40))
    work = effort_seen_by(seen, book)
    counts = passes_seen_by(seen, world.desk.timetable.passes.size)
    expect effort.tally(world.desk) == work
    expect words_of(write(world.desk, world.links)) == words_of("""
      {duplicated_effort(world.desk, work)}
      == Passes: {counts[0]} ==
        {counts[1]}  took a picture that was wanted
        {counts[2]}  took one in spite of a cancellation
        {counts[3]}  took none
        {counts[4]}  haven't reported
        Passes given new work after an acknowledged cancellation: {counts[5]}
      {if letters.is_empty() { "" } else { backups(work.backups) }}
      {network(world.links)}
      """)

    backups_delivered += work.backups.delivered
    looks_seen.extend(work.looks.keys())
    for line, count in counts {
      if count > 0 { lines_used.add(line) }
    }
  }

  // Otherwise a line could be right just by being 0.
  expect lines_used.size == 6 and looks_seen.size == Look.all.size
  expect (backups_delivered > 0) == book.has_backups()
}

// Returns the lines of the bill, from the pictures that the auditor saw deliver each cell.
fn bill_seen_by(seen: Auditor, book: Book, schedule: Timetable) -> List<Text> {
  var lines = List<Text>()
  for (pass, heard_at) in seen.first_reports {
    picture = seen.taken.get(pass) else continue
    for index, order in book.orders {
      if not picture.clear.any(cell => book.owners.get(cell) == index) { continue }
      cells = seen.confirmed_by.count((cell, first) => first == pass and book.owners[cell] == index)
      times = "{clock(heard_at)} {clock(schedule.passes[pass].at)}"
      mark = if heard_at <= order.due { "" } else { " late" }
      lines.push("{times} {pass} {Char(order.letter)} {cells} {cells * order.value}{mark}")
    }
  }

  lines
}

test "the bill of a rough campaign is what the auditor saw, with each delivered cell once" {
  var book = orders.parse("order b 2 30 B\norder a 5 15 A\nmap\n{mixed_rows}")
  book.back_up(each("", "ab"))
  var all_lines = List<Text>()
  for seed in 0..20 {
    (world, seen) = audit(book, small_campaign(50, rough_faults, seed, 40))
    worth = seen.confirmed.keys().sum(cell => Int(book.orders[book.owners[cell]].value))
    lines = bill_seen_by(seen, book, world.desk.timetable)
    expect words_of(bill(world.desk)) == words_of("""
      == Deliveries: {seen.confirmed.size} cells, worth {worth} ==
      confirmed flown pass order cells worth
      {lines.join("\n")}
      """)

    all_lines.append(lines)
  }

  // Some lines are late, and some pictures add nothing.
  expect all_lines.any(line => line.ends_with(" late"))
  expect all_lines.any(line => line.ends_with(" 0 0"))
}
