// The closing account of a campaign: the bill, the duplicated effort, the passes and the traffic.
import unicode
import ./bulletin { draw }
import ./effort { Backups, Effort, Look }
import ./link { Link, Traffic }
import ./minutes { clock }
import ./planner { Planner }
import ./billing

fn count_table(rows: [(Int, Str)]) -> Text {
  unicode.format_table(rows.map(((count, meaning)) => ["  {count}", "{meaning}"]), [:right])
}

fn bill(desk: Planner) -> Text {
  var rows: List<List<Text>> = [["  confirmed", "flown", "pass", "order", "cells", "worth"]]
  var total_cells = 0, total_worth = 0
  for delivery in billing.deliveries(desk) {
    order = desk.ledger.book.orders[delivery.order]
    worth = delivery.cells.size * order.value
    total_cells += delivery.cells.size
    total_worth += worth

    var row: List<Text> = [
      "  {clock(delivery.confirmed_at)}",
      clock(desk.timetable.passes[delivery.pass].at),
      "{delivery.pass}",
      "{Char(order.letter)}",
      "{delivery.cells.size}",
      "{worth}",
    ]
    if delivery.confirmed_at > order.due { row.push("late") }
    rows.push(row)
  }

  "== Deliveries: {total_cells} cells, worth {total_worth} ==\n"
    + unicode.format_table(rows, [:right, :right, :right, :right, :right, :right])
}

fn duplicated_effort(desk: Planner, work: Effort) -> Text {
  duplicates = work.duplicates()
  clear = work.count(:first_clear) + duplicates
  map = draw(desk.ledger.book, (cell, _) => match work.clear_looks.get(cell) else 0 {
    0 => '0'
    1 => '-'
    looks if looks <= 9 => u8('0' + looks)
    else => '*'
  })

  "== Duplicated effort: {duplicates} of {clear} clear looks at ordered cells ==\n{map}"
    + "  Clear looks at each cell: - is one, and * is ten or more.\n\n"
    + count_table(Look.all.map(look => (work.count(look), look.meaning)))
}

fn passes(desk: Planner) -> Text {
  reported = desk.bookings.count(booking => booking.stage is :reported)
  "== Passes: {desk.bookings.size} ==\n"
    + count_table([
      (desk.archive.count((_, filed) => not filed.was_canceling), "took a picture that was wanted"),
      (
        desk.archive.count((_, filed) => filed.was_canceling),
        "took one in spite of a cancellation",
      ),
      (reported - desk.archive.size, "took none"),
      (desk.bookings.size - reported, "haven't reported"),
    ])
    + "  Passes given new work after an acknowledged cancellation: "
    + "{desk.bookings.count(booking => booking.revision > 1)}\n"
}

fn backups(work: Backups) -> Text {
  "== Backups ==\n" + count_table([
    (work.pictures, "pictures"),
    (work.delivered, "cells delivered"),
    (work.duplicates, "duplicates"),
  ])
}

fn traffic_row(name: Str, traffic: Traffic) -> List<Text> {
  ["  {name}", "{traffic.sent}", "{traffic.lost}", "{traffic.late}", "{traffic.echoed}"]
}

fn network(links: [Link]) -> Text {
  var commands = Traffic {}, replies = Traffic {}
  for link in links {
    commands.add(link.commands())
    replies.add(link.replies())
  }

  rows: List<List<Text>> = [
    ["", "sent", "lost", "late", "echoed"],
    traffic_row("commands", commands),
    traffic_row("replies", replies),
  ]
  "== Network ==\n" + unicode.format_table(rows, [:left, :right, :right, :right, :right])
}

pub fn write(desk: Planner, links: [Link], with_deliveries: Bool = false) -> Text {
  work = effort.tally(desk)
  var sections: List<Text> = [duplicated_effort(desk, work), passes(desk)]
  if with_deliveries { sections.insert(0, bill(desk)) }
  if desk.ledger.book.has_backups() { sections.push(backups(work.backups)) }
  sections.push(network(links))
  sections.join("\n")
}
