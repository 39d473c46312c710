# Notes

## Open questions about the spec
None.

## Rules that must always hold
1. No cell is called delivered until the desk has a report of a clear picture of it.
2. Each delivered cell counts once, however often it's pictured or reported, and is never taken
   back. It's on the bill just once too, under its own order.
3. A pass is given the strip within its reach that has the greatest outstanding value at the time.
4. A pass whose cancellation hasn't been acknowledged gets no other work. So a satellite never
   pictures a strip that the desk has written off, and a pass never takes more than one strip.
5. A satellite's commands change only while it's in contact.
6. No cell is forgotten: one that was cloudy, or whose picture stays unconfirmed, is offered to
   later passes.
7. A pass that can report in time for a cell's order is never kept from that cell by a booking that
   can't. The same goes for reporting before the fleet stops.
8. Only a spare pass is given a backup, which is the strip within its reach that has the greatest
   backup value. No backup lowers any cell's outstanding value.
9. Every row of the map is read where it was drawn, or the orders are refused.
10. A forecast uses only what the desk knows, and never alters the campaign.

## Other rules

### Planning
- In each minute of a satellite's contact, the desk reviews its passes over the next two contact
  periods, earliest first, and repeats any command that isn't acknowledged.
- A cell is outstanding, with its order's full value, unless it's delivered or another ordinary
  booking holds it. A deadline doesn't by itself raise that value, and missing one doesn't lower it.
- Of equally valuable strips, the shortest wins, then the westernmost, then the northernmost.
- An accepted strip holds its cells until `--patience` hours after its pass. One that was never
  acknowledged holds them only until its pass. One that's reported or being canceled holds none.
- A pass's report time is its satellite's first minute of contact that isn't before the pass, by the
  timetable alone. It can report if that's no later than the campaign's last minute. It's in time
  for an order if that's also no later than the order's due time.
- Under rule 7, a booking gives way cell by cell, even if it's acknowledged or flown, and whether
  the other pass is choosing a strip or might cancel one. Every other hold stands, so the booking
  that gave way may be canceled.
- An ordinary strip is canceled when it's worth nothing, or when another is worth at least twice as
  much and there's a later minute of contact before the pass.

### Backups
- `--backups` takes its letters in any order, with repeats. It's a bad option if it's empty, or has
  a character that isn't an order's letter.
- To a pass, a cell's backup value is its order's value if `--backups` names that order, the cell
  isn't delivered, the pass is in time for the order, and no other backup holds the cell against it.
  Otherwise it's 0. For this, a backup holds cells by the same rules as an ordinary booking.
- A reviewed backup that isn't being canceled becomes ordinary if its own strip has outstanding
  value, and is judged at once as an ordinary one. That sends no command, and keeps its number, its
  acknowledgment and the time that it was cut. An ordinary booking never becomes a backup.
- Otherwise a backup is canceled when its strip has no backup value, or when another has any
  outstanding value and there's a later minute of contact before the pass. It's never canceled for a
  better backup.
- Satellites can't tell a backup from an ordinary booking.

### Pictures and messages
- A picture counts, and is on the bill, even if its report is late, it's a backup, or it was taken
  in spite of a cancellation.
- An order is on time if its last cell is confirmed by its due time, whenever it was pictured.
- A lost message may still turn up as an echo, so `--loss 100` stops everything only with
  `--echoes 0`. A late or echoed reply may reach the desk between contacts.

### Forecasts
- A rehearsal knows which bookings are backups, and plans by the same rules as the desk.
- In a rehearsal, each past contact has one fate for all of its satellite's passes: it failed, its
  replies were held up, or it worked. That's drawn by the odds, given the silence, and a contact
  that's under way keeps its fate. Each unanswered message is then lost or on its way, by the odds.
- The desk knows that a contact got through if no other could have carried a reply that it has
  heard, or the strip of a picture that's been reported. No rehearsal has such a contact fail.

### What's printed
- Once every cell is delivered, only the closing bulletin is printed.
- A map shows `?` for a strip that was sent to a pass that has since flown, acknowledged or not,
  even where another pass has seen cloud. A strip that's being canceled isn't shown. A backup's `&`
  replaces any other mark, on each undelivered ordered cell of its strip.
- A duplicate is a reported clear look at an ordered cell that an earlier reported pass saw clear.
  So a report that overtakes an earlier pass's delivers the cells that they share, and is billed for
  them, though its looks count as the duplicates.
- The account of backups counts the pictures whose booking was a backup, even one being canceled,
  when their first report came.
- The bill keeps the order of hearing even within a minute, and has one picture's lines in the
  input's order. A line can be `late` even if it has 0 cells.

### Reading orders
- Blank lines, and spaces after a line, are ignored even in the map. Any line but a row may be
  indented freely. Only dots move a row east.
- The first bad row is refused: for its indentation, or else for a mark, or else for its length.
