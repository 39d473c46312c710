# Notes

## Open questions about the spec
None.

## Rules that must always hold
1. No cell is called delivered until the desk has a report of a clear picture of it.
2. No cell counts twice, however often it's pictured or reported, and none is ever taken back.
3. A pass is given the strip within its reach that has the greatest outstanding value at the time.
4. A pass whose cancellation hasn't been acknowledged gets no other work. So a satellite never
   pictures a strip that the desk has written off, and a pass never takes more than one strip.
5. A satellite's commands change only while it's in contact.
6. No cell is forgotten: one that was cloudy, or whose picture stays unconfirmed, is offered to
   later passes.
7. A pass that can report in time for an order is never kept from that order's cell by a booking
   that can't.

## Other rules
- A strip is a rectangle as wide as its satellite's swath. Of equally valuable strips, the shortest
  wins, then the westernmost, then the northernmost. A pass with nothing of value in reach is idle.
- In each minute of a satellite's contact, the desk reviews its passes over the next two contact
  periods, earliest first, and repeats any command that isn't acknowledged.
- A cell is outstanding, with its order's full value, unless it's delivered or another booking holds
  it. A deadline doesn't by itself raise that value, and missing one doesn't lower it.
- An accepted strip holds its cells until `--patience` hours after its pass. One that was never
  acknowledged holds them only until its pass. One that's reported or being canceled holds none.
- A pass's report time is its satellite's first minute of contact that isn't before the pass, by the
  timetable alone. An order's cutoff is its due time, or the campaign's last minute if that's
  sooner. A pass is in time for an order if its report time is at or before the cutoff.
- A booking that isn't in time for a cell's order doesn't hold that cell against a pass that is,
  whether that pass is choosing a strip or might cancel one. This goes cell by cell, even if the
  booking is acknowledged or flown. Every other hold stands, so the late booking may be canceled.
- A strip is canceled when it's worth nothing, or when another is worth at least twice as much and
  there's a later minute of contact before the pass.
- A picture counts even if its report is late, or it was taken in spite of a cancellation.
- An order is on time if its last cell is confirmed by its due time, whenever it was pictured.
- An order is endangered if at least a quarter of the rehearsals miss it.
- The fleet stops at `--hours`, even if an order is due later. A rehearsal stops then too, and plans
  by the same rules.
- In a rehearsal, an unanswered message may have been lost, or have a reply on its way, as the odds
  say. That's drawn for each pass by itself, though a real contact fails or is late for all at once.
- A duplicate is a reported clear look at an ordered cell that an earlier reported pass saw clear.
- A map shows `?` for a strip that was sent to a pass that has since flown, acknowledged or not,
  even where another pass has seen cloud. A strip that's being canceled isn't shown.
- A lost message may still turn up as an echo, so `--loss 100` stops everything only with
  `--echoes 0`. A late or echoed reply may reach the desk between contacts.
- Once every cell is delivered, only the closing bulletin is printed.
- A cell belongs to one order at most, and there are at most 26 orders, one for each letter.
- Blank lines, and spaces around a line, are ignored even in the map. Only dots move a row east.
- Nodes don't crash or lie, and their clocks agree.
