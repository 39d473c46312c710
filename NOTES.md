# Notes

## Open questions about the spec
- **Is a cell outstanding while another pass is booked to picture it?** Here it isn't, or every
  pass would be sent to the same strip. It's outstanding again once that pass reports it cloudy, is
  being canceled, or has gone unconfirmed for too long. So a pass may fly idle over a cell that's
  booked for a much later one. With no cloud or faults and `--contact-every 12`, a small plot due in
  24 hours was missed in 21 runs of 100. If a booking held cells only against later passes, it was
  never missed, but the valley had 17% more duplicates, or 65% with those rarer contacts.
- **What makes an order endangered?** The spec gives no deadlines. Here each order has one, and is
  endangered when the desk's own forecast says that it may well be missed.
- **Should a deadline raise a cell's value?** Here it doesn't. A cell has its order's value until
  it's delivered, even late, so a cheap order can be missed for a dear one that had time to spare.
- **Does the fleet stop at `--hours`, or only the watching?** Here the fleet does, and so does a
  rehearsal, even for an order that's due later. With `--hours 24`, Delta rice, which is due at 72h,
  is "ENDANGERED (on time in 0/20)" from the start, though a full run has it on track. The
  alternative is to rehearse each order until its own due time.

## Rules that must always hold
1. No cell is called delivered until the desk has a report of a clear picture of it.
2. No cell counts twice, however often it's pictured or reported, and none is ever taken back.
3. A pass is given the strip within its reach that has the greatest outstanding value at the time.
4. A pass whose cancellation hasn't been acknowledged gets no other work. So a satellite never
   pictures a strip that the desk has written off, and a pass never takes more than one strip.
5. A satellite's commands change only while it's in contact.
6. No cell is forgotten: one that was cloudy, or whose picture stays unconfirmed, is offered to
   later passes.

## Other rules
- A strip is a rectangle as wide as its satellite's swath. Of equally valuable strips, the shortest
  wins, then the westernmost, then the northernmost. A pass with nothing of value in reach is idle.
- In each minute of a satellite's contact, the desk reviews its passes over the next two contact
  periods, earliest first, and repeats any command that isn't acknowledged.
- An accepted strip holds its cells until `--patience` hours after its pass. One that was never
  acknowledged holds them only until its pass.
- A strip is canceled when it's worth nothing, or when another is worth at least twice as much and
  there's a later minute of contact before the pass.
- A picture counts even if its report is late, or it was taken in spite of a cancellation.
- An order is on time if its last cell is confirmed by its due time, whenever it was pictured.
- An order is endangered if at least a quarter of the rehearsals miss it.
- In a rehearsal, an unanswered message may have been lost, or have a reply on its way, as the odds
  say. That's drawn for each pass by itself, though a real contact fails or is late for all at once.
- A duplicate is a reported clear look at an ordered cell that an earlier reported pass saw clear.
- A map shows `?` for a strip that was sent to a pass that has since flown, acknowledged or not,
  even where another pass has seen cloud. A strip that's being canceled isn't shown.
- A lost message may still turn up as an echo, so `--loss 100` stops everything only with
  `--echoes 0`. A late or echoed reply may reach the desk between contacts.
- Once every cell is delivered, only the closing bulletin is printed.
- A cell belongs to one order at most, and there are at most 26 orders, one for each letter.
- Blank lines, and spaces around a line, are ignored even in the map. Only dots move a row east.
- Nodes don't crash or lie, and their clocks agree.
