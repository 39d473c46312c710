# Notes

## Open questions about the spec
- **Is a cell outstanding while another pass is booked to picture it?** Here it isn't, or every
  pass would be sent to the same strip. It's outstanding again once that pass reports it cloudy, is
  being canceled, or has gone unconfirmed for too long.
- **What makes an order endangered?** The spec gives no deadlines. Here each order has one, and is
  endangered when the desk's own forecast says that it may well be missed.
- **Should a deadline raise a cell's value?** Here it doesn't. A cell has its order's value until
  it's delivered, even late, so a cheap order can be missed for a dear one that had time to spare.

## Rules that must always hold
1. No cell is called delivered until the desk has a report of a clear picture of it.
2. No cell counts twice, however often it's pictured or reported, and none is ever taken back.
3. A pass is given the strip within its reach that has the greatest outstanding value at the time.
4. A pass whose cancellation hasn't been acknowledged gets no other work. So a satellite never
   pictures a strip that the desk has written off, and a pass never takes more than one strip.
5. A satellite's commands change only while it's in contact.
6. No cell is forgotten: one that was cloudy, or whose picture stays unconfirmed, is offered to
   later passes.
