// What the desk has to do with a pass, in the terms of NOTES.md. Only claims use this module. It
// calls none of the planner's code, so that one slip can't change both. What follows from these
// rules is in `promises`.
import ./booking { Booking, Kind }
import ./grid { Cell, Strip }
import ./ledger { Ledger }
import ./messages { PassId }
import ./minutes { Minute }
import ./timetable { Timetable }

// All that the desk knows as it reviews a pass.
pub spec data Situation {
  timetable: Timetable,
  patience: Minute,
  ledger: Ledger,
  bookings: List<Booking>,
  now: Minute,
}

// Says that the desk is still counting on this pass to picture the cell, by a booking of this kind.
pub spec fn Situation.counts_on(self, kind: Kind, pass: Int, cell: Cell) -> Bool {
  booking = @bookings.get(pass) else return false
  flight = @timetable.passes.get(pass) else return false
  booking.kind == kind and match booking.stage {
    :requested(strip) => strip.has(cell) and @now < flight.at
    :accepted(strip) => strip.has(cell) and @now < flight.at + @patience
    :free | :canceling(_) | :reported => false
  }
}

// Says that the pass's report time is at or before the cutoff of the cell's order.
spec fn Situation.is_in_time(self, pass: Int, cell: Cell) -> Bool {
  flight = @timetable.passes.get(pass) else return false
  contacts = @timetable.contacts.get(flight.satellite) else return false
  owner = @ledger.book.owners.get(cell) else return false
  order = @ledger.book.orders.get(owner) else return false
  cutoff = min(order.due, @timetable.end - 1)
  any minute in flight.at..=cutoff { contacts.includes(minute) }
}

// Says that the pass's report time is at or before the campaign's last minute.
pub spec fn Situation.can_report(self, pass: Int) -> Bool {
  flight = @timetable.passes.get(pass) else return false
  contacts = @timetable.contacts.get(flight.satellite) else return false
  any minute in flight.at..@timetable.end { contacts.includes(minute) }
}

// Says that the holder's booking keeps the pass away from the cell.
spec fn Situation.holds_against(self, kind: Kind, holder: Int, pass: PassId, cell: Cell) -> Bool {
  holder != pass
    and @counts_on(kind, holder, cell)
    and (@is_in_time(holder, cell) or not @is_in_time(pass, cell))
    and (@can_report(holder) or not @can_report(pass))
}

pub spec fn Situation.is_held_by_another(self, kind: Kind, pass: PassId, cell: Cell) -> Bool {
  any other in 0..@bookings.size { @holds_against(kind, other, pass, cell) }
}

pub spec fn Situation.ordered_value(self, cell: Cell) -> Int {
  owner = @ledger.book.owners.get(cell) else return 0
  @ledger.book.orders.get(owner)?.value else 0
}

pub spec fn Situation.gets_backups(self, cell: Cell) -> Bool {
  owner = @ledger.book.owners.get(cell) else return false
  @ledger.book.orders.get(owner) is some(order) and order.gets_backups
}

// What a picture of this cell by this pass is worth. That's its outstanding value for an ordinary
// booking, and its backup value for a backup.
pub spec fn Situation.cell_value(self, kind: Kind, pass: PassId, cell: Cell) -> Int {
  claim result >= 0

  if @ledger.delivered.has(cell) or @is_held_by_another(kind, pass, cell) { return 0 }
  if kind is :backup and not (@gets_backups(cell) and @is_in_time(pass, cell)) { return 0 }
  @ordered_value(cell)
}

pub spec fn Situation.value_along(
  self,
  kind: Kind,
  pass: PassId,
  row: Int,
  west: Int,
  east: Int,
) -> Int {
  range_list(west, east).sum(column => @cell_value(kind, pass, Cell { column, row }))
}

pub spec fn Situation.value(self, kind: Kind, pass: PassId, strip: Strip) -> Int {
  range_list(strip.north, strip.south)
    .sum(row => @value_along(kind, pass, row, strip.west, strip.east))
}

pub spec fn Situation.can_reach(self, pass: PassId, strip: Strip) -> Bool {
  @timetable.passes.get(pass) is some(flight) and flight.reach.allows(strip)
}

// Says that no strip within the pass's reach is worth more than this.
pub spec fn Situation.has_none_above(self, kind: Kind, pass: PassId, limit: Int) -> Bool {
  every strip: Strip {
    if @can_reach(pass, strip) { @value(kind, pass, strip) <= limit }
  }
}

// Says that the strip is within reach, is worth something, and that no other is worth more.
pub spec fn Situation.is_best(self, kind: Kind, pass: PassId, strip: Strip) -> Bool {
  value = @value(kind, pass, strip)
  @can_reach(pass, strip) and value > 0 and @has_none_above(kind, pass, value)
}

spec fn Situation.has_later_contact_before(self, pass: PassId) -> Bool {
  flight = @timetable.passes.get(pass) else return false
  contacts = @timetable.contacts.get(flight.satellite) else return false
  any minute in @now + 1..flight.at { contacts.includes(minute) }
}

// Says that the strip is worth nothing, or that there's time to send one worth twice as much.
pub spec fn Situation.should_give_up(self, pass: PassId, strip: Strip) -> Bool {
  value = @value(:ordinary, pass, strip)
  value == 0
    or @has_later_contact_before(pass) and not @has_none_above(:ordinary, pass, 2 * value - 1)
}

// Says that the strip has no backup value, or that there's time to send one with outstanding value.
pub spec fn Situation.should_give_up_backup(self, pass: PassId, strip: Strip) -> Bool {
  @value(:backup, pass, strip) == 0
    or @has_later_contact_before(pass) and not @has_none_above(:ordinary, pass, 0)
}

// Says that `after` is what the pass's booking should become when the desk reviews it.
pub spec fn Situation.calls_for(self, pass: PassId, after: Booking) -> Bool {
  before = @bookings.get(pass) else return false
  match before.stage {
    // It gets the best strip, which is a backup only if none has outstanding value. It stays free
    // only if none has backup value either.
    :free => match after.stage {
      :requested(strip) => @is_best(after.kind, pass, strip)
        and (after.kind is :ordinary or @has_none_above(:ordinary, pass, 0))
        and after.revision > before.revision
      :free => @has_none_above(:ordinary, pass, 0) and @has_none_above(:backup, pass, 0)
      else => false
    }

    :requested(strip) | :accepted(strip) => {
      is_ordinary = before.kind is :ordinary or @value(:ordinary, pass, strip) > 0
      is_given_up = if is_ordinary {
        @should_give_up(pass, strip)
      } else {
        @should_give_up_backup(pass, strip)
      }

      (after.kind is :ordinary) == is_ordinary
        and if is_given_up {
          after.stage == :canceling(strip) and after.revision == before.revision
        } else {
          after.is_same_but_for_kind(before)
        }
    }
    :canceling(_) | :reported => after == before
  }
}
