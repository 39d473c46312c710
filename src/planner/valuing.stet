// What each cell is worth to a pass, given the deliveries and the other passes' bookings.
part of planner

data Hold { pass: PassId, strip: Strip }

// Returns the strip that this pass may keep other passes away from. A request that's still
// unacknowledged when its pass comes was probably lost, so the desk doesn't wait for its report.
fn Planner.held_by(self, pass: PassId, now: Minute) -> Strip? {
  flies_at = @timetable.passes[pass].at
  match @bookings[pass].stage {
    :requested(strip) if now < flies_at => strip
    :accepted(strip) if now < flies_at + @patience => strip
    :free | :requested(_) | :accepted(_) | :canceling(_) | :reported => none
  }
}

fn Planner.held_by_others(self, kind: Kind, pass: PassId, now: Minute) -> List<Hold> {
  claim every cell: Cell, other: Int {
    if @timetable.passes[pass].reach.band().has(cell) {
      result.any(hold => hold.pass == other and hold.strip.has(cell))
        == (other != pass and @situation(now).counts_on(kind, other, cell))
    }
  }

  band = @timetable.passes[pass].reach.band()
  var holds = List<Hold>()
  for other in @in_hand {
    invariant every cell: Cell, seen: Int {
      if band.has(cell) {
        holds.any(hold => hold.pass == seen and hold.strip.has(cell))
          == (seen != pass and not _rest.has(seen) and @situation(now).counts_on(kind, seen, cell))
      }
    }

    if other == pass or @bookings[other].kind != kind { continue }
    if @held_by(other, now) is some(strip) and strip.shares_columns(band) {
      holds.push(Hold { pass: other, strip })
    }
  }

  holds
}

// A booking gives way to a pass whose report would be more timely for the cell's order.
fn Planner.gives_way(self, hold: Hold, rival: Timeliness, due: Minute) -> Bool {
  Int(@timetable.timeliness(@timetable.report_time(hold.pass), due)) < Int(rival)
}

// Returns what each cell within the pass's reach is worth to a booking of this kind: its
// outstanding value or its backup value. Only bookings of the same kind hold it.
fn Planner.worth(self, kind: Kind, pass: PassId, now: Minute) -> Worth {
  claim is_listed_in(@situation(now), kind, pass, result)

  report_time = @timetable.report_time(pass)
  holds = @held_by_others(kind, pass, now)
  var worth = Worth()
  cells = @timetable.passes[pass].reach.band().cells()
  for at, cell in cells {
    invariant every seen: Cell {
      (worth.get(seen) else 0)
        == if cells[..at].has(seen) { @situation(now).cell_value(kind, pass, seen) } else { 0 }
    }

    order = @ledger.book.order_at(cell) else continue
    if @ledger.delivered.has(cell) { continue }
    timeliness = @timetable.timeliness(report_time, order.due)
    if kind is :backup and not (order.gets_backups and timeliness is :in_time) { continue }
    if holds.any(hold => hold.strip.has(cell) and not @gives_way(hold, timeliness, order.due)) {
      continue
    }

    worth[cell] = order.value
  }

  worth
}

// Says that no cell anywhere can have this kind of value. This only saves time: valuing takes
// longer the larger the map, and is done for each spare pass, even long after the work is finished.
fn Planner.can_skip_valuing(self, kind: Kind) -> Bool {
  @ledger.is_complete() or kind is :backup and not @ledger.book.has_backups()
}

// Returns none if no strip within the pass's reach is worth anything.
fn Planner.best_strip(self, kind: Kind, pass: PassId, now: Minute) -> Strip? {
  claim match result {
    some(strip) => @situation(now).is_best(kind, pass, strip)
    none => @situation(now).has_none_above(kind, pass, 0)
  }

  if @can_skip_valuing(kind) { return none }

  worth = @worth(kind, pass, now)
  proof strips_agree(@situation(now), kind, pass, worth)
  best_cut(worth, @timetable.passes[pass].reach)?.strip
}

fn Planner.has_value(self, kind: Kind, pass: PassId, strip: Strip, now: Minute) -> Bool {
  worth = @worth(kind, pass, now)
  proof strips_agree(@situation(now), kind, pass, worth)
  add_up(worth, strip) > 0
}
