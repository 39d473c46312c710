// Works out, from the reported pictures, how much of the satellites' work was duplicated, and why.
import ./grid { Cell }
import ./minutes { Minute }
import ./planner { Planner }

// What came of one look at one ordered cell. A duplicate is a clear look that isn't the first, and
// its cause is how that first one stood when the later strip was cut.
pub table Look  | meaning: Str {
  first_clear   | "first clear look"
  cloudy        | "under cloud"
  confirmed     | "duplicate: known to be delivered, but inside the best strip"
  unconfirmed   | "duplicate: already pictured, but the report hadn't come"
  not_yet_flown | "duplicate: overlapped a strip that was still to be flown"
}

// The backups' part in the effort. A look both delivers its cell and is a duplicate, if its report
// overtakes an earlier pass's.
pub data Backups { pictures: Int = 0, delivered: Int = 0, duplicates: Int = 0 }

pub data Effort {
  looks: Map<Look, Int>,
  clear_looks: Map<Cell, Int>,
  backups: Backups = Backups {},
}

pub fn Effort.count(self, look: Look) -> Int { @looks.get(look) else 0 }

pub fn Effort.duplicates(self) -> Int {
  @count(:confirmed) + @count(:unconfirmed) + @count(:not_yet_flown)
}

// Within a minute, passes fly first, then reports arrive, and then strips are cut.
fn cause_of_duplicate(first_flown: Minute, delivered: Minute, assigned: Minute) -> Look {
  if delivered <= assigned { return :confirmed }
  if first_flown <= assigned { :unconfirmed } else { :not_yet_flown }
}

pub fn tally(desk: Planner) -> Effort {
  var effort = Effort { looks: Map(), clear_looks: Map() }, first_flown = Map<Cell, Minute>()
  for id, pass in desk.timetable.passes {
    filed = desk.archive.get(id) else continue
    if filed.kind is :backup {
      effort.backups.pictures += 1
      effort.backups.delivered += filed.delivered
    }

    for cell in filed.picture.strip.cells() {
      if not desk.ledger.book.owners.has(cell) { continue }
      if not filed.picture.clear.has(cell) {
        effort.looks.increment(:cloudy)
        continue
      }

      effort.clear_looks.increment(cell)
      if first_flown.get(cell) is some(flown) {
        delivered = desk.ledger.delivered[cell]
        effort.looks.increment(cause_of_duplicate(flown, delivered, filed.assigned_at))
        if filed.kind is :backup { effort.backups.duplicates += 1 }
      } else {
        first_flown[cell] = pass.at
        effort.looks.increment(:first_clear)
      }
    }
  }

  effort
}
