// A satellite's side of one pass.
import ./grid { Cell, Picture, Strip }
import ./messages { Command, Reply }

pub type Contents = empty | loaded(Strip) | flown(Picture?) | handed_over

// An empty slot keeps its revision, so that a request that arrives after its own cancellation can't
// fill it again.
pub type Slot { pub readonly revision: Size = 0, pub readonly contents: Contents = :empty }

pub fn Slot.new() -> Slot { Slot {} }

pub fn Slot.is_flown(self) -> Bool { @contents is :flown(_) | :handed_over }

// Returns the acknowledgment, which describes the slot as it is now, however stale the command was.
// A flown pass acknowledges nothing, since its report is the answer.
pub fn Slot.obey(edit self, command: Command) -> Reply? {
  // Until the pass is flown, a newer strip is always loaded and a current cancellation always
  // works.
  claim if not (old self).is_flown() {
    match command {
      :capture(revision, strip) if revision > old @revision =>
        @contents == :loaded(strip) and result == :accepted(revision)
      :cancel(revision) if revision >= old @revision =>
        @contents is :empty and result == :canceled(revision)
      else => self == old self
    }
  }

  match command {
    :capture(revision, strip) => if revision > @revision and not @is_flown() {
      self = Slot { revision, contents: :loaded(strip) }
    }
    :cancel(revision) => if revision >= @revision and not @is_flown() {
      self = Slot { revision, contents: :empty }
    }
    :receipt => if @contents is :flown(_) { @contents = :handed_over }
  }

  match @contents {
    :empty => :canceled(@revision)
    :loaded(_) => :accepted(@revision)
    :flown(_) | :handed_over => none
  }
}

// Flies the pass, and returns the picture if it took one.
pub fn Slot.fly(edit self, is_clear: fn(Cell) -> Bool) -> Picture? {
  // It pictures the strip that's loaded, and calls just those of its cells clear that are.
  claim (result is not none) == (old @contents is :loaded(_))
  claim if result is some(picture) {
    old @contents == :loaded(picture.strip) and every cell: Cell {
      picture.clear.has(cell) == (picture.strip.has(cell) and is_clear(cell))
    }
  }

  if @is_flown() { return none }
  picture: Picture? = if @contents is :loaded(strip) {
    Picture { strip, clear: strip.cells().filter(is_clear) }
  } else {
    none
  }

  @contents = :flown(picture)
  picture
}

// Returns the report to keep sending until the desk's receipt arrives.
pub fn Slot.report(self) -> Reply? {
  if @contents is :flown(picture) { :report(picture) } else { none }
}
