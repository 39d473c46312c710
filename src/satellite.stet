// The rules that a satellite follows. It plans nothing, and knows nothing of the orders or of the
// other satellites.
import ./grid { Cell, Picture }
import ./messages { Command, Downlink, PassId, Reply, Uplink }
import ./slot { Slot }

pub type Satellite {
  pub readonly slots: Map<PassId, Slot>,

  // Slots pile up over a campaign, so only these are searched for reports. They stay in the order
  // that they were first used, since that decides which of the reports the link loses.
  in_use: Set<PassId>,
}
  claim every pass, slot in @slots { slot.contents is :handed_over or @in_use.has(pass) }
  claim every pass in @in_use { @slots.has(pass) }

pub fn Satellite.new(take slots: Map<PassId, Slot> = Map()) -> Satellite {
  Satellite { in_use: Set.of(slots.keys()), slots }
}

pub spec fn Satellite.slot(self, pass: PassId) -> Slot { @slots.get(pass) else Slot() }

spec fn obeyed(slot: Slot, command: Command) -> (Slot, Reply?) {
  var after = slot
  reply = after.obey(command)
  (after, reply)
}

pub fn Satellite.receive(edit self, message: Uplink) -> Downlink? {
  // The command goes to its own pass's slot alone, and the reply names that pass.
  claim (@slot(message.pass), result?.reply)
    == obeyed((old self).slot(message.pass), message.command)
  claim every pass: PassId { pass == message.pass or @slot(pass) == (old self).slot(pass) }
  claim if result is some(answer) { answer.pass == message.pass }

  @in_use.add(message.pass)
  edit slot = @slots.get_or_insert(message.pass, Slot())
  Downlink { pass: message.pass, reply: try slot.obey(message.command) }
}

pub fn Satellite.fly(edit self, pass: PassId, is_clear: fn(Cell) -> Bool) -> Picture? {
  // It pictures the strip that's loaded for this very pass, and leaves the others alone.
  claim match (old self).slot(pass).contents {
    :loaded(strip) => result?.strip == strip and @slot(pass).contents == :flown(result)
    :empty => result is none and @slot(pass).contents == :flown(none)
    :flown(_) | :handed_over => result is none and @slot(pass) == (old self).slot(pass)
  }

  // It calls a cell clear only if the camera does.
  claim if result is some(picture) {
    every cell: Cell {
      picture.clear.has(cell) == (picture.strip.has(cell) and is_clear(cell))
    }
  }

  claim every other: PassId { other == pass or @slot(other) == (old self).slot(other) }

  @in_use.add(pass)
  edit slot = @slots.get_or_insert(pass, Slot())
  slot.fly(is_clear)
}

// Returns what to send in each minute of contact: every report that has no receipt yet.
pub fn Satellite.reports(edit self) -> List<Downlink> {
  claim identical(@slots, old @slots)
  claim every message: Downlink {
    result.has(message)
      == (message.reply is :report(picture) and @slot(message.pass).contents == :flown(picture))
  }

  @in_use.retain(pass => @slots[pass].contents is not :handed_over)
  @in_use.filter_map(pass => Downlink { pass, reply: try @slots[pass].report() })
}
