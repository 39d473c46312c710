// The rules that a satellite follows. It plans nothing, and knows nothing of the orders or of the
// other satellites.
import ./grid { Cell, Picture }
import ./messages { Downlink, PassId, Uplink }
import ./slot { Slot }

pub type Satellite { pub readonly slots: Map<PassId, Slot> }

pub fn Satellite.new() -> Satellite { Satellite { slots: Map() } }

pub fn Satellite.receive(edit self, message: Uplink) -> Downlink? {
  edit slot = @slots.get_or_insert(message.pass, Slot())
  Downlink { pass: message.pass, reply: try slot.obey(message.command) }
}

pub fn Satellite.fly(edit self, pass: PassId, is_clear: fn(Cell) -> Bool) -> Picture? {
  edit slot = @slots.get_or_insert(pass, Slot())
  slot.fly(is_clear)
}

// Returns what to send in each minute of contact: every report that has no receipt yet.
pub fn Satellite.reports(self) -> List<Downlink> {
  @slots.filter_map((pass, slot) => Downlink { pass, reply: try slot.report() })
}
