// What the desk and a satellite say to each other about one pass. Any message may be lost, repeated
// or overtaken, so each new strip for a pass gets a higher revision.
import ./grid { Picture, Strip }

// A pass's position in the timetable.
pub type PassId = Size

pub type Command =
  | capture(revision: Size, strip: Strip)
  | cancel(revision: Size)
  | receipt  // the desk has the pass's report, so the satellite can stop sending it

pub type Reply =
  | accepted(revision: Size)
  | canceled(revision: Size)
  | report(picture: Picture?)  // the pass is over, and had no strip if there's no picture

pub data Uplink { pass: PassId, command: Command }
pub data Downlink { pass: PassId, reply: Reply }
