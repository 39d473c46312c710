// Proves that the desk and a satellite agree about a pass, whatever the network does. It joins the
// real Booking and Slot by the worst network: anything that was ever sent may arrive at any later
// time, any number of times, or never. The program itself doesn't run this module.
import ./booking { Booking, Kind }
import ./grid { Cell, Picture, Strip }
import ./messages { Command, Reply }
import ./minutes { Minute }
import ./slot { Slot }

pub type Handshake {
  desk: Booking = Booking(),
  satellite: Slot = Slot(),
  commands: List<Command> = [],
  replies: List<Reply> = [],
  taken: List<Picture> = [],
}
  // The satellite never holds or pictures a strip that the desk has written off. In particular, it
  // has none while the desk takes the pass to be free.
  claim if @satellite.contents is :loaded(strip) { expects(@desk, strip) }
  claim every picture in @taken { expects(@desk, picture.strip) }

  // A pass takes one picture at most, and every report gives just what it took.
  claim @taken.size <= 1
  claim every reply in @replies {
    if reply is :report(picture) { @satellite.is_flown() and picture == @taken.first() }
  }

  // The desk stops sending a strip only once it's on board, or has been pictured.
  claim if @desk.stage is :accepted(strip) { is_under_way(@satellite, @taken, strip) }

  // The rest say why those stay true.
  claim @satellite.revision <= @desk.revision
  claim if @desk.stage is :free or not is_blank(@satellite, @taken) {
    @satellite.revision == @desk.revision
  }
  claim if @desk.stage is :reported { @satellite.is_flown() }
  claim if not @satellite.is_flown() { @taken.is_empty() }
  claim if @satellite.contents is :flown(picture) { picture == @taken.first() }
  claim every command in @commands {
    if command is :capture(revision, strip) and revision > @satellite.revision {
      revision == @desk.revision and expects(@desk, strip)
    }
  }
  claim every command in @commands {
    if command is :cancel(revision) { revision <= @desk.revision }
  }
  claim if @desk.wanted() is not none { not @commands.has(:cancel(@desk.revision)) }
  claim every reply in @replies {
    if reply is :accepted(revision) { revision <= @satellite.revision }
  }
  claim if @desk.wanted() is some(strip) and @replies.has(:accepted(@desk.revision)) {
    is_under_way(@satellite, @taken, strip)
  }
  claim every reply in @replies {
    if reply is :canceled(revision) {
      revision < @satellite.revision
        or revision == @satellite.revision and is_blank(@satellite, @taken)
    }
  }

// Says that a picture of this strip would be no surprise. Once the desk has the report, it knows.
spec fn expects(desk: Booking, strip: Strip) -> Bool {
  match desk.stage {
    :requested(booked) | :accepted(booked) | :canceling(booked) => booked == strip
    :free => false
    :reported => true
  }
}

spec fn is_under_way(satellite: Slot, taken: [Picture], strip: Strip) -> Bool {
  satellite.contents == :loaded(strip) or taken.first()?.strip == strip
}

spec fn is_blank(satellite: Slot, taken: [Picture]) -> Bool {
  satellite.contents is not :loaded(_) and taken.is_empty()
}

pub fn Handshake.new() -> Handshake { Handshake {} }

pub type Event =
  | assign(Strip, Minute, Kind)
  | make_ordinary
  | cancel(Minute)
  | send_command
  | send_receipt
  | send_report
  | command_arrives(Size)
  | reply_arrives(Size)
  | fly(clear: List<Cell>)

// An event that can't happen yet does nothing.
pub fn Handshake.step(edit self, event: Event) {
  match event {
    :assign(strip, now, kind) => if @desk.stage is :free { @desk.assign(strip, now, kind) }
    :make_ordinary => @desk.make_ordinary()
    :cancel(now) => @desk.cancel(now)
    :send_command => if @desk.unacknowledged() is some(command) { @commands.push(command) }
    :send_receipt => @commands.push(:receipt)
    :send_report => if @satellite.report() is some(report) { @replies.push(report) }
    :command_arrives(index) => if @commands.get(index) is some(command) {
      if @satellite.obey(command) is some(reply) { @replies.push(reply) }
    }
    :reply_arrives(index) => if @replies.get(index) is some(reply) { @desk.hear(reply) }
    :fly(clear) => if @satellite.fly(cell => clear.has(cell)) is some(picture) {
      @taken.push(picture)
    }
  }
}

test "a pass is given other work, and then its first request turns up" {
  first = Strip { west: 0, east: 1, north: 0, south: 1 }
  second = Strip { west: 1, east: 2, north: 0, south: 1 }
  events: List<Event> = [
    :assign(first, 0, :backup),
    :send_command,
    :cancel(0),
    :send_command,
    :command_arrives(1),
    :reply_arrives(0),
    :assign(second, 1, :ordinary),
    :send_command,
    :command_arrives(2),
    :command_arrives(0),
    :fly([]),
    :send_report,
    :reply_arrives(3),
  ]

  var handshake = Handshake()
  for event in events { handshake.step(event) }
  expect handshake.taken == [Picture { strip: second, clear: [] }]
  expect handshake.desk.stage is :reported
}
