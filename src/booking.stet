// The desk's side of one pass.
import ./grid { Strip }
import ./messages { Command, Reply }
import ./minutes { Minute }

pub type Stage = free | requested(Strip) | accepted(Strip) | canceling(Strip) | reported

// A backup is a second chance at cells that other passes are booked for. Only the desk knows which
// kind a booking is.
pub type Kind = ordinary | backup

pub type Booking {
  pub readonly revision: Size = 0,       // how many strips the pass has been given
  pub readonly assigned_at: Minute = 0,  // when it was given the latest
  pub readonly kind: Kind = :ordinary,   // of the latest
  pub readonly stage: Stage = :free,
  pub readonly on_board: Strip? = none,  // the latest, if the satellite has said that it loaded it
  canceled_at: Minute = 0,               // when the latest cancellation began
}

pub fn Booking.new() -> Booking { Booking {} }

// Returns the strip that the desk is counting on this pass to picture.
pub fn Booking.wanted(self) -> Strip? {
  match @stage {
    :requested(strip) | :accepted(strip) => strip
    :free | :canceling(_) | :reported => none
  }
}

pub fn Booking.assign(edit self, strip: Strip, now: Minute, kind: Kind = :ordinary) {
  proved require @stage is :free

  @revision += 1
  @assigned_at = now
  @kind = kind
  @stage = :requested(strip)
  @on_board = none
}

pub fn Booking.make_ordinary(edit self) { @kind = :ordinary }

pub spec fn Booking.is_same_but_for_kind(self, other: Booking) -> Bool {
  self == Booking { ..other, kind: @kind }
}

// Even a request that was never acknowledged has to be canceled, since it may have arrived.
pub fn Booking.cancel(edit self, now: Minute) {
  strip = @wanted() else return
  @canceled_at = now
  @stage = :canceling(strip)
}

// Returns the command to keep sending until it's acknowledged.
pub fn Booking.unacknowledged(self) -> Command? {
  match @stage {
    :requested(strip) => :capture(@revision, strip)
    :canceling(_) => :cancel(@revision)
    :free | :accepted(_) | :reported => none
  }
}

// Returns the command that was being sent at a time since `assigned_at`, if it's had no answer.
pub fn Booking.unanswered_at(self, time: Minute) -> Command? {
  if @stage is :canceling(strip) and time < @canceled_at {
    return if @on_board is none { :capture(@revision, strip) } else { none }
  }

  @unacknowledged()
}

// Returns a time before which the command that this acknowledges hadn't been sent.
pub fn Booking.asked_since(self, acknowledgment: Reply) -> Minute {
  if acknowledgment == :canceled(@revision) { return @canceled_at }
  if acknowledgment == :accepted(@revision) { @assigned_at } else { 0 }
}

pub fn Booking.is_news(self, reply: Reply) -> Bool {
  var after = self
  after.hear(reply)
  after != self
}

pub fn Booking.hear(edit self, reply: Reply) {
  // Only the acknowledgment of this very cancellation frees a pass, and it always does.
  claim if old @stage is not :free {
    (@stage is :free) == (old @stage is :canceling(_) and reply == :canceled(old @revision))
  }

  // A request is accepted by its own acknowledgment, and a report closes the pass for good.
  claim (@stage is :reported) == (old @stage is :reported or reply is :report(_))
  claim if old @stage is :requested(strip) and reply is not :report(_) {
    @stage == if reply == :accepted(old @revision) { Stage.accepted(strip) } else { old @stage }
  }

  match reply {
    :accepted(revision) => if revision == @revision {
      if @stage is :requested(strip) { @stage = :accepted(strip) }
      if @stage is :accepted(strip) | :canceling(strip) { @on_board = strip }
    }
    :canceled(revision) => if revision == @revision and @stage is :canceling(_) { @stage = :free }
    :report(_) => @stage = :reported
  }
}
