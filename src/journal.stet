// Describes each event of a campaign in one line.
import ./grid { Picture }
import ./messages { Command, PassId, Reply }
import ./minutes { Minute, clock }
import ./simulation { Event }
import ./timetable { Timetable }

fn describe_picture(picture: Picture?) -> Text {
  taken = picture else return "no picture"
  "{taken.strip}, with {taken.clear.size} of {taken.strip.cells().size} cells clear"
}

fn describe_command(command: Command) -> Text {
  match command {
    :capture(revision, strip) => "capture #{revision} of {strip}"
    :cancel(revision) => "cancel #{revision}"
    :receipt => "receipt"
  }
}

fn describe_reply(reply: Reply) -> Text {
  match reply {
    :accepted(revision) => "accepted #{revision}"
    :canceled(revision) => "canceled #{revision}"
    :report(picture) => "report of {describe_picture(picture)}"
  }
}

fn describe(event: Event) -> (PassId, Text) {
  match event {
    :flew(pass, picture) => (pass, "flown: {describe_picture(picture)}")
    :desk_sent(message, kind) => {
      note = if kind is :backup and message.command is :capture(_, _) { " (backup)" } else { "" }
      (message.pass, "desk sends {describe_command(message.command)}{note}")
    }
    :satellite_heard(message) =>
      (message.pass, "satellite hears {describe_command(message.command)}")
    :desk_heard(message) => (message.pass, "desk hears {describe_reply(message.reply)}")
  }
}

pub fn line(event: Event, now: Minute, schedule: Timetable) -> Text {
  (pass, what) = describe(event)
  "{clock(now)} satellite {schedule.passes[pass].satellite} pass {pass}: {what}"
}
