// Reads the orders and the options, runs a campaign, and prints the desk's bulletins.
import cli
import io
import system
import ./chance { Percent }
import ./link { Faults }
import ./minutes { Hours, hour, max_hours }
import ./orders { Book }
import ./simulation { Campaign, Climate, Simulation }
import ./timetable { Fleet }
import ./bulletin
import ./forecast
import ./journal
import ./summary

const valley: [u8] = embed "../orders/valley.txt"

type Satellites = Int where 1 <= it <= 100
type Rehearsals = Int where 1 <= it <= 1000
type Interval = Int where 1 <= it <= max_hours
type ContactMinutes = Int where 1 <= it <= hour
type Letters = Text where not it.is_empty(), "needs at least one order's letter"

// Simulates imaging satellites that map farming regions through cloud, with rare contact.
data Options {
  file: cli.File?,                      // the orders, in place of the built-in valley
  seed: Int = 1,                        // chooses the orbits, the clouds and the faults
  hours: Hours = 72,                    // how long the campaign runs
  satellites: Satellites = 5,           // how many there are
  clouds: Percent = 40,                 // percent of the ground that's under cloud
  contact_every: Interval = 4,          // hours between a satellite's contacts
  contact_minutes: ContactMinutes = 5,  // how long a contact lasts
  loss: Percent = 20,                   // percent of messages that are lost
  outages: Percent = 10,                // percent of contacts that fail altogether
  late: Percent = 25,                   // percent of contacts whose replies are held up
  echoes: Percent = 5,                  // percent of messages that turn up again later
  max_delay: Interval = 10,             // most hours that a late or repeated message takes
  patience: Hours = 4,                  // hours to wait for a report before passing its strip on
  backups: Letters?,                    // the orders that idle passes take backup pictures of
  every: Interval = 12,                 // hours between bulletins
  rehearsals: Rehearsals = 20,          // trial runs behind each bulletin's forecast
  deliveries: Bool,                     // list the delivered pictures and their worth at the end
  log: Bool,                            // print every message and every pass too
}

Options is cli.Cli { file as "ORDERS", backups as "--backups LETTERS" }

fn Options.campaign(self) -> Campaign {
  Campaign {
    fleet: Fleet {
      satellites: @satellites,
      contact_period: @contact_every * hour,
      contact_length: @contact_minutes,
    },
    climate: Climate {
      clouds: @clouds,
      faults: Faults {
        loss: @loss,
        outages: @outages,
        late: @late,
        echoes: @echoes,
        max_delay: @max_delay * hour,
      },
    },
    patience: @patience * hour,
    end: @hours * hour,
    seed: @seed,
  }
}

fn read_orders(file: cli.File?) -> Book {
  orders.parse(if file is some(named) { io.read_text(named.path()) } else { valley.utf8_lossy() })
}

fn print_bulletin(world: Simulation, options: Options) {
  climate = options.campaign().climate
  outlook = forecast.make(world.desk, world.now, climate, options.rehearsals, options.seed)
  Console.print(bulletin.write(world.desk, world.now, outlook))
}

fn run(take book: Book, options: Options) {
  var world = Simulation(book, options.campaign())
  Console.print("{bulletin.legend(world.desk.ledger.book)}\n")
  while not world.is_over() {
    if world.now % (options.every * hour) == 0 and not world.desk.ledger.is_complete() {
      print_bulletin(world, options)
    }

    now = world.now
    for event in world.step() {
      if options.log {
        Console.print(journal.line(event, now, world.desk.timetable))
      }
    }
  }

  print_bulletin(world, options)
  Console.print(summary.write(world.desk, world.links, options.deliveries))
}

fn main() -> u8 {
  options = cli.read<Options>("cloudy") catch e { return cli.report(e) }
  var book = read_orders(options.file) catch e {
    return match e {
      orders.Invalid(invalid) => {
        io.report(1, "cloudy: line {invalid.line}: {system.unquoted_line(invalid.problem.message)}")
      }
      io.Error(error) => io.report(2, "cloudy: {error}")
    }
  }

  if options.backups is some(letters) {
    book.back_up(letters) catch e {
      return cli.report(cli.invalid("cloudy", "--backups: no order has the letter {e.letter}"))
    }
  }

  run(book, options)
  0
}
