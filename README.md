# Passing On Cloudy Ground

A tasking desk has promised clear pictures of some farming regions. It divides them into strips for
a fleet of simulated satellites, subtracts the clear cells that they report, and recuts what's left
for later passes. It can reach each satellite for only a few minutes every few hours, over a link
that loses, delays and repeats messages.

    stet build                            # writes tmp/main
    tmp/main                              # three days over the built-in valley
    tmp/main --clouds 70 --loss 50        # worse weather, and a worse link
    tmp/main --late 80 --patience 0       # an impatient desk duplicates more work
    tmp/main --backups abe                # idle passes give three orders a second chance
    tmp/main --deliveries                 # list each order's pictures, and what to bill
    tmp/main --log | grep 'pass 42:'      # one pass's messages, with a cancellation
    tmp/main orders/valley.txt --seed 2   # orders from a file
    tmp/main --help

Every twelve hours it prints a coverage map and the state of each order. Here's part of one:

    == 12h00: 134 of 290 cells delivered ==
      ....?++#+##.............++#####.............++..
      ..#??++######.........##++#~##+++.........#####.
      .##??++######?.......###++#####+++~......######.

         order                value  delivered    due  standing
      a  Alder wheatlands         3      32/91  48h00  ENDANGERED (on time in 9/20)
      d  Delta rice               2      18/59  72h00  on track (on time in 17/20)

`#` is delivered, `+` booked, `?` flown but unconfirmed, `~` cloudy when last seen, and a letter is
waiting. To find the endangered orders, the desk rehearses the rest of the campaign 20 times, from
what it has heard, with made-up clouds and faults. Rehearsals stop at `--hours`, so an order that's
due later than that reads `done by 24h00 in 17/20`, with the campaign's end in place of `on time`.
The run ends with a map of the duplicated effort and its causes. The same options always print the
same run.

Rehearsals take most of the time. The valley takes under a second, and 200 by 200 cells with 20
satellites about 40 seconds, so lower `--rehearsals` for a large map. Do that too, or raise
`--every`, if orders stay open for weeks: a month on a dead network takes a minute or two.

Once every cell is delivered, each further day costs about the same, whatever the map. A year of 100
satellites that are always in contact takes about 15 seconds. Only the traffic can still grow, if a
`--max-delay` of months keeps reports waiting for their receipts.

## How far to trust a forecast
A rehearsal gives each past contact one fate for all of its satellite's passes, by the odds and by
what went unanswered in it. If the desk knows that a contact got through, it didn't fail. Take an
order that depends on one satellite's daily contact: over 2000 seeds, the runs that say 5/20 or less
say 4% on average, and 4% of them are on time. These limits are left:
- **Twenty rehearsals are a small sample.** An 85% chance reads 15/20 to 19/20 about nine times in
  ten, and now and then 12/20. Raise `--rehearsals` for a closer figure.
- **A reply doesn't say which contact carried it.** If several could have, it vouches for none of
  them, so a rehearsal may have them all fail. An answer that comes during a contact makes it
  likelier that the contact worked, but only by rough odds.
- **Some clues aren't used:** just when a late reply came, how long an answered message went
  unanswered, and the silence after a stray copy of a command. They matter most with a high
  `--loss`, where a forecast can be too gloomy or too hopeful.

## Backups
`--backups LETTERS` names the orders that get a second chance. A pass with nothing outstanding in
reach then pictures their cells again, in case the pass that's booked for them meets cloud. It does
so only if it can report in time. A backup becomes an ordinary booking if its strip is needed after
all, and is canceled if there's time to send other outstanding work.

The maps show `&` for a backup that's still to be flown, and the log adds `(backup)` to its capture.
The closing account counts the backups' pictures, the cells that they delivered and their
duplicates. It leaves out those that became ordinary, so it doesn't show all that backups gain.

Here's what they gain and cost on the valley, over seeds 1 to 1000:

| `--backups` | Orders on time | a   | b   | c   | d   | e   | Duplicates a run | Commands a run |
|-------------|----------------|-----|-----|-----|-----|-----|------------------|----------------|
| not given   | 55%            | 43% | 39% | 56% | 92% | 44% | 137              | 474            |
| `abe`       | 61%            | 59% | 44% | 55% | 90% | 54% | 161              | 503            |
| `abcde`     | 65%            | 59% | 44% | 70% | 96% | 54% | 178              | 527            |

An order that isn't named can lose a little, since a pass with a backup gets other work only once
its cancellation is acknowledged. The valley also takes up to about twice as long to run.

## Deliveries
With `--deliveries`, the closing account begins with the bill:

    == Deliveries: 15 cells, worth 59 ==
      confirmed  flown  pass  order  cells  worth
           4h00   2h10     2      b      1      5
           8h00   5h08     6      w      8     24
           8h00   5h08     6      b      2     10  late
           9h13   7h09     8      b      4     20  late

Each reported picture has a line for each order with a clear cell in it, in the order that the desk
first heard the reports. `confirmed` is when it heard, `flown` is the time of the pass, and `pass`
is its number in the log. `worth` is `cells` times the order's value. A line that's confirmed after
its order's due time is marked `late`, and is worth the same.

**A cell is billed once,** with the first clear picture of it that the desk hears of. So `cells`
leaves out those that an earlier line has, and is 0 for a picture that adds nothing. The total is
the number of cells that the closing bulletin calls delivered.

## Orders
Each order has a letter, a value for each of its cells, a due time in hours, and a name. Before
`map`, lines that begin with `#` are comments. After it, a comment begins with `#`, a space and some
text, and any other line that begins with `#` is refused. Each row has to begin with the same spaces
and tabs as the first. The program exits with 1 for a mistake here, and with 2 for a bad option or a
file that it can't read.

    order a 3 48 Alder wheatlands
    order b 5 36 Bramley orchards
    map
    .aaa...bb
    aaaa..bbb

## The code
- The nodes: `planner` is the desk, with a `booking` for each pass, a `ledger`, and `cutting` to
  choose strips. A `satellite` has a `slot` for each pass. They share only `messages` and the
  `timetable`.
- The world: `simulation` joins them by a `link` each, under a `sky`.
- The output: `bulletin`, `forecast`, `effort`, `billing`, `summary` and `journal`. For a rehearsal,
  `fates` makes up how the past contacts went, with the help of the desk's `logbook`, and `silence`
  what has become of the messages that haven't been answered.
- Only for checking: `situation` states the planning rules for the claims, `handshake` is the worst
  network for one pass, and `auditor.tests` watches whole campaigns.

## What's proved
The numbers are those of the rules in NOTES.md, which also defines outstanding value, backup value
and when a booking holds a cell. A *free* pass is one with no booking.

The desk's plans:
- **Planning (3).** In each minute of contact, the desk reviews just that satellite's passes over
  the next two contact periods, earliest first. A free pass gets a strip with the greatest
  outstanding value in its reach, and is spare only if no strip has any. Which of two equal strips
  wins is only tested.
- **No cell is forgotten (6).** The desk calls a pass spare only if each ordered cell in its reach
  is delivered or has an ordinary booking. A booking no longer counts `--patience` hours after its
  pass. That the orders get finished depends on the weather and the network, and is only tested.
- **No waiting for a late picture (7).** If a pass can report in time for an order, a booking
  that can't doesn't lower what that order's cells are worth to it. The same goes for reporting
  before the fleet stops, even if the order is overdue. The pass may still be sent to a dearer
  strip.
- **Backups (8).** Only a spare pass is given a backup. It gets a strip with the greatest backup
  value in its reach, and stays idle only if no strip has any. So each new backup has an undelivered
  cell of a named order that it's in time for. No backup lowers a cell's outstanding value. A backup
  becomes ordinary just when NOTES.md says, and an ordinary booking never becomes a backup.
- **Canceling (4).** A review cancels a strip of either kind just when NOTES.md says. The pass gets
  no other strip until the desk hears that very cancellation acknowledged, and none after its
  report.

The messages:
- **Sending.** Each review sends the pass its strip or its cancellation, unless that's been
  acknowledged. The desk sends no command that isn't booked, and a receipt only for a pass that has
  reported.
- **Obeying.** A message is applied only to the pass that it names. Until a pass is flown, its
  satellite loads any newer strip that it hears of, drops a canceled one, and says so.
- **Contact (5).** A satellite's commands don't change while it's out of contact.
- **Pictures.** A pass pictures the strip that's loaded, and calls clear just the cells that are
  clear at the time of the pass. A satellite reports each picture that it still has. That it keeps
  the picture until the desk's receipt comes, and that each report gets a receipt, are only tested.
- **Agreement (4).** However messages are lost, repeated or reordered, a satellite never holds or
  pictures a strip other than the one that the desk has booked or is canceling. A pass takes one
  picture at most, and every report gives just that picture. A strip that the desk takes to be
  accepted is on board, or has been pictured. This is proved of one pass, in `handshake`, which
  joins the real `booking` and `slot` by a network of its own.

The desk's records:
- **Delivery (1, 2).** Nothing is delivered at the start. A pass's first report delivers the ordered
  cells that it calls clear, and nothing else delivers any. No delivery is taken back or has its
  time changed. An order isn't recorded as finished until each of its cells is delivered.
- **Filing.** That first report's picture is filed with when it came, whether it was a backup or
  being canceled, and how many cells it delivered.
- **Billing (2).** In the list that the bill is printed from, each order has each of its
  delivered cells just once, and no other cell. A cell is listed with a reported picture that shows
  it clear, and the time of that picture's first report. That it's the first such picture, the order
  of the lines, and the lines with no cells are only tested.

All of those proofs stop at the same places. These are only tested:
- **What goes in:** reading the orders and the options, including the letters of `--backups`, and
  making the timetable and the clouds.
- **What's printed:** the maps, the bulletins, the forecasts, the log and the closing account. That
  includes every column of the bill, and its totals.
- **The simulation:** that it flies each pass on time, calls on the desk in each minute of contact,
  and carries messages as `handshake` assumes, without making any up.
- **Three short definitions** that the claims share with the code: whether a strip has a cell,
  whether a pass has been flown, and which strip the desk is counting on.

## What's only tested
An independent auditor watches whole campaigns, with generated weather, faults and fleets. For each
minute, it works out every command and receipt that the desk has to send, and every picture that has
to be taken, and counts the replies. So it covers what the proofs leave out: that the simulation
flies each pass, calls on the desk in each minute of contact, and hands each message to a link. The
closing accounts and bills of 20 rough campaigns are compared with the auditor's own records. With
no cloud or faults, and generated fleets and due times, a small plot's cell is missed only if no
pass could have delivered it, both at its due time and at the end. Each of those runs both with
backups and without.

Rehearsals are compared with real runs. Where nothing is left to chance, they deliver the same cells
at the same times, with or without backups. On rough networks, they have about as many
unacknowledged strips on board, singly and in batches, and as many reports on their way. After a
silence, their contacts have each fate as often. On generated networks, a contact that the desk
knows got through really did, and doesn't fail in a rehearsal. That forecasting doesn't alter the
campaign (10) is tested too, and a forecast is given nothing but the desk and the odds.

Generated maps are read just as they were drawn, or refused at their first bad row (9). A script
compares the processor time of idle days, early and late in a year and on several maps.

Example tests cover each option's setting and unit, the odds and delays of the faults, the orbits
and the clouds, finishing the orders on a rough network, the forecast, reading orders, the wording
of the bulletins, the log and the closing account, and that `--deliveries` changes nothing else
that's printed.

## What's checked at run time
A timetable's passes have to be in order of time, which the proof of planning relies on. That,
indexes and overflow are checked at run time where the compiler hasn't ruled out a mistake. The
proofs are about calls that return, so they don't rule out a panic.
