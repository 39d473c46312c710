# Passing On Cloudy Ground

This program simulates a tasking desk that has promised clear pictures of some farming regions, and
the satellites that take them. Clouds spoil many of the pictures, and the desk can only rarely reach
a satellite, over a link that loses, delays and repeats messages. You give it the orders, and it
shows what gets delivered, which orders are likely to be late, and how much effort is duplicated.

The ground is a grid of **cells**, and an **order** asks for some of them by a due time.
- A **pass** is one flight of a satellite over the map. Each satellite makes one every two to three
  hours, and can reach only a band of the map's columns in it.
- A **strip** is the rectangle of cells that a pass pictures. A pass takes one strip at most, which
  is as wide as its satellite's camera. A strip that the desk has given to a pass is a **booking**.
- A **contact** is the few minutes, every few hours, in which a satellite can hear the desk's
  commands and send its reports.

The desk books each pass for the most valuable strip in its reach. A cell is **delivered** once the
desk has a report of a clear picture of it. Cells that were cloudy, or whose report is too long in
coming, are cut into new strips for later passes. The whole run is called a **campaign**.

## An example
The file `orders/farms.txt` has two orders. Each wheat cell is worth 3 and is due in 16 hours, and
each barley cell is worth 5 and is due in 8. The map shows where they are.

    # order LETTER VALUE DUE NAME
    order w 3 16 Wheat
    order b 5 8 Barley
    map
    wwww...bb
    wwwww.bbb
    .www..bb.

Build the program, and run a campaign of 16 hours, with a bulletin every 8 and a bill at the end:

    stet build
    tmp/main orders/farms.txt --seed 2 --hours 16 --every 8 --deliveries

The same orders and options always print the same run, which here is:

    a-z waiting   ~ was cloudy   + booked   ? flown but unconfirmed   # delivered   . not ordered

    == 0h00: 0 of 19 cells delivered ==
      wwww...bb
      wwwww.bbb
      .www..bb.

         order   value  delivered    due  standing
      w  Wheat       3       0/12  16h00  ENDANGERED (on time in 11/20)
      b  Barley      5        0/7   8h00  ENDANGERED (on time in 5/20)

    == 8h00: 13 of 19 cells delivered ==
      ?##+...#?
      ###+#.##?
      .##+..##.

         order   value  delivered    due  standing
      w  Wheat       3       8/12  16h00  ENDANGERED (on time in 10/20)
      b  Barley      5        5/7   8h00  ENDANGERED (on time in 0/20)

    == 16h00: 19 of 19 cells delivered ==
      ####...##
      #####.###
      .###..##.

         order   value  delivered    due  standing
      w  Wheat       3      12/12  16h00  done at 14h17
      b  Barley      5        7/7   8h00  done late, at 9h09

    == Deliveries: 19 cells, worth 71 ==
      confirmed  flown  pass  order  cells  worth
           5h09   4h33     8      w      1      3
           5h09   4h33     8      b      2     10
           5h10   2h00     4      w      7     21
           7h17   5h27    10      b      3     15
           9h09   7h06    13      b      2     10  late
           9h15   5h38    11      w      3      9
           9h49   5h58    12      w      0      0
          13h10   9h39    18      w      0      0
          14h17  10h32    20      w      1      3

    == Duplicated effort: 21 of 40 clear looks at ordered cells ==
      -442...2-
      --322.32-
      .23-..32.
      Clear looks at each cell: - is one, and * is ten or more.

      19  first clear look
      15  under cloud
       7  duplicate: known to be delivered, but inside the best strip
       2  duplicate: already pictured, but the report hadn't come
      12  duplicate: overlapped a strip that was still to be flown

    == Passes: 32 ==
      10  took a picture that was wanted
       0  took one in spite of a cancellation
      19  took none
       3  haven't reported
      Passes given new work after an acknowledged cancellation: 0

    == Network ==
                sent  lost  late  echoed
      commands    71    17     0       3
      replies     88    27    21       3

Each **bulletin** has a map, whose marks the first line explains, and the standing of each order. To
forecast an order, the desk **rehearses** the rest of the campaign 20 times, from what it has heard,
with made-up clouds and faults. An order is endangered if at least a quarter of the rehearsals miss
it. The fleet and the rehearsals both stop at `--hours`, so an order that's due later than that
reads `done by 24h00 in 17/20`, with the campaign's end in place of `on time`.

After the last bulletin comes the closing account. It has the bill, if you asked for it, and a map
of the cells that were pictured more than once, with the causes. It then counts the passes and the
messages.

## Writing orders
Each order has a line with a letter from a to z, a value for each of its cells, a due time in hours,
and a name. Then comes the line `map`, and a row of text for each row of cells. A cell is its
order's letter, or a dot if nobody has ordered it. Each row has to be as long as the first, and to
begin with the same spaces and tabs.

Before `map`, lines that begin with `#` are comments. After it, a comment begins with `#`, a space
and some text, and any other line that begins with `#` is refused. The program exits with 1 for a
mistake in the orders, and with 2 for a bad option or a file that it can't read.

## Other things to try
With no file, the program runs a larger built-in example, the valley of `orders/valley.txt`.

    tmp/main                              # three days over the valley
    tmp/main --clouds 70 --loss 50        # worse weather, and a worse link
    tmp/main --late 80 --patience 0       # an impatient desk duplicates more work
    tmp/main --backups abe                # idle passes give three orders a second chance
    tmp/main --log | grep 'pass 42:'      # one pass's messages, with a cancellation
    tmp/main --help                       # every option, with its range and its default

### The bill
With `--deliveries`, as in the example, the closing account begins with the bill. Each reported
picture has a line for each order with a clear cell in it, in the order that the desk first heard
the reports. `confirmed` is when it heard, `flown` is the time of the pass, and `pass` is its number
in the log. `worth` is `cells` times the order's value. A line that's confirmed after its order's
due time is marked `late`, and is worth the same.

**A cell is billed once,** with the first clear picture of it that the desk hears of. So `cells`
leaves out those that an earlier line has, and is 0 for a picture that adds nothing. The total is
the number of cells that the closing bulletin calls delivered.

### Backups
`--backups LETTERS` names the orders that get a second chance. A pass with nothing else to do then
pictures their cells again, in case the pass that's booked for them meets cloud. It does so only if
it can report in time. A backup becomes an ordinary booking if its strip is needed after all, and is
canceled if there's time to send other work that no pass is booked for.

The maps show `&` for a backup that's still to be flown, and the log adds `(backup)` to its capture.
The closing account counts the backups' pictures, the cells that they delivered and their
duplicates. It leaves out those that became ordinary, so it doesn't show all that backups gain.

Here's what they gain and cost on the valley, over seeds 1 to 1000:

| `--backups` | Orders on time | a   | b   | c   | d   | e   | Duplicates a run | Commands a run |
|-------------|----------------|-----|-----|-----|-----|-----|------------------|----------------|
| not given   | 55%            | 43% | 39% | 56% | 92% | 44% | 137              | 474            |
| `abe`       | 61%            | 59% | 44% | 55% | 90% | 54% | 161              | 503            |
| `abcde`     | 65%            | 59% | 44% | 70% | 96% | 54% | 178              | 527            |

An order that isn't named can lose a little, since a pass with a backup gets other work only once
its cancellation is acknowledged. The valley also takes up to about twice as long to run.

## Limits
Some campaigns are slow, and rehearsals take most of the time. These times are from one machine, so
go by their ratios.
- **Large maps are slow.** The valley takes under a second, and 200 by 200 cells with 20 satellites
  take about 40 seconds, so lower `--rehearsals` for a large map.
- **Tall maps and long contacts are slow.** One order of 10 columns by 1000 rows takes 29 s, and
  1000 by 10 takes 0.5 s. `--contact-minutes 60` takes the valley from 0.2 s to 1.7 s.
- **Orders that stay open for weeks are slow.** A month on a dead network takes a minute or two, so
  lower `--rehearsals` or raise `--every`.
- **Idle days aren't free.** Once every cell is delivered, each further day costs about the same,
  whatever the map, and a year of 100 satellites that are always in contact takes about 15 seconds.
  Later days cost more only if a `--max-delay` of months keeps reports waiting for their receipts.

The options and the simulation have these limits:
- **The last of a repeated option wins,** with no warning. So `--backups a --backups b` means just
  `b`, and you need `--backups ab` for both.
- **A repeated command waits for a contact,** even past `--max-delay`, since a satellite hears
  nothing between its contacts.
- **Only the weather and the link go wrong.** The desk and the satellites don't crash or lie, and
  their clocks agree.

A forecast is an estimate. Take an order that depends on one satellite's daily contact: over 2000
seeds, 166 runs say 5/20 or less. They say 3.9% on average, and 4.2% of them are on time. But:
- **Twenty rehearsals are a small sample.** An 85% chance reads 15/20 to 19/20 about nine times in
  ten, and now and then 12/20. Raise `--rehearsals` for a closer figure.
- **A reply doesn't say which contact carried it.** If several could have, it vouches for none of
  them, so a rehearsal may have them all fail. An answer that comes during a contact makes it
  likelier that the contact worked, but only by rough odds.
- **Some clues aren't used:** just when a late reply came, how long an answered message went
  unanswered, and the silence after a stray copy of a command. They matter most with a high
  `--loss`, where a forecast can be too gloomy or too hopeful.

## What's proved
The compiler proves the statements below for every input, when you run `stet prove`. In short, a
cell is delivered only by a report of a clear picture, and counts once. A new booking is for the most
valuable strip in its pass's reach, and a pass gets no other work until its cancellation is
acknowledged.

The numbers are those of the rules in NOTES.md, which has the exact definitions. Roughly, a cell's
*outstanding value* is its order's value, unless it's delivered or another booking holds it. Its
*backup value* is what it's worth to a backup. A *free* pass has no booking, and it's *spare* if
nothing in its reach has outstanding value.

These are proved of the desk's plans:
- **Planning (3).** In each minute of contact, the desk reviews just that satellite's passes over
  the next two contact periods, earliest first. A free pass gets a strip with the greatest
  outstanding value in its reach, and is spare only if no strip has any. Which of two equal strips
  wins is only tested.
- **No cell is forgotten (6).** The desk calls a pass spare only if each ordered cell in its reach
  is delivered or has an ordinary booking. A booking no longer counts `--patience` hours after its
  pass. That the orders get finished depends on the weather and the network, and is only tested.
- **No waiting for a late picture (7).** If a pass can report in time for an order, a booking that
  can't doesn't lower what that order's cells are worth to it. The same goes for reporting before
  the fleet stops, even if the order is overdue. The pass may still be sent to a dearer strip.
- **Backups (8).** Only a spare pass is given a backup. It gets a strip with the greatest backup
  value in its reach, and stays idle only if no strip has any. So each new backup has an undelivered
  cell of a named order that it's in time for. No backup lowers a cell's outstanding value. A backup
  becomes ordinary just when NOTES.md says, and an ordinary booking never becomes a backup.
- **Canceling (4).** A review cancels a strip of either kind just when NOTES.md says. The pass gets
  no other strip until the desk hears that very cancellation acknowledged, and none after its
  report.

These are proved of the messages:
- **Sending.** Each review sends the pass its strip or its cancellation, unless that's been
  acknowledged. The desk sends no command that isn't booked, and a receipt only for a pass that has
  reported.
- **Obeying.** A message is applied only to the pass that it names. Until a pass is flown, its
  satellite loads any newer strip that it hears of, drops a canceled one, and says so.
- **Contact (5).** A satellite's commands don't change while it's out of contact.
- **Pictures.** A pass pictures the strip that's loaded, and calls clear just the cells that are
  clear at the time of the pass. A satellite reports each picture that it still has. That it keeps
  the picture until the desk's receipt comes, and that each report gets a receipt, are only tested.
- **Agreement (4).** However messages are lost, repeated or reordered, a satellite never holds or
  pictures a strip other than the one that the desk has booked or is canceling. A pass takes one
  picture at most, and every report gives just that picture. A strip that the desk takes to be
  accepted is on board, or has been pictured. This is proved of one pass, in `handshake`, which
  joins the real `booking` and `slot` by a network of its own.

These are proved of the desk's records:
- **Delivery (1, 2).** Nothing is delivered at the start. A pass's first report delivers the ordered
  cells that it calls clear, and nothing else delivers any. No delivery is taken back or has its
  time changed. An order isn't recorded as finished until each of its cells is delivered.
- **Filing.** That first report's picture is filed with when it came, whether it was a backup or
  being canceled, and how many cells it delivered.
- **Billing (2).** In the list that the bill is printed from, each order has each of its delivered
  cells just once, and no other cell. A cell is listed with a reported picture that shows it clear,
  and the time of that picture's first report. That it's the first such picture, the order of the
  lines, and the lines with no cells are only tested.

All of those proofs stop at the same places. These are only tested:
- **What goes in:** reading the orders and the options, including the letters of `--backups`, and
  making the timetable and the clouds.
- **What's printed:** the maps, the bulletins, the forecasts, the log and the closing account. That
  includes every column of the bill, and its totals.
- **The simulation:** that it flies each pass on time, calls on the desk in each minute of contact,
  and carries messages as `handshake` assumes, without making any up.
- **A few short definitions** that the claims share with the code, such as whether a strip has a
  cell, whether a pass has been flown, and which strip the desk is counting on.

## What's only tested
An independent auditor watches whole campaigns, with generated weather, faults and fleets. For each
minute, it works out every command and receipt that the desk has to send, and every picture that has
to be taken, and counts the replies. So it covers what the proofs leave out: that the simulation
flies each pass, calls on the desk in each minute of contact, and hands each message to a link. The
closing accounts and bills of 20 rough campaigns are compared with the auditor's own records. With
no cloud or faults, and generated fleets and due times, a small plot's cell is missed only if no
pass could have delivered it, both at its due time and at the end. Each of those runs both with
backups and without.

Rehearsals are compared with real runs. Where nothing is left to chance, they deliver the same cells
at the same times, with or without backups. On rough networks, they have about as many
unacknowledged strips on board, singly and in batches, and as many reports on their way. After a
silence, their contacts have each fate as often. On generated networks, a contact that the desk
knows got through really did, and doesn't fail in a rehearsal. That forecasting doesn't alter the
campaign (10) is tested too, and a forecast is given nothing but the desk and the odds.

Generated maps are read just as they were drawn, or refused at their first bad row (9). A script
compares the processor time of idle days, early and late in a year and on several maps.

Example tests cover each option's setting and unit, the odds and delays of the faults, the orbits
and the clouds, finishing the orders on a rough network, the forecast, reading orders, the wording
of the bulletins, the log and the closing account, and that `--deliveries` changes nothing else
that's printed. Another runs this page's example, and compares all that it prints.

## What's checked at run time
A timetable's passes have to be in order of time, which the proof of planning relies on. That,
indexes and overflow are checked at run time where the compiler hasn't ruled out a mistake. The
proofs are about calls that return, so they don't rule out a panic.

## The code
The code is in `src/`, and `stet test --scripts` runs all of the tests.
- **The desk** is `planner`, whose parts value cells, review bookings, send commands and file
  reports. It keeps a `booking` for each pass and a `ledger` of deliveries, and `cutting` chooses
  its strips.
- **A `satellite`** has a `slot` for each pass. It shares only `messages` and the `timetable` with
  the desk.
- **The world** is `simulation`, which joins the desk to each satellite by a `link`, under a `sky`.
- **The output** comes from `bulletin`, `forecast`, `effort`, `billing`, `summary` and `journal`.
- **A rehearsal's past** is made up in `past`, which says how `silence`, `fates` and `logbook` fit
  together.
- **Some modules are only for checking.** `situation` states the planning rules for the claims, and
  `promises` proves what follows from them. `handshake` is the worst network for one pass, and
  `auditor.tests` watches whole campaigns. Keep these apart from the code that they check.
- **A module's tests** are beside it, and share `fixtures.tests`. Those in `end_to_end/` run the
  whole tool, with a file for each behavior. The scripts in `test/` run the built program.
