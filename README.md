# Passing On Cloudy Ground

A tasking desk has promised clear pictures of some farming regions. It divides them into strips for
a fleet of simulated satellites, subtracts the clear cells that they report, and recuts what's left
for later passes. It can reach each satellite for only a few minutes every few hours, over a link
that loses, delays and repeats messages.

    stet build                            # writes tmp/main
    tmp/main                              # three days over the built-in valley
    tmp/main --clouds 70 --loss 50        # worse weather, and a worse link
    tmp/main --late 80 --patience 0       # an impatient desk duplicates more work
    tmp/main --log | grep 'pass 42:'      # one pass's messages, with a cancellation
    tmp/main orders/valley.txt --seed 2   # orders from a file
    tmp/main --help

Every twelve hours it prints a coverage map and the state of each order. Here's part of one:

    == 12h00: 134 of 290 cells delivered ==
      ....?++#+##.............++#####.............++..
      ..#??++######.........##++#~##+++.........#####.
      .##??++######?.......###++#####+++~......######.

         order                value  delivered    due  standing
      a  Alder wheatlands         3      32/91  48h00  ENDANGERED (on time in 9/20)
      d  Delta rice               2      18/59  72h00  on track (on time in 17/20)

`#` is delivered, `+` booked, `?` flown but unconfirmed, `~` cloudy when last seen, and a letter is
waiting. To find the endangered orders, the desk rehearses the rest of the campaign 20 times, from
what it has heard, with made-up clouds and faults. The run ends with a map of the duplicated effort
and its causes. The same options always print the same run.

Rehearsals take most of the time. The valley takes under a second, and 200 by 200 cells with 20
satellites about 40 seconds, so lower `--rehearsals` for a large map.

## Orders
Each order has a letter, a value for each of its cells, a due time in hours, and a name. Lines that
begin with `#` are comments. The program exits with 1 for a mistake here, and with 2 for a bad
option or a file that it can't read.

    order a 3 48 Alder wheatlands
    order b 5 36 Bramley orchards
    map
    .aaa...bb
    aaaa..bbb

## The code
- The nodes: `planner` is the desk, with a `booking` for each pass, a `ledger`, and `cutting` to
  choose strips. A `satellite` has a `slot` for each pass. They share only `messages` and the
  `timetable`.
- The world: `simulation` joins them by a `link` each, under a `sky`.
- The output: `bulletin`, `forecast`, `effort`, `summary` and `journal`.

## What's proved
- The desk starts with nothing delivered. A reply delivers cells only if it's the first report of
  its pass, and then just the ordered cells that it calls clear. A cell that's already delivered
  keeps its one entry, and planning delivers nothing.
- When the desk reviews a free pass, it picks a strip within reach whose outstanding value no other
  such strip beats, and picks none only if none is worth anything. A cell has its order's value
  unless it's delivered or another pass still holds it. Looking up a cell's order, and choosing
  which passes to review, are only tested.
- A pass that's being canceled is sent no other strip, and stays so until the desk hears that very
  cancellation acknowledged, or the pass's report.
- However messages are lost, repeated or reordered, a satellite never holds or pictures a strip
  other than the one that the desk has booked or is canceling. A pass takes one picture at most,
  and every report gives just that picture. `handshake` proves this of one pass, using the real
  `booking` and `slot`. That each message reaches the right pass is only tested.
- A link hands a satellite no commands outside its contacts. Working out when those are is only
  tested.

## What's only tested
An independent auditor watches whole campaigns, with generated weather, faults and fleets, and
checks each event against rules 1 to 5 in NOTES.md, including that reported cells really were
clear. Example tests cover passing on cloudy and unconfirmed cells, finishing the orders on a rough
network, when to cancel, the forecast, the tally of effort, reading orders, and the bulletins.
Indexes and overflow are checked at run time where the compiler hasn't ruled them out.
