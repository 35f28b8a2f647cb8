# solar-room

Finds how much more rooftop solar a branching power line can take. It solves the line's voltages
for every hour of a year, answers the waiting applications in order, and reports the room that is
left on each street.

    stet build -o tmp/solar-room
    awk -f example/year.awk > example/village/hours.csv    # a made-up year
    tmp/solar-room example/village

```text
Modeled 8,760 hours at 13 nodes fed from substation, with voltage limits of 0.95 and 1.05 pu.

Application  Node      Asked kW  Approved kW  Limiting hour     Limit
A-101        elm-1           12           12
A-102        elm-3           15           15
A-103        mill-2          30           30
A-104        market-1        60           60
A-105        elm-3           25           18  2027-06-10 12:00  high voltage, 1.05016 pu, at elm-3 (line E3)
A-106        mill-1          40           32  2027-06-10 12:00  overload, 100.37%, on transformer T2

Street      Weakest node  Room kW  Limiting hour     Limit
Elm Street  elm-3               0  2027-06-10 12:00  high voltage, 1.05049 pu, at elm-3 (line E3)
Market Row  market-2           26  2027-06-10 12:00  high voltage, 1.05000 pu, at elm-3 (line E3)
Mill Lane   mill-2              0  2027-06-10 12:00  overload, 100.36%, on transformer T2
Streets share equipment, so their rooms don't add up.

With the approvals       Value  Hour              Where
Highest voltage     1.04970 pu  2027-06-10 12:00  elm-3 (line E3)
Lowest voltage      0.99032 pu  2027-12-17 19:00  mill-2 (line M2)
Heaviest loading        98.70%  2027-06-10 12:00  transformer T2
```

The limit is what *one more* kilowatt would break, in the hour that would be furthest beyond it. A
street's room is what one more application could have at any node of that street.

| Option | |
|-|-|
| `--substation NODE` | The node that feeds the rest, by its exact name, if it isn't first in nodes.csv |
| `--min-voltage 0.95`, `--max-voltage 1.05` | The range allowed at every node but the substation, per unit |
| `--hour "2027-06-10 12:00"` | Also show every node's voltage and loading in that hour |
| `--flexible PERCENT` | Also make flexible offers that lose at most this much of their energy. It's above 0 and below 100 |
| `--schedule` | Print the offers' hours off in place of the report. It needs `--flexible`, and can't go with `--hour` |
| `--withdrawn NAME` | Take away the approval of the application with this exact name. It may be given many times |

It exits with 0 after a report, 1 if the network fails without any new solar (then nothing is
approved), 2 for bad input, and 3 if the report couldn't be written, or 141 if that's because a pipe
was closed. If its own last check fails, which would be a bug, it prints no report and exits with
101.

## Flexible offers
An application that was cut may be able to have more, if it's switched off for a few hours a year.

    tmp/solar-room example/village --flexible 5

That prints the same report, and then:

```text
Flexible offer  Node    Extra kW  Hours off  Lost kWh   Lost  With 1 kW more  Limiting hour     Limit
A-105           elm-3          7         59     334.3  4.02%                  2027-06-10 12:00  high voltage, 1.05520 pu, at elm-3 (line E3)
A-106           mill-1         8         37     244.4  2.57%                  2027-06-10 12:00  overload, 111.97%, on transformer T2
Approvals come first, so a later one can shrink these offers.

With the offers        Value  Hour              Where
Highest voltage   1.05000 pu  2027-06-15 11:00  elm-3 (line E3)
Lowest voltage    0.99032 pu  2027-12-17 19:00  mill-2 (line M2)
Heaviest loading      99.99%  2027-07-07 11:00  transformer T2
```

Each application that was refused a whole kilowatt gets an offer, in the order of the queue. In each
sunny hour, an offer is on just if the hour passes with every approval, the earlier offers that are
on in it, and itself. Its loss is the share of all `sun` that falls in its hours off. Its size is
all that was refused if that loss is allowed, and otherwise one at which one more kilowatt would
lose too much. The limit is what it would break in its worst hour off. With `--hour`, a last table
shows every node with the offers that are on in that hour.

    tmp/solar-room example/village --flexible 5 --schedule

```text
application,hour,lost_kwh
A-105,2027-04-30 11:00,5.439
A-105,2027-04-30 12:00,5.586
...
```

A network that already fails gets no offers. Its schedule is just the header, with the reason on
standard error, and the exit code is 1.

## Withdrawals
If an applicant drops out after the whole queue has been answered, leave its row in
applications.csv, since deleting it can change the others' answers.

    tmp/solar-room example/village --withdrawn A-103

```text
Application  Node      Asked kW  Approved kW  Limiting hour     Limit
A-101        elm-1           12           12
A-102        elm-3           15           15
A-103        mill-2          30            0                    withdrawn, gave back 30 kW
A-104        market-1        60           60
A-105        elm-3           25           18  2027-06-10 12:00  high voltage, 1.05016 pu, at elm-3 (line E3)
A-106        mill-1          40           32  2027-06-10 12:00  overload, 100.37%, on transformer T2

Street      Weakest node  Room kW  Limiting hour     Limit
Elm Street  elm-3               0  2027-06-10 12:00  high voltage, 1.05018 pu, at elm-3 (line E3)
Market Row  market-1           54  2027-06-10 12:00  high voltage, 1.05000 pu, at elm-3 (line E3)
Mill Lane   mill-2             30  2027-06-10 12:00  overload, 100.36%, on transformer T2
...
```

The queue is first answered as if nobody had withdrawn. Then those who remain have a second turn, in
order, each asking for what it was approved, on top of the earlier ones that remain. One that keeps
its size keeps its row, with the limit that it met at its first turn.

**A withdrawal can cut a later approval.** One roof's solar can raise the voltage at the others,
which lowers their current, and a later approval may have fitted only with that help. It's cut even
if still later solar would make up for the loss. Its row has the limit that it met at its second
turn:

```text
A-1          field       800            0                 withdrawn, gave back 800 kW
A-2          depot       400          289  12:00          overload, 100.23%, on transformer T2, cut from 295 kW
```

The rooms, the extremes, the table of `--hour` and the offers are for the sizes after the second
turn. What was cut counts as refused, for an offer, and a withdrawn application gets no offer. A
name that isn't in applications.csv is refused. A network that already fails prints what it would
without the option.

Each run starts from the first answers. So withdrawing another application can undo a cut, though
nobody ever has more than with no withdrawals.

## The input
A study is a folder of six CSV files in UTF-8, with header rows. Other columns are ignored.

| File | Columns | |
|-|-|-|
| nodes.csv | `node,kv,street` | `kv` is the nominal line-to-line voltage, in kilovolts. `street` may be blank. The first node is the substation, unless `--substation` names another. |
| lines.csv | `line,from,to,r_ohms,x_ohms,amps` | `from` is the substation's side. Ohms and rated amps are for one phase. |
| transformers.csv | `transformer,from,to,kva,r_percent,x_percent,tap` | A `tap` of 1.025 raises the `to` side by 2.5%. The impedance and the rating apply on that side. |
| loads.csv | `node,kw,kvar,shape` | A load draws its kW and kvar times the column of hours.csv that `shape` names. For metered data, give each load its own column. **Existing solar is a negative `kw`** with the shape `sun`. |
| hours.csv | `hour,sun,source_pu`, and the shapes | `hour` is any label. `sun` is the kW that each approved kW produces. `source_pu` is the substation's voltage. |
| applications.csv | `application,node,kw` | In the order of the queue. |

A line or transformer whose `to` is the substation is refused. So is a street that differs from an
earlier one only in the case of the letters A to Z. Names of other kinds are compared exactly.

A `kv` above 200 is refused at any node but the substation, since it's likely to be in volts. The
message gives the first such line.

A quoted cell has to end on the line where it starts, even in a column that's ignored, and is
refused at that line if it doesn't. Otherwise two ditto marks would hide the rows between them.

The model is balanced three-phase, with constant-power loads, fixed taps and new solar at unity
power factor. Powers are totals for the three phases.

## Limits of the answers
- **An hour has to be 1e-6 inside each limit.** So a substation that's held at exactly the highest
  voltage can fail the network, as it does beside an unloaded node or a switch with no impedance. A
  limit such as `--max-voltage 1.05001` gets past that.
- **Only the given hours are checked.** On a very reactive line, the voltage can rise with output
  and then fall. So with less than a year, a size or a room there can be unsafe at lower output.
- **Any 8,760 rows count as a year,** even if they're quarter hours. With fewer, only the report
  has a warning, and the schedule doesn't.
- **Asking for more can get less,** and a request that's within a street's room can be cut. That
  happens on very reactive lines, and on ordinary ones too once a farm has been cut for voltage,
  since a size can then fail while a larger one passes.
- **Loads are taken as written.** One that's listed twice counts twice, and existing solar without
  its minus is a load. Either can make the approvals too large.
- **The phases are taken to be balanced.** Roofs that are crowded onto one phase raise its voltage
  by more than is reported.
- **Any difference but the case of A to Z makes another street,** with a room of its own. So
  `Elm St` isn't `Elm Street`, and `École` isn't `école`. Check the report's list of streets.
- **Rooms ignore offers.** A street's room is what's left after the approvals alone, and solar that
  takes it up can switch the offers off in more hours.
- **A later application's approval can shrink an earlier offer,** since all the approvals come
  first. So an offer and its schedule hold only for the queue that they were worked out from.
- **An application that's added to the queue doesn't get the kilowatts that a withdrawal freed,**
  though the rooms show them. For that, start a new queue, with the remaining approvals as existing
  solar.

## How it works
Each SIMD lane solves one hour. It sums currents toward the substation and passes voltage drops back
outward, until they agree. src/flow.stet does that for eight hours in double precision, until no
voltage moves by more than 1e-7 pu, and an hour that hasn't converged after 50 sweeps fails.
src/search.stet finds a size by solving every sunny hour that way. Those two define every answer.

Nearly all of that work is skipped, wherever bounds show what it would find. A call that's too close
for the bounds goes to the solver.

| Job | How |
|-|-|
| Solve the year with the approvals | Every hour is swept in single precision, sixteen at a time, with a bound on the error (rough.stet). Only those that may hold an extreme are solved in full (survey.stet). |
| Rule hours out of a search | An hour that repeats an earlier one is left out (year.stet). One sweep clears the hours that pass with any solar in a range (screen.stet). |
| Try a size in the few hours left | A *sketch* has tight bounds on every limb of the tree (sketch.stet, beyond.stet), so a trial looks only at the path to its node (probe.stet). |
| Find the sizes | finding.stet narrows one down, for the applications (queue.stet) and the streets (rooms.stet). |
| Find a size that the bounds can't narrow down | It takes the plain search's own route, without the hours that the screen clears (retrace.stet). Streets take it together, and share sketches (laps.stet). |
| Name each limit | It's read off the bounds if they fix every printed digit (glimpse.stet), and else solved (reasons.stet). |
| Check some of them | The solver confirms up to 32 of the cuts and rooms (audit.stet). |
| Try the size of an offer | The screen clears most hours, and the solver takes the rest, each with the offers that are on in it (offers.stet). |
| Read hours.csv | In parts on all cores, with short decimals kept in two bytes each (hours_file.stet). |

These are for a year of the suburban feeder that test/feeder.py writes, on four cores with AVX-512.
With only AVX2 they take about 1.7 times as long.

| Nodes | Applications | Loads | Time | Memory |
|-|-|-|-|-|
| 2,201 | 150 | 12 shapes | 22 ms | 13 MB |
| 2,201 | 500, half of them cut | 12 shapes | 23 ms | 13 MB |
| 2,201 | 150 | 2,000 meters, in 105 MB | 39 ms | 58 MB |
| 22,001 | 5,000, most of them cut | 12 shapes | 0.24 s | 65 MB |

Sizes take longer once a farm or some full transformers have used up a limit, since a kilowatt then
hardly moves it, and many calls are too close for the bounds. These are for a year of the studies
that test/radial.py writes.

| Study | Time |
|-|-|
| 4,802 nodes, after a farm is cut | 0.9 s |
| The same with 9,602 nodes | 8 s |
| 8,002 nodes, with 200 full transformers and the trunk named as 81 roads | 1 s |
| The same with 800 roads | 4 s |
| The same with clipped sun, so that hundreds of hours tie, and 81 or 800 roads | 6 or 16 s |
| 200 random studies of 4,802 nodes, with up to 805 applications | 0.3 s for the median, and under 6 s for all but one, which takes 10 s |
| The slowest of those, which have clipped sun or repeated days, with a farm withdrawn | up to 16 s |

The bounds need a network that's well clear of voltage collapse, even at its lowest allowed voltage.
Without that, the solver does more of the work. At limits of 0.5 and 1.5, the suburban feeder's
first row takes 4 s. Time also grows much faster than the input in these cases:

| Study | Time |
|-|-|
| The suburban feeder's second row, with hundreds of hours that differ by only 1e-7 | 1 s |
| One chain of 4,000 nodes, with 1,000 applications | 8 s |
| One node that feeds 8,000 others, with 2,000 applications | 5 s |
| Its last row, with one approval withdrawn, so that most streets have a little room | 5 to 20 s |

Offers take far longer than approvals, since each size that's tried is solved in every hour that's
near a limit. At `--flexible 5`, the suburban feeder's second row takes 1.5 s, or about 20 s if the
screen clears nothing, and 27 s if every application asks for 1,000 kW. A feeder of 8,801 nodes with
2,000 applications takes 46 s, and the last row takes more than three minutes.

An hour takes four times the memory if its line has quotes, or its values don't all fit a range such
as -32.767 to 32.767.

## What's proved, and what's tested
The proofs are about the answers behind a report or a schedule, which come from `plan.assess` and
`offers.assess`. They don't promise that a run prints one: it may be refused, or be very slow.

They also take the study as it was read. That it matches the files, down to which nodes are on each
street, is only tested, apart from the rules below on the substation and on street names.

An hour *passes* only if the solver converges in it, with every value inside its limit, and it does
pass if they're all 2e-6 inside. So a value that *fails* or *breaks a limit* may be on the limit, or
a hair inside it. That the solver matches the physics is only tested.

**Proved:**
- Each application gets one answer, in order: whole kilowatts, and no more than it asked for.
- The voltage limits are those of the options.
- A network that's read has its source at the node that `--substation` names, or else at the first
  in nodes.csv. Refusing a line that's written backward is only tested.
- No two streets in the answers differ only in the case of A to Z. That such a study is refused, at
  the right line, and that no other is refused for its spelling, is only tested.
- The solar that's modeled at each node is exactly what remains approved there.
- A withdrawn application has 0 kW among the answers, and no offer. Just those that are named are
  withdrawn, and a name is refused just if no application has it.
- Every hour is listed as sunny or dark, and new solar makes no difference in a dark one. The
  double-precision solver gives an hour the same answer in any lane, beside any other hours.
- An hour that's left out as a repeat passes if the one that it repeats does.
- An hour that the solver is given never passes if it doesn't converge, and is never overlooked if
  it fails. Most hours are cleared by bounds instead, and for those, see the next list.
- If the report says that the network already fails, then it does, in that hour and at that
  equipment, and nobody gets an approval, any room or an offer.
- With `--flexible`, each application that was cut and isn't withdrawn gets one offer, in order, of
  no more than it was refused. The approvals and rooms are worked out without the offers.
- No offer loses more than is allowed. It's off only in sunny hours that fail with it, on top of the
  approvals and the earlier offers that are on. Its limit is what it would break in one of them.

**Proved if the bounds that the run used were right.** Bounds are the shortcuts that spare the
solver most of its work, and they aren't proved. src/bounds.stet says what is assumed of each of the
four kinds: the rough solver's *estimates*, the *screen*, a probe's *verdicts* and the *glimpses* of
a limit.
- If anything is approved, every hour of the year, sunny or dark, passes with all the approvals
  that remain. This needs only the estimates. It holds because the program checks it on every run,
  and that check is proved to keep every hour that doesn't converge, and one that fails if any does.
- If a network already fails, in any hour, its report says so, and it gets nothing. The rest of this
  list is about the other networks.
- At each turn, a size above 0 passes all year on top of the earlier approvals: all of them at its
  first turn, and those that remain at its second.
- An application is cut only if one more kilowatt would break a limit at that turn. A row's limit is
  from the last turn that cut it, and is broken in the hour and at the equipment that are named,
  with the value that's shown.
- At both turns, each size is the one that the plain search, which uses no bounds, gives after the
  earlier approvals. So neither a later application nor its withdrawal changes an earlier approval.
- Whoever withdraws, nobody has more than if nobody had. That size is the one that a row says was
  given back, or cut from.
- A street's room passes all year at each of its nodes. One more kilowatt at the weakest breaks the
  limit that's named, unless the room is the search's ceiling.
- An offer above 0 is off in every sunny hour that would fail with it. It's all that was refused if
  that loss is allowed, and otherwise one more kilowatt would lose too much. With the same
  approvals, a later offer changes neither the size nor the hours off of an earlier one. These need
  only the screen.

That's about the sizes in the report, and one kilowatt more. Nothing says that every smaller size
passes, or that every larger one fails, and beside a farm or on a very reactive line that may not be
so.

**Checked on every run:** besides the whole year, up to 32 of the cuts and rooms go to the
double-precision solver, with no bounds involved. Each has to pass at its weakest node in the hour
that's named, and one more kilowatt has to break just the limit that's named. That doesn't cover
their other hours or nodes, or the rest of a longer report. With `--flexible`, that solver also
takes every hour of the year, with the approvals and the offers that are on in it, and each has to
pass. That check is proved to leave no hour out.

**Only tested:**
- **The bounds.** Each kind is compared with the solver on ordinary networks, deep trees and studies
  with extreme values, and on many of the calls that other tests make. That includes giving each
  hour one of the sixteen single-precision lanes.
- That a limit names the *worst* of the hours that fail, and that a later application doesn't change
  which. That a room and its weakest node are the plain search's, and that the table of extremes is
  right. The whole assessment is compared with a plain one (src/plain.tests), on random studies of
  up to 160 nodes, 400 hours or 200 applications, and with six saved reports at full size and 60
  of 1,802 nodes.
- That an offer's limit is that of its *worst* hour off, and that the tables with the offers and the
  schedule show what was found. The offers are compared with their rules, an hour at a time, on
  random studies, and with one saved report at full size.
- That a withdrawal of a known name gets a report. That it changes the limiting hour or limit of no
  application that keeps its size, and nothing in the report of a network that already fails.
  Withdrawals are compared with the plain assessment, and checked with the two separate solvers.
- That the program finishes, and that its own checks never stop it.
- The solver's voltages and currents, and its test for convergence. They are compared with closed
  forms, with the published 33-bus feeder of Baran and Wu, and with two separate plain solvers.
- Reading the files, the quick way and the plain, which includes refusing volts and open quotes.
  Wording the report, and the tables of `--hour`.
