# solar-room

This command is for engineers who answer applications for rooftop solar. Too much solar on a power
line pushes the neighbors' voltage too high, or overloads a line or a transformer. Given a branching
line, its loads and a year of sunshine, the command works out the voltages and currents in every
hour. It answers the waiting applications in order, and reports the room left on each street.

## Try it
From the project's folder, build the program, make up a year of hours for the example village, and
run the study:

    stet build -o tmp/solar-room
    awk -f example/year.awk > example/village/hours.csv
    tmp/solar-room example/village

```text
Modeled 8,760 hours at 13 nodes fed from substation, with voltage limits of 0.95 and 1.05 pu.

Application  Node      Asked kW  Approved kW  Limiting hour     Limit
A-101        elm-1           12           12
A-102        elm-3           15           15
A-103        mill-2          30           30
A-104        market-1        60           60
A-105        elm-3           25           18  2027-06-10 12:00  high voltage, 1.05016 pu, at elm-3 (line E3)
A-106        mill-1          40           32  2027-06-10 12:00  overload, 100.37%, on transformer T2

Street      Weakest node  Room kW  Limiting hour     Limit
Elm Street  elm-3               0  2027-06-10 12:00  high voltage, 1.05049 pu, at elm-3 (line E3)
Market Row  market-2           26  2027-06-10 12:00  high voltage, 1.05000 pu, at elm-3 (line E3)
Mill Lane   mill-2              0  2027-06-10 12:00  overload, 100.36%, on transformer T2
Streets share equipment, so their rooms don't add up.

With the approvals       Value  Hour              Where
Highest voltage     1.04970 pu  2027-06-10 12:00  elm-3 (line E3)
Lowest voltage      0.99032 pu  2027-12-17 19:00  mill-2 (line M2)
Heaviest loading        98.70%  2027-06-10 12:00  transformer T2
```

Voltages are in *pu*, or "per unit", which is a fraction of a node's nominal voltage. So 1.05 pu is
5% above it, or 420 V on a 400 V line. A *loading* is a current as a percentage of the equipment's
rating. An hour *passes* if its voltages can be solved, and no voltage or loading is beyond a limit.

- The first table answers the applications. Each gets all that it asked for, or else is *cut* to a
  part, which is then held for it. The limit is what *one more* kilowatt would break, in the hour
  that would be furthest beyond it. So A-105 gets 18 kW, since 19 would take elm-3 above 1.05 pu.
- The second has each street's *room*, which is what one more application could have at any node of
  that street.
- The third shows how near the year comes to each limit, with all the approvals built.

## What you can rely on
If the network fails even without new solar, the report says so and approves nothing. For any other
network, Stet's compiler proves these of the answers:
- **Nobody gets more than they asked for,** and each approval is a whole number of kilowatts.
- **The approvals are safe together.** If anything is approved, every hour that you gave passes with
  all of it built. An hour whose voltages don't converge never counts as a pass.
- **Nobody is cut without cause.** One more kilowatt would break the limit that the report names.
- **The queue's order holds.** A later application never changes an earlier approval, and nor does
  its withdrawal.
- **A street's room can really be had,** at any node of that street.

All but the first rest on an assumption. To save time, the program settles most hours by quick
calculations, called *bounds*, in place of its full solver. That the bounds agree with the solver is
only tested. So is that the solver matches the physics, that the files are read correctly, and that
the report's words show what was found. "What's proved, and what's tested" has the details, and
"Limits of the answers" says what the model leaves out.

## The input
A study is a folder of six CSV files in UTF-8, with header rows. Other columns are ignored. A
*node* is any point where lines meet or end, such as a pole or a house. The lines and transformers
have to form a tree that is fed from one node, the substation.

| File | Columns | Notes |
|-|-|-|
| nodes.csv | `node,kv,street` | `kv` is the nominal line-to-line voltage, in kilovolts. `street` may be blank. The first node is the substation, unless `--substation` names another. |
| lines.csv | `line,from,to,r_ohms,x_ohms,amps` | `from` is the substation's side. Ohms and rated amps are for one phase. |
| transformers.csv | `transformer,from,to,kva,r_percent,x_percent,tap` | A `tap` of 1.025 raises the `to` side by 2.5%. The impedance and the rating apply on that side. |
| loads.csv | `node,kw,kvar,shape` | A load draws its kW and kvar times the column of hours.csv that `shape` names. For metered data, give each load its own column. **Existing solar is a negative `kw`** with the shape `sun`. |
| hours.csv | `hour,sun,source_pu`, and the shapes | `hour` is any label. `sun` is the kW that each approved kW produces. `source_pu` is the substation's voltage, in pu. |
| applications.csv | `application,node,kw` | The rows are in the order of the queue. |

A line or transformer whose `to` is the substation is refused. So is a street that differs from an
earlier one only in the case of the letters A to Z. Names of other kinds are compared exactly.

A `kv` above 200 is refused at any node but the substation, since it's likely to be in volts. The
message gives the first such line.

A quoted cell has to end on the line where it starts, even in a column that's ignored, and is
refused at that line if it doesn't. Otherwise two ditto marks would hide the rows between them.

The model is balanced three-phase, with constant-power loads, fixed taps and new solar at unity
power factor. Powers are totals for the three phases.

## Options and exit codes
| Option | Meaning |
|-|-|
| `--substation NODE` | The node that feeds the rest, by its exact name, if it isn't first in nodes.csv |
| `--min-voltage 0.95`, `--max-voltage 1.05` | The range allowed at every node but the substation, per unit |
| `--hour "2027-06-10 12:00"` | Also show every node's voltage and loading in that hour |
| `--flexible PERCENT` | Also make flexible offers that lose at most this much of their energy. It's above 0 and below 100 |
| `--schedule` | Print the offers' hours off in place of the report. It needs `--flexible`, and can't go with `--hour` |
| `--withdrawn NAME` | Take away the approval of the application with this exact name. It may be given many times |

| Exit code | Meaning |
|-|-|
| 0 | The report or the schedule was printed. |
| 1 | The network fails without any new solar. Nothing is then approved, even far from the trouble, and even if new solar would cure it. |
| 2 | The input or an option was refused. |
| 3 | The report couldn't be written. It's 141 if that's because a pipe was closed. |
| 101 | The program's own last check failed, which would be a bug. No report is printed. |

## Flexible offers
An application that was cut may be able to have more, if it's switched off for a few hours a year.

    tmp/solar-room example/village --flexible 5

That prints the same report, and then:

```text
Flexible offer  Node    Extra kW  Hours off  Lost kWh   Lost  With 1 kW more  Limiting hour     Limit
A-105           elm-3          7         59     334.3  4.02%                  2027-06-10 12:00  high voltage, 1.05520 pu, at elm-3 (line E3)
A-106           mill-1         8         37     244.4  2.57%                  2027-06-10 12:00  overload, 111.97%, on transformer T2
Approvals come first, so a later one can shrink these offers.

With the offers        Value  Hour              Where
Highest voltage   1.05000 pu  2027-06-15 11:00  elm-3 (line E3)
Lowest voltage    0.99032 pu  2027-12-17 19:00  mill-2 (line M2)
Heaviest loading      99.99%  2027-07-07 11:00  transformer T2
```

Each application that was refused a whole kilowatt gets an offer, in the order of the queue. In each
sunny hour, an offer is on just if the hour passes with every approval, the earlier offers that are
on in it, and itself. Its loss is the share of all `sun` that falls in its hours off. Its size is
all that was refused if that loss is allowed, and otherwise one at which one more kilowatt would
lose too much. The limit is what it would break in its worst hour off. With `--hour`, a last table
shows every node with the offers that are on in that hour.

    tmp/solar-room example/village --flexible 5 --schedule

```text
application,hour,lost_kwh
A-105,2027-04-30 11:00,5.439
A-105,2027-04-30 12:00,5.586
...
```

A network that already fails gets no offers. Its schedule is just the header, with the reason on
standard error, and the exit code is 1.

## Withdrawals
If an applicant drops out after the whole queue has been answered, leave its row in
applications.csv, since deleting it can change the others' answers.

    tmp/solar-room example/village --withdrawn A-103

```text
Application  Node      Asked kW  Approved kW  Limiting hour     Limit
A-101        elm-1           12           12
A-102        elm-3           15           15
A-103        mill-2          30            0                    withdrawn, gave back 30 kW
A-104        market-1        60           60
A-105        elm-3           25           18  2027-06-10 12:00  high voltage, 1.05016 pu, at elm-3 (line E3)
A-106        mill-1          40           32  2027-06-10 12:00  overload, 100.37%, on transformer T2

Street      Weakest node  Room kW  Limiting hour     Limit
Elm Street  elm-3               0  2027-06-10 12:00  high voltage, 1.05018 pu, at elm-3 (line E3)
Market Row  market-1           54  2027-06-10 12:00  high voltage, 1.05000 pu, at elm-3 (line E3)
Mill Lane   mill-2             30  2027-06-10 12:00  overload, 100.36%, on transformer T2
...
```

The queue is first answered as if nobody had withdrawn. Then those who remain have a second turn, in
order, each asking for what it was approved, on top of the earlier ones that remain. One that keeps
its size keeps its row, with the limit that it met at its first turn.

**A withdrawal can cut a later approval.** One roof's solar can raise the voltage at the others,
which lowers their current, and a later approval may have fitted only with that help. It's cut even
if still later solar would make up for the loss. Its row has the limit that it met at its second
turn, as in these rows from another study:

```text
A-1          field       800            0                 withdrawn, gave back 800 kW
A-2          depot       400          289  12:00          overload, 100.23%, on transformer T2, cut from 295 kW
```

The rooms, the extremes, the table of `--hour` and the offers are for the sizes after the second
turn. What was cut counts as refused, for an offer, and a withdrawn application gets no offer. A
name that isn't in applications.csv is refused. A network that already fails prints what it would
without the option.

Each run starts from the first answers. So withdrawing another application can undo a cut, though
nobody ever has more than with no withdrawals.

## Limits of the answers
- **An hour has to be 1e-6 inside each limit.** So a substation that's held at exactly the highest
  voltage can fail the network, as it does beside an unloaded node or a switch with no impedance. A
  limit such as `--max-voltage 1.05001` gets past that.
- **Only the given hours are checked.** On a very reactive line, the voltage can rise with output
  and then fall. So with less than a year, a size or a room there can be unsafe at lower output.
- **Any 8,760 rows count as a year,** even if they're quarter hours. With fewer, only the report
  has a warning, and the schedule doesn't.
- **Asking for more can get less,** and a request that's within a street's room can be cut. That
  happens on very reactive lines, and on ordinary ones too once a farm has been cut for voltage,
  since a size can then fail while a larger one passes.
- **Loads are taken as written.** One that's listed twice counts twice, and existing solar without
  its minus is a load. Either can make the approvals too large.
- **The phases are taken to be balanced.** Roofs that are crowded onto one phase raise its voltage
  by more than is reported.
- **Any difference but the case of A to Z makes another street,** with a room of its own. So
  `Elm St` isn't `Elm Street`, and `École` isn't `école`. Check the report's list of streets.
- **Rooms ignore offers.** A street's room is what's left after the approvals alone, and solar that
  takes it up can switch the offers off in more hours.
- **A later application's approval can shrink an earlier offer,** since all the approvals come
  first. So an offer and its schedule hold only for the queue that they were worked out from.
- **An application that's added to the queue doesn't get the kilowatts that a withdrawal freed,**
  though the rooms show them. For that, start a new queue, with the remaining approvals as existing
  solar.

## What's proved, and what's tested
The proofs are about the answers behind a report or a schedule, for the study as it was read. They
don't promise that a run prints one, since it may be refused or be very slow.

The solver decides whether an hour passes. It has to converge with every value inside its limit, and
the hour does pass if they're all 2e-6 inside. So a value that *fails* or *breaks a limit* may be on
the limit, or a hair inside it. Several rules below mention the *plain search*, which finds a size
by solving every sunny hour in full, with no bounds.

### Proved
**The input**
- The voltage limits are those of the options. The network is fed from the node that `--substation`
  names, or else from the first in nodes.csv.
- No two streets in the answers differ only in the case of A to Z.
- Just the applications that are named are withdrawn, and a name is refused just if none has it.

**The answers**
- Each application gets one answer, in order, in whole kilowatts and no more than it asked for.
- The solar that's modeled at each node is exactly what remains approved there.
- A withdrawn application has 0 kW and no offer.
- If the report says that the network already fails, then it does, in that hour and at that
  equipment, and nobody gets an approval, any room or an offer.

**The offers**
- Each application that was cut and isn't withdrawn gets one offer, in order, of no more than it was
  refused. The approvals and rooms are worked out without the offers.
- No offer loses more than is allowed. It's off only in sunny hours that fail with it, on top of the
  approvals and the earlier offers that are on. Its limit is what it would break in one of them.

**The solver**
- An hour that the solver is given never passes if it doesn't converge, and is never overlooked if
  it fails. Its answer doesn't depend on which other hours are solved beside it.
- Every hour is listed as sunny or dark, and new solar makes no difference in a dark one.
- An hour that's left out because it repeats an earlier one passes if that one does.

### Proved, if the bounds were right
src/bounds.stet says exactly what is assumed of each kind of bound.

- If a network already fails, in any hour, its report says so, and it gets nothing. The rest of this
  list is about the other networks.
- If anything is approved, every hour passes with all the approvals that remain. This holds because
  the program checks it on every run, with none of the bounds that found the sizes. The check is
  proved to notice if any hour fails, provided that its own rough solution of each hour is as close
  as it says.
- At each turn, a size above 0 passes all year on top of the earlier approvals. That means all of
  them at the first turn, and those that remain at the second.
- An application is cut only if one more kilowatt would break a limit at that turn. A row's limit is
  from the last turn that cut it, and is broken in the hour and at the equipment that are named,
  with the value that's shown.
- At both turns, each size is the one that the plain search gives after the earlier approvals. So
  neither a later application nor its withdrawal changes an earlier approval.
- Whoever withdraws, nobody has more than if nobody had. That size is the one that a row says was
  given back, or cut from.
- A street's room passes all year at each of its nodes. One more kilowatt at the weakest breaks the
  limit that's named, unless the room is the search's ceiling of 1e9 kW.
- An offer above 0 is off in every sunny hour that would fail with it. It's all that was refused if
  that loss is allowed, and otherwise one more kilowatt would lose too much. With the same
  approvals, a later offer changes neither the size nor the hours off of an earlier one. These
  assume only that the hours which the bounds ruled out really pass.

That's about the sizes in the report, and one kilowatt more. Nothing says that every smaller size
passes, or that every larger one fails, and beside a farm or on a very reactive line that may not be
so.

### Checked on every run, with no bounds
- Up to 32 of the cuts and rooms go to the solver. Each has to pass at its weakest node in the hour
  that's named, and one more kilowatt has to break just the limit that's named. That doesn't cover
  their other hours or nodes, or the rest of a longer report.
- With `--flexible`, the solver takes every hour of the year, with the approvals and the offers that
  are on in it, and each has to pass. That check is proved to leave no hour out.

### Only tested
- **The bounds** are compared with the solver on ordinary networks, deep trees and studies with
  extreme values, and on many of the calls that other tests make.
- **The solver's** voltages, currents and test for convergence are compared with closed forms, with
  the published 33-bus feeder of Baran and Wu, and with two separate plain solvers.
- **Reading the files** is only tested, down to which nodes are on each street. So is refusing a
  mistake at the right line, such as a line that's written backward, a street that's spelled two
  ways, volts or an open quote, and refusing nothing else.
- **Which hour and node are named.** Tests check that a limit names the *worst* of the hours that
  fail, and that a later application doesn't change which. They check that a room and its weakest
  node are the plain search's, and that the table of extremes is right. For that, all the answers
  are compared with the plain search's (src/plain.tests) on random studies of up to 160 nodes, 400
  hours or 200 applications, and with six saved reports at full size and 60 of 1,802 nodes.
- **Offers** are compared with their rules, an hour at a time, on random studies, and with one saved
  report at full size. Only those tests show that an offer's limit is from its *worst* hour off.
- **Withdrawals** are compared with the plain search, and checked with the two separate solvers.
  Only tests show that withdrawing a known name gets a report, that an application which keeps its
  size keeps its limit, and that nothing changes in the report of a network that already fails.
- **The wording** of the report and the schedule is only tested, and so are the tables of `--hour`.
- **That the program finishes,** and that its own checks never stop it, is only tested.

To run the proofs and the tests, use the commands below. The scripts in test/ time the program, and
can miss their limits without `--thorough`.

    stet prove --thorough
    stet test --thorough --scripts

## How it works
Each SIMD lane solves one hour. It sums currents toward the substation and passes voltage drops back
outward, until they agree. src/flow.stet does that for eight hours in double precision, until no
voltage moves by more than 1e-7 pu, and an hour that hasn't converged after 50 sweeps fails.
src/search.stet is the plain search. Those two define every answer, and src/plan.stet puts the
answers together.

Nearly all of that work is skipped, wherever bounds show what it would find. A call that's too close
for the bounds goes to the solver.

| Job | How |
|-|-|
| Solve the year with the approvals | Every hour is swept in single precision, sixteen at a time, with a bound on the error (rough.stet). Only those that may hold an extreme are solved in full (survey.stet). |
| Rule hours out of a search | An hour that repeats an earlier one is left out (year.stet). The *screen* is one sweep that clears the hours that pass with any solar in a range (screen.stet). |
| Try a size in the few hours left | A *sketch* has tight bounds on every limb of the tree (sketch.stet, beyond.stet), so a *probe* looks only at the path to its node (probe.stet). |
| Find the sizes | finding.stet narrows one down, for the applications (queue.stet) and the streets (rooms.stet). |
| Find a size that the bounds can't narrow down | It takes the plain search's own route, without the hours that the screen clears (retrace.stet). Streets take it together, and share sketches (laps.stet). |
| Name each limit | It's read off the bounds if they fix every printed digit (glimpse.stet), and else solved (reasons.stet). |
| Check some of them | The solver confirms up to 32 of the cuts and rooms (audit.stet). |
| Try the size of an offer | The screen clears most hours, and the solver takes the rest, each with the offers that are on in it (offers.stet). |
| Read hours.csv | In parts on all cores, with short decimals kept in two bytes each (hours_file.stet). |

## How long it takes
An ordinary study takes well under a second. These times are for a year of the suburban feeder that
test/feeder.py writes, on four cores with AVX-512. With only AVX2 they're about 1.7 times as long.

| Nodes | Applications | Loads | Time | Memory |
|-|-|-|-|-|
| 2,201 | 150 | 12 shapes | 22 ms | 13 MB |
| 2,201 | 500, half of them cut | 12 shapes | 23 ms | 13 MB |
| 2,201 | 150 | 2,000 meters, in 105 MB | 39 ms | 58 MB |
| 22,001 | 5,000, most of them cut | 12 shapes | 0.24 s | 65 MB |

Sizes take longer once a farm or some full transformers have used up a limit, since a kilowatt then
hardly moves it, and many calls are too close for the bounds. These are for a year of the studies
that test/radial.py writes.

| Study | Time |
|-|-|
| 4,802 nodes, after a farm is cut | 0.9 s |
| The same with 9,602 nodes | 8 s |
| 8,002 nodes, with 200 full transformers and the trunk named as 81 roads | 1 s |
| The same with 800 roads | 4 s |
| The same with clipped sun, so that hundreds of hours tie, and 81 or 800 roads | 6 or 16 s |
| 200 random studies of 4,802 nodes, with up to 805 applications | 0.3 s for the median, and under 6 s for all but one, which takes 10 s |
| The slowest of those, which have clipped sun or repeated days, with a farm withdrawn | up to 16 s |

The bounds need a network that's well clear of voltage collapse, even at its lowest allowed voltage.
Without that, the solver does more of the work. At limits of 0.5 and 1.5, the suburban feeder's
first row takes 4 s. Time also grows much faster than the input in these cases:

| Study | Time |
|-|-|
| The suburban feeder's second row, with hundreds of hours that differ by only 1e-7 | 1 s |
| One chain of 4,000 nodes, with 1,000 applications | 8 s |
| One node that feeds 8,000 others, with 2,000 applications | 5 s |
| The suburban feeder's last row, with one approval withdrawn, so that most streets have a little room | 5 to 20 s |

Offers take far longer than approvals, since each size that's tried is solved in every hour that's
near a limit. At `--flexible 5`, the suburban feeder's second row takes 1.5 s, or about 20 s if the
screen clears nothing, and 27 s if every application asks for 1,000 kW. A feeder of 8,801 nodes with
2,000 applications takes 46 s, and the last row takes more than three minutes.

An hour takes four times the memory if its line has quotes, or its values don't all fit a range such
as -32.767 to 32.767.
