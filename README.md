# solar-room

Finds how much more rooftop solar a branching power line can take. It solves the line's voltages
for every hour of a year, answers the waiting applications in order, and reports the room that is
left on each street.

    stet build -o tmp/solar-room
    awk -f example/year.awk > example/village/hours.csv    # a made-up year
    tmp/solar-room example/village

```text
Modeled 8,760 hours at 13 nodes, with voltage limits of 0.95 and 1.05 pu.

Application  Node      Asked kW  Approved kW  Limiting hour     Limit
A-101        elm-1           12           12
A-102        elm-3           15           15
A-103        mill-2          30           30
A-104        market-1        60           60
A-105        elm-3           25           18  2027-06-10 12:00  high voltage, 1.05016 pu, at elm-3 (line E3)
A-106        mill-1          40           32  2027-06-10 12:00  overload, 100.37%, on transformer T2

Street      Weakest node  Room kW  Limiting hour     Limit
Elm Street  elm-3               0  2027-06-10 12:00  high voltage, 1.05049 pu, at elm-3 (line E3)
Market Row  market-2           26  2027-06-10 12:00  high voltage, 1.05000 pu, at elm-3 (line E3)
Mill Lane   mill-2              0  2027-06-10 12:00  overload, 100.36%, on transformer T2
Streets share equipment, so their rooms don't add up.

With the approvals       Value  Hour              Where
Highest voltage     1.04970 pu  2027-06-10 12:00  elm-3 (line E3)
Lowest voltage      0.99032 pu  2027-12-17 19:00  mill-2 (line M2)
Heaviest loading        98.70%  2027-06-10 12:00  transformer T2
```

The limit is what *one more* kilowatt would break, in the hour that would be furthest beyond it. A
street's room is what one more application could have at any node of that street.

| Option | |
|-|-|
| `--min-voltage 0.95`, `--max-voltage 1.05` | The range allowed at every node but the substation, per unit |
| `--hour "2027-06-10 12:00"` | Also show every node's voltage and loading in that hour |

It exits with 0 after a report, 1 if the network fails without any new solar (then nothing is
approved), 2 for bad input, and 3 if the report couldn't be written.

## The input
A study is a folder of six CSV files with header rows. Other columns are ignored.

| File | Columns | |
|-|-|-|
| nodes.csv | `node,kv,street` | `kv` is the nominal line-to-line voltage. `street` may be blank. The one node that nothing feeds is the substation. |
| lines.csv | `line,from,to,r_ohms,x_ohms,amps` | `from` is the substation's side. Ohms and rated amps are for one phase. |
| transformers.csv | `transformer,from,to,kva,r_percent,x_percent,tap` | A `tap` of 1.025 raises the `to` side by 2.5%. The impedance and the rating apply on that side. |
| loads.csv | `node,kw,kvar,shape` | A load draws its kW and kvar times the column of hours.csv that `shape` names. For metered data, give each load its own column. **Existing solar is a negative `kw`** with the shape `sun`. |
| hours.csv | `hour,sun,source_pu`, and the shapes | `hour` is any label. `sun` is the kW that each approved kW produces. `source_pu` is the substation's voltage. |
| applications.csv | `application,node,kw` | In the order of the queue. |

The model is balanced three-phase, with constant-power loads, fixed taps and new solar at unity power
factor. Powers are totals for the three phases.

## How it works
Each SIMD lane solves one hour. It sums currents toward the substation and passes voltage drops back
outward, until they agree. src/flow.stet does that for eight hours in double precision, until no
voltage moves by more than 1e-7 pu, and an hour that hasn't converged after 50 sweeps fails.
src/search.stet finds a size by solving every sunny hour that way. Those two define every answer.

Nearly all of that work is skipped, wherever bounds show what it would find. A call that's too close
for the bounds goes to the solver.

| Job | How |
|-|-|
| Solve the year with the approvals | Every hour is swept in single precision, sixteen at a time, with a bound on the error (rough.stet). Only those that may hold an extreme are solved in full (survey.stet). |
| Rule hours out of a search | One sweep clears the hours that pass with any solar in a range (screen.stet). |
| Try a size in the few hours left | A *sketch* has tight bounds on every limb of the tree (sketch.stet, beyond.stet), so a trial looks only at the path to its node (probe.stet). |
| Find the sizes | finding.stet narrows one down, for the applications (queue.stet) and the streets (rooms.stet). |
| Name each limit | It's read off the bounds if they fix every printed digit (glimpse.stet), and else solved (reasons.stet). |
| Read hours.csv | In parts on all cores, with short decimals kept in two bytes each (hours_file.stet). |

These are for a year of the suburban feeder that test/feeder.py writes, on four cores with AVX-512.
With only AVX2 they take about 1.7 times as long.

| Nodes | Applications | Loads | Time | Memory |
|-|-|-|-|-|
| 2,201 | 150 | 12 shapes | 20 ms | 11 MB |
| 2,201 | 500, half of them cut | 12 shapes | 24 ms | 11 MB |
| 2,201 | 150 | 2,000 meters, in 105 MB | 38 ms | 54 MB |
| 22,001 | 5,000, most of them cut | 12 shapes | 0.27 s | 52 MB |

The bounds need a network that's well clear of voltage collapse, even at its lowest allowed voltage.
Without that, as with `--min-voltage 0.5`, sizes come from the plain search, and the first row takes
about a minute. An hour takes four times the memory if its line has quotes, or its values don't all
fit a range such as -32.767 to 32.767.

## What's proved, and what's tested
**Proved,** taking the solver's answers as given:
- An hour that the solver reports as unconverged never passes, and nor does one beyond a limit. That
  the hours which the bounds skip would converge is only tested.
- The plain search gives a size within its ceiling that passes the sunny hours at each node, unless
  it's 0. One more kilowatt fails at the node that it names, unless it reached the ceiling. **Most
  sizes come from the bounds instead, which are only tested.**
- As many rooms are found as there are streets.

**Checked on every run:** all the hours, including the dark ones, are solved with all the approvals,
and the program stops if one breaks a limit. That doesn't rely on the bounds that found the sizes,
but it does on the single-precision solver's bound on its own error.

**Only tested:**
- Each application gets one answer, in order: whole kilowatts, and no more than it asked for.
- If anything is approved, the sunny hours are within the limits with all the approvals together.
- An application is cut only if one more kilowatt would fail, and a later one doesn't change that.
- A room can be had at each node of its street, and one more kilowatt fails at the weakest.
- That the bounds give the plain search's answers. Each kind is compared with the solver on random
  networks, and the whole assessment with a plain one (src/plain.tests).
- The solver's voltages and currents, and its test for convergence. They are compared with closed
  forms, with the published 33-bus feeder of Baran and Wu, and with two separate plain solvers.
- That every hour gets a lane, and that the hour and the equipment in the report are the right ones.
- That a network which already fails gets no approvals and no room.
- Reading the files, the quick way and the plain, and writing the report.
