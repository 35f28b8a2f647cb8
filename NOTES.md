# Notes

## Open questions about the spec
- **What if the network breaks a limit before any application?** Nothing is approved, even on a
  street far from the trouble, and even if new solar would cure it.
- **Should the input name the substation?** It's taken to be the one node that nothing feeds, and the
  report doesn't say which that was. So swapping `from` and `to` on the first line gives another
  valid network, and too much is approved: Market Row's room in the example goes from 26 to 98 kW.
  A column or an option that names it would let that be refused.
- **Is a value that's exactly on a limit within it?** Not here: an hour has to be 1e-6 inside each
  limit. So a substation at exactly the highest voltage, with a switch of no impedance or an
  unloaded node next to it, fails the whole network. The alternative is to allow 1e-6 beyond.
- **Must a size also be safe at less output than the hours show?** Only the given hours are checked.
  On a very reactive line the voltage can rise with output and then fall. So with only a noon hour,
  a request for 200 kW can be approved where one for 100 kW is cut to 69. The dimmer hours of a
  whole year should catch that. The alternative is to stop at the first size that fails.
- **Should one street be able to close the whole line?** Once a node is at its voltage limit, solar
  anywhere that would raise it at all is refused. The alternative is to hold some margin back.
- **Are "Elm Street" and "Elm street" one street?** Here they are two, each with its own room, since
  names are compared exactly. They could be merged, or refused.
- **Are the phases balanced?** The model assumes so. Single-phase roofs that crowd onto one phase
  raise its voltage by more than this program reports.
- **What is a street's room?** Here it is the most that one more application could have at *any*
  node of the street, so the weakest node sets it. Streets share equipment, so rooms don't add up.
- **May an application get part of what it asked for?** Yes, and that part is then held for it.
- **Must there be a whole year of hours?** No. The hours that are given are the ones modeled, and
  the report warns if they are fewer than 8,760.
- **Must every trial be solved for every hour?** No. Every hour is solved with the final approvals,
  most of them to about three places. A trial size is solved only where bounds can't show what the
  solver would say, or as part of a sample. Solving them all would take about a minute in place of
  20 ms on the usual feeder, and would leave nothing resting on the bounds.

## Rules that must always hold
1. With all the approved solar built, nobody's voltage is out of range and no line or transformer
   is overloaded, in any modeled hour.
2. An hour whose voltages don't converge never counts as a pass.
3. A later application never takes anything from an earlier approval.
4. An approval is a whole number of kilowatts, and never more than was asked for.
5. Nobody is cut back without cause: one more kilowatt would break a limit, in the hour and at the
   equipment that the report names.
6. The room that is reported for a street can really be had, at any node of that street.
7. A mistake in the input is refused with its place, and never guessed around.
8. No bound or estimate changes the report from what the plain search and solver would print.

## Other rules
- A request for 7.6 kW can get 7 at most. Its limit is left blank if it gets all 7.
- Each approval assumes that the earlier ones are built in full.
- A size passes and the next one fails, but on a very reactive line a much larger size could pass
  again. The search doesn't look for that, though it does try the full request first.
- If several hours are equally far beyond a limit, the first in hours.csv is reported. An hour that
  doesn't converge counts as the furthest.
- Loads, applications and streets can't be at the substation, whose own capacity isn't modeled.
- A study with no sunny hour is refused, and so is a name or an hour that's listed twice in a file,
  and a column's name that's repeated, even if that column is ignored.
- Spaces and tabs around a cell are dropped. A name that starts or ends with any other space, such
  as a no-break or a zero-width one, is refused.
- A study's file may be a named pipe, but not a link that leads out of its folder.
- No number may be beyond 1e9 in size, and a tap or a per-unit voltage has to be from 0.5 to 1.5.
  The search for a street's room stops at 1e9 kW, and the report says so.
