# Notes

## Open questions about the spec
- **What if the network breaks a limit before any application?** Nothing is approved, even on a
  street far from the trouble, and even if new solar would cure it.
- **Are the phases balanced?** The model assumes so. Single-phase roofs that crowd onto one phase
  raise its voltage by more than this program reports.
- **What is a street's room?** Here it is the most that one more application could have at *any*
  node of the street, so the weakest node sets it. Streets share equipment, so rooms don't add up.
- **May an application get part of what it asked for?** Yes, and that part is then held for it.
- **Must there be a whole year of hours?** No. The hours that are given are the ones modeled, and
  the report warns if they are fewer than 8,760.
- **Must every trial be solved for every hour?** No. Every hour is solved with the final approvals,
  most of them to about three places. A trial size is solved only where bounds can't show what the
  solver would say, or as part of a sample. Solving them all would take about a minute in place of
  20 ms on the usual feeder, and would leave nothing resting on the bounds.

## Rules that must always hold
1. With all the approved solar built, nobody's voltage is out of range and no line or transformer
   is overloaded, in any modeled hour.
2. An hour whose voltages don't converge never counts as a pass.
3. A later application never takes anything from an earlier approval.
4. An approval is a whole number of kilowatts, and never more than was asked for.
5. Nobody is cut back without cause: one more kilowatt would break a limit, in the hour and at the
   equipment that the report names.
6. The room that is reported for a street can really be had, at any node of that street.
7. A mistake in the input is refused with its place, and never guessed around.
8. No bound or estimate changes the report from what the plain search and solver would print.

## Other rules
- An hour has to be 1e-6 inside each limit, so a value that is exactly on a limit fails. That goes
  for an unloaded node whose substation is set to exactly the highest voltage, too.
- A request for 7.6 kW can get 7 at most. Its limit is left blank if it gets all 7.
- Each approval assumes that the earlier ones are built in full.
- Once one node is at its voltage limit, solar anywhere that would raise it is refused. So a single
  street can close the whole line.
- A size passes and the next one fails, but on a very reactive line a much larger size could pass
  again. The search doesn't look for that, though it does try the full request first.
- If several hours are equally far beyond a limit, the first in hours.csv is reported. An hour that
  doesn't converge counts as the furthest.
- Loads, applications and streets can't be at the substation, whose own capacity isn't modeled.
- A study with no sunny hour is refused, and so is a name or an hour that's listed twice in a file.
- No number may be beyond 1e9 in size, and a tap or a per-unit voltage has to be from 0.5 to 1.5.
  The search for a street's room stops at 1e9 kW, and the report says so.
