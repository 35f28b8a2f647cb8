# Notes

## Rules that must always hold
1. Every modeled hour converges and is within every limit, with the approvals alone, and with the
   flexible offers that are on in it too. An hour that doesn't converge never counts as a pass.
2. An approval and its offer are whole kilowatts, and together never more than was asked for.
3. Nothing changes an answer that comes before it. Neither an application nor its withdrawal changes
   an earlier approval, and an offer changes no approval, no room and no earlier offer.
4. Nobody is cut back without cause. At the turn that cut an application, one more kilowatt would
   break a limit, in the hour and at the equipment that the report names.
5. The room that is reported for a street can really be had, at any node of that street.
6. An offer is all that was refused if that loss is allowed, and otherwise one more kilowatt would
   lose too much. It never loses more than is allowed, and is never off in an hour that would pass
   with it, on top of the approvals and the earlier offers that are on.
7. Whoever withdraws, there is a report, and nobody has more than if nobody had withdrawn. A
   withdrawn application has no kilowatts, firm or flexible, in any table or in the schedule.
8. No bound or estimate changes the report from what the plain search and solver would print.
9. A mistake in the input is refused with its place, and never guessed around. So no report is for a
   network that is fed from any node but the substation that was given, and none lists two streets
   that differ only in the case of A to Z.

## Other rules
**Speed**
- Offers have to take seconds for a year of the 2,201-node feeder at `--flexible 5`.
- A year of a study with a farm that's cut (4,802 nodes), or with a trunk that has street names
  (8,002 nodes), should take under 10 s on four cores. The owner doesn't want the other slow studies
  that README.md lists made faster, or the bounds proved.

**Answers**
- No margin is held back, so one street can close the line. Once a node is at its voltage limit,
  solar anywhere that would raise it at all is refused.
- A request for 7.6 kW can get 7 at most. Its limit is left blank if it gets all 7.
- The search for an approval or an offer tries the full size first. Once it has a size that passes
  while the next one fails, it doesn't look for a larger one, though on a very reactive line even an
  offer that's larger can lose less.
- The search for a street's room stops at 1e9 kW, and the report says so.
- If several hours are equally far beyond a limit, the first in hours.csv is reported. An hour that
  doesn't converge counts as the furthest.
- An offer's loss may be 1e-9 above the percentage that's allowed, for rounding.
- The schedule's names are exact, so one that starts with `=` is a formula to a spreadsheet.

**Input**
- The substation has to feed something, and a line or transformer is never turned around.
- Loads, applications and streets can't be at the substation, whose own capacity isn't modeled.
- A study with no sunny hour is refused, and so is a name or an hour that's listed twice in a file,
  and a column's name that's repeated, even if that column is ignored.
- No number may be beyond 1e9 in size, and a tap or a per-unit voltage has to be from 0.5 to 1.5.
- Spaces and tabs around a cell are dropped. A name that starts or ends with any other space, such
  as a no-break or a zero-width one, is refused.
- A line ends at a line feed, so a quoted cell may hold a carriage return. An open quote is reported
  before any other mistake in its file's rows.
- A study's file may be a named pipe, but not a link that leads out of its folder.
