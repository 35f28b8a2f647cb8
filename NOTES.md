# Notes

## Open questions about the spec
- **Should a second withdrawal be able to undo a cut that the first one caused?** Each run starts
  from the approvals with nobody withdrawn, as the ticket says. So A-3 can have 195 kW, then 189
  once A-1 withdraws, and then 195 again once its neighbor A-2 does too. "A withdrawal raises
  nobody's approval" is taken to mean above the first answer, as in rule 17. To keep the 189, a run
  would need to be told the order of the withdrawals.

## Rules that must always hold
1. With all the approved solar built, nobody's voltage is out of range and no line or transformer
   is overloaded, in any modeled hour.
2. An hour whose voltages don't converge never counts as a pass.
3. Neither an application nor its withdrawal changes an earlier one's approval.
4. An approval is a whole number of kilowatts, and never more than was asked for.
5. Nobody is cut back without cause: at the turn that cut it, one more kilowatt would break a
   limit, in the hour and at the equipment that the report names.
6. The room that is reported for a street can really be had, at any node of that street.
7. A mistake in the input is refused with its place, and never guessed around.
8. No bound or estimate changes the report from what the plain search and solver would print.
9. No report is printed for a network that is fed from any node but the substation that was given.
10. No report lists two streets that differ only in the case of A to Z.
11. Every modeled hour converges and is within every limit, with all the approvals and the flexible
    offers that are on in it.
12. An offer is a whole number of kilowatts, and never more than its application was refused.
13. No offer loses more than is allowed, or is off in an hour that would pass with it, on top of the
    approvals and the earlier offers that are on.
14. An offer is all that was refused if that loss is allowed. Otherwise one more kilowatt would lose
    too much.
15. A later offer never changes an earlier one.
16. Offers change no approval and no room.
17. Whoever withdraws, there is a report, and nobody has more than if nobody had withdrawn.
18. A withdrawn application has no kilowatts, firm or flexible, in any table or in the schedule.

## Other rules
- An hour has to be 1e-6 inside each limit, so a value that's exactly on one fails.
- Only the given hours are checked, and so only the outputs that they show. With fewer than 8,760,
  the report has a warning.
- A network that breaks a limit before any application gets nothing, even on a street far from the
  trouble, and even if new solar would cure it.
- No margin is held back, so one street can close the line. Once a node is at its voltage limit,
  solar anywhere that would raise it at all is refused.
- The phases are taken to be balanced.
- A street's room is its weakest node's.
- An application may get part of what it asked for, and that part is then held for it.
- Bounds may decide a trial in place of the solver, so long as rule 8 holds. The owner doesn't want
  them proved, or the other slow studies that README.md lists made faster. But offers have to take
  seconds for a year of the 2,201-node feeder at `--flexible 5`. Studies like the two in REVIEWS.md,
  with a farm that's cut or a trunk that has street names, should take under 10 s on four cores.
- A request for 7.6 kW can get 7 at most. Its limit is left blank if it gets all 7.
- Each approval assumes that the earlier ones are built in full: all of them at its first turn, and
  those that remain at its second.
- A size passes and the next one fails, but on a very reactive line, or once a farm has been cut for
  voltage, a larger size could pass again. The search doesn't look for that, though it does try the
  full request first.
- If several hours are equally far beyond a limit, the first in hours.csv is reported. An hour that
  doesn't converge counts as the furthest.
- The substation has to feed something, and a line or transformer is never turned around.
- Loads, applications and streets can't be at the substation, whose own capacity isn't modeled.
- A study with no sunny hour is refused, and so is a name or an hour that's listed twice in a file,
  and a column's name that's repeated, even if that column is ignored.
- Spaces and tabs around a cell are dropped. A name that starts or ends with any other space, such
  as a no-break or a zero-width one, is refused.
- A line ends at a line feed, so a quoted cell may hold a carriage return. An open quote is reported
  before any other mistake in its file's rows.
- A study's file may be a named pipe, but not a link that leads out of its folder.
- No number may be beyond 1e9 in size, and a tap or a per-unit voltage has to be from 0.5 to 1.5.
  The search for a street's room stops at 1e9 kW, and the report says so.
- An offer's loss may be 1e-9 above the percentage that's allowed, for rounding.
- On a very reactive line, a larger offer can lose less than a smaller one. As with an approval, the
  search tries the full size first, and doesn't look for any other such size.
- The schedule's names are exact, so one that starts with `=` is a formula to a spreadsheet.
