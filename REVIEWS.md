# Reviews

## 2027-01-09, at ee63657
I found one bug, which is about time, and no wrong size, room, offer or schedule.

**Tried:**
- 12,000 random studies of up to 25 nodes and 45 hours, with ties, taps, very reactive lines,
  withdrawals, offers and `--hour`. Every table and the schedule agreed with a separate solver.
- 6,000 copies of hours.csv, many of them damaged. The quick and the plain reader agreed on all.
- Byte order marks, line endings, quotes, odd names and numbers, doubled and shortened files, links,
  and a file that's replaced during a run.
- Whole years on about 200 feeders of up to 22,001 nodes, for time and for panics.

### Bug: rooms take minutes if the nodes of the trunk have street names
**Input:** 8,002 nodes, 200 applications and no options. The lines have 1.5 times as much reactance
as resistance at most, and each ten poles of the 33 kV trunk are a road.

```sh
mkdir -p tmp/slow && awk -f example/year.awk > tmp/slow/hours.csv && cd tmp/slow && awk 'BEGIN {
  N = "nodes.csv"; L = "lines.csv"; T = "transformers.csv"; D = "loads.csv"
  print "node,kv,street\nsub,66,\np0,33," > N
  print "line,from,to,r_ohms,x_ohms,amps" > L
  print "transformer,from,to,kva,r_percent,x_percent,tap\nMain,sub,p0,40000,0.5,12,1" > T
  print "node,kw,kvar,shape" > D
  print "application,node,kw" > "applications.csv"
  for (s = 1; s <= 800; s++) {
    print "p" s ",33,Road " int(s / 10) "\nh" s "-0,0.4,St " s > N
    print "P" s ",p" (s > 5 ? s - 5 : 0) ",p" s ",0.005,0.0075,1200" > L
    print "T" s ",p" s ",h" s "-0,50,1.5,3.5,1" > T
    if (s % 4 == 0) print "A" s ",h" s "-0,70" > "applications.csv"
    for (h = 1; h <= 8; h++) {
      print "h" s "-" h ",0.4,St " s > N
      print "L" s "-" h ",h" s "-0,h" s "-" h ",0.01,0.003,200" > L
      print "h" s "-" h ",1.32,0.45,homes" > D
    }
  }
}'; cd ../..
time tmp/main tmp/slow
```

**Right:** the report in seconds. With the 81 roads' names blank, the same study and its 800 other
streets take 0.4 s. It isn't among the slow studies that README.md lists and the owner has accepted.

**Seen:** the report after 220 s, on four cores with AVX-512. A random feeder of that size with
named roads took 76 s, and 217 s at limits of 0.9 and 1.1. On one of 3,002 nodes, a withdrawal that
reopened the roads took the run from 0.1 s to 15 s.

### For the owner to decide
None of these is counted as a bug, but each could hurt a user.
1. **A withdrawal is often refused where small transformers are full.** This is the open question in
   NOTES.md. On random rural feeders, 25 of 228 single withdrawals got exit code 2 and no report,
   nearly all with a highest voltage of 1.1. Half of the 228 were of the queue's largest request.
   The worst overload was 102.89%. Two broke the *voltage* limit, as with 1.05050 pu after a 2,000 kW
   farm left, though README.md and NOTES.md explain only overloads. Should such a run print the
   report with a warning, or cut an approval?
2. **`--schedule` doesn't warn of a short year.** With the village's hours.csv cut to its first 3,000
   lines, `--flexible 5 --schedule` lists 3 hours off in place of 96. It exits with 0 and says
   nothing on standard error. Only the report warns, and the schedule is what applicants are sent.
3. **Any 8,760 rows count as a year.** The village's first 92 days in quarter hours get no warning,
   and A-105 and A-106 are approved in full, at 25 and 40 kW in place of 18 and 32.
4. **Ditto marks hide rows.** If two rows have just `"` in an ignored column, CSV makes one cell of
   all between them. With those on A-102 and A-105, the village's report leaves out A-103 to A-105,
   and gives A-106 40 kW, with no warning. Loads and hours vanish in the same way.
5. **A short study can approve a size that's unsafe at lower output,** as README.md says. Take one
   11 kV line of 20 + j80 ohms and 200 A, and one hour with `sun` 1 and `source_pu` 1.02. A request
   for 700 kW gets it all, though one for 400 kW is cut to 311. With the village's year, the 700 is
   cut to 351. The report has only the usual warning of a short year.
6. **Two streets can look the same.** With a no-break space inside elm-1's `Elm Street`, the report
   has two rows that read `Elm Street`, with rooms of 1 and 0 kW. README.md's advice to check the
   list won't show why.
7. **A room can show kilowatts that the queue then refuses,** as the ticket asks. With A-103
   withdrawn, a new A-107 for 20 kW at mill-2 gets 0, in a report that gives Mill Lane 30 kW there.
   Nothing in the report says why.
8. **An application called `=1+1` goes into the schedule as it is,** as NOTES.md says. That matters
   if applicants choose their own names, since a spreadsheet would run it.
