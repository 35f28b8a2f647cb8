# Reviews

## 2027-01-09, at ee63657
I found one bug, which is about time, and no wrong size, room, offer or schedule.

**Tried:**
- 12,000 random studies of up to 25 nodes and 45 hours, with ties, taps, very reactive lines,
  withdrawals, offers and `--hour`. Every table and the schedule agreed with a separate solver.
- 6,000 copies of hours.csv, many of them damaged. The quick and the plain reader agreed on all.
- Byte order marks, line endings, quotes, odd names and numbers, doubled and shortened files, links,
  and a file that's replaced during a run.
- Whole years on about 200 feeders of up to 22,001 nodes, for time and for panics.

### Bug: rooms take minutes if the nodes of the trunk have street names
**Input:** 8,002 nodes, 200 applications and no options. The lines have 1.5 times as much reactance
as resistance at most, and each ten poles of the 33 kV trunk are a road.

```sh
mkdir -p tmp/slow && awk -f example/year.awk > tmp/slow/hours.csv && cd tmp/slow && awk 'BEGIN {
  N = "nodes.csv"; L = "lines.csv"; T = "transformers.csv"; D = "loads.csv"
  print "node,kv,street\nsub,66,\np0,33," > N
  print "line,from,to,r_ohms,x_ohms,amps" > L
  print "transformer,from,to,kva,r_percent,x_percent,tap\nMain,sub,p0,40000,0.5,12,1" > T
  print "node,kw,kvar,shape" > D
  print "application,node,kw" > "applications.csv"
  for (s = 1; s <= 800; s++) {
    print "p" s ",33,Road " int(s / 10) "\nh" s "-0,0.4,St " s > N
    print "P" s ",p" (s > 5 ? s - 5 : 0) ",p" s ",0.005,0.0075,1200" > L
    print "T" s ",p" s ",h" s "-0,50,1.5,3.5,1" > T
    if (s % 4 == 0) print "A" s ",h" s "-0,70" > "applications.csv"
    for (h = 1; h <= 8; h++) {
      print "h" s "-" h ",0.4,St " s > N
      print "L" s "-" h ",h" s "-0,h" s "-" h ",0.01,0.003,200" > L
      print "h" s "-" h ",1.32,0.45,homes" > D
    }
  }
}'; cd ../..
time tmp/main tmp/slow
```

**Right:** the report in seconds. With the 81 roads' names blank, the same study and its 800 other
streets take 0.4 s. It isn't among the slow studies that README.md lists and the owner has accepted.

**Seen:** the report after 220 s, on four cores with AVX-512. A random feeder of that size with
named roads took 76 s, and 217 s at limits of 0.9 and 1.1. On one of 3,002 nodes, a withdrawal that
reopened the roads took the run from 0.1 s to 15 s.

### For the owner to decide
None of these is counted as a bug, but each could hurt a user.
1. **A withdrawal is often refused where small transformers are full.** This is the open question in
   NOTES.md. On random rural feeders, 25 of 228 single withdrawals got exit code 2 and no report,
   nearly all with a highest voltage of 1.1. Half of the 228 were of the queue's largest request.
   The worst overload was 102.89%. Two broke the *voltage* limit, as with 1.05050 pu after a 2,000 kW
   farm left, though README.md and NOTES.md explain only overloads. Should such a run print the
   report with a warning, or cut an approval?
2. **`--schedule` doesn't warn of a short year.** With the village's hours.csv cut to its first 3,000
   lines, `--flexible 5 --schedule` lists 3 hours off in place of 96. It exits with 0 and says
   nothing on standard error. Only the report warns, and the schedule is what applicants are sent.
3. **Any 8,760 rows count as a year.** The village's first 92 days in quarter hours get no warning,
   and A-105 and A-106 are approved in full, at 25 and 40 kW in place of 18 and 32.
4. **Ditto marks hide rows.** If two rows have just `"` in an ignored column, CSV makes one cell of
   all between them. With those on A-102 and A-105, the village's report leaves out A-103 to A-105,
   and gives A-106 40 kW, with no warning. Loads and hours vanish in the same way.
5. **A short study can approve a size that's unsafe at lower output,** as README.md says. Take one
   11 kV line of 20 + j80 ohms and 200 A, and one hour with `sun` 1 and `source_pu` 1.02. A request
   for 700 kW gets it all, though one for 400 kW is cut to 311. With the village's year, the 700 is
   cut to 351. The report has only the usual warning of a short year.
6. **Two streets can look the same.** With a no-break space inside elm-1's `Elm Street`, the report
   has two rows that read `Elm Street`, with rooms of 1 and 0 kW. README.md's advice to check the
   list won't show why.
7. **A room can show kilowatts that the queue then refuses,** as the ticket asks. With A-103
   withdrawn, a new A-107 for 20 kW at mill-2 gets 0, in a report that gives Mill Lane 30 kW there.
   Nothing in the report says why.
8. **An application called `=1+1` goes into the schedule as it is,** as NOTES.md says. That matters
   if applicants choose their own names, since a spreadsheet would run it.

## 2027-01-09, second review, at 6d498ef
I found one more bug about time, and no size, room, offer or schedule that breaks a rule in NOTES.md.
The first review compared answers only on small, short studies, so this one took whole years, and
substations with several feeders and solar farms.

**Tried:**
- About 350 random whole years against a separate solver that works in volts and amps. They had
  regulators, capacitors, switches, farms, clipped sun, a moving source voltage, leap years and
  quarter hours. Most had up to 25 streets, with withdrawals and offers, and 34 had 100 streets. I
  checked every partial approval, the extremes, a sample of the other answers and the rooms, and the
  first eight offers with their schedules. All agreed.
- About 6,000 studies of up to 22,001 nodes, for time and for panics. Nothing panicked.
- Different requests at one node, to compare the answers with each other and with the room.
- Odd options and paths, a full or closed output, six named pipes, output sent over an input, lone
  CRs, blank rows, wrong units, and one, three and four cores.

### Bug: rooms take minutes after a solar farm is cut
**Input:** 4,802 nodes on two feeders, one application and no options. No line has more reactance
than resistance. Unlike in the first review's bug, no node of the trunk has a street name.

```sh
mkdir -p tmp/farm && awk -f example/year.awk > tmp/farm/hours.csv && cd tmp/farm && awk 'BEGIN {
  N = "nodes.csv"; L = "lines.csv"; T = "transformers.csv"; D = "loads.csv"
  print "node,kv,street\nsub,110,\np0,20," > N
  print "line,from,to,r_ohms,x_ohms,amps" > L
  print "transformer,from,to,kva,r_percent,x_percent,tap\nMain,sub,p0,20000,0.5,10,1" > T
  print "node,kw,kvar,shape" > D
  print "application,node,kw\nFarm,p397,10000" > "applications.csv"
  for (s = 1; s <= 400; s++) {
    print "p" s ",20,\nh" s "-0,0.4,St " s > N
    print "P" s ",p" (s > 2 ? s - 2 : 0) ",p" s ",0.01,0.01,400" > L
    print "T" s ",p" s ",h" s "-0,250,1.2,3.5,1" > T
    for (h = 1; h <= 10; h++) {
      print "h" s "-" h ",0.4,St " s > N
      print "L" s "-" h ",h" s "-" (h - 1) ",h" s "-" h ",0.005,0.002,275" > L
      print "h" s "-" h ",1.5,0.5,homes" > D
    }
  }
}'; cd ../..
time tmp/main tmp/farm
```

**Right:** the report in seconds. The farm is cut to 7,983 kW. If it asks for 7,973 kW, the report
takes 0.4 s, and for 7,000 kW, 0.05 s. It isn't among the slow studies that README.md lists.

**Seen:** the report after 153 s, on four cores with AVX-512. It depends on the exact figures: with
loads of 1.2 kW and 0.4 kvar I stopped it at 100 s, and with 1 kW and 0.3 kvar it takes 0.8 s. Of
5,575 random studies like it, with 2,402 nodes, 13 took over 12 s. In some, an overload had cut the
farm.

The queue can be slow too. A random study with 2,307 nodes, 405 applications and five farms among
them took 30 s at limits of 0.94 and 1.1, and still over 20 s with no streets at all.

### For the owner to decide
Neither is counted as a bug, but each could hurt a user.

1. **On ordinary lines, asking for more can get less, and a request within the room can be cut.**
   README.md and NOTES.md warn of this only "on a very reactive line". But everyday transformers are
   enough, with a whole year, once a farm on the next feeder has been cut for voltage:

   ```sh
   mkdir -p tmp/gap && awk -f example/year.awk > tmp/gap/hours.csv && cd tmp/gap
   printf '%s\n' node,kv,street sub,110, bus,20, field,20, pole,20, elm,0.4,Elm > nodes.csv
   printf '%s\n' line,from,to,r_ohms,x_ohms,amps L1,bus,field,3,3,400 L2,bus,pole,3,3,400 > lines.csv
   printf '%s\n' transformer,from,to,kva,r_percent,x_percent,tap \
     Main,sub,bus,10000,0.5,10,1 T1,pole,elm,315,1.2,3.5,1 > transformers.csv
   echo node,kw,kvar,shape > loads.csv
   printf '%s\n' application,node,kw Farm,field,10000 > applications.csv; cd ../..
   ```

   Each request below is the only one at `elm`, after the farm's:

   | `x_percent` of Main | Elm's room before it | Asks for 50 kW | For 300 kW | For 400 kW |
   |-|-|-|-|-|
   | 10, as above | 367 | gets 35 | gets 300 | gets 367 |
   | 8 | 12 | gets 12 | gets 300 | gets 12 |

   In the first row, just the sizes from 36 to 61 fail, by less than the report can show. So rules 5
   and 6 hold, but an applicant who was told of 367 kW is refused 50. Of 3,237 small random studies
   of this kind, 472 cut one request and gave more to a larger one, and 4 cut one that was within
   the room. Should sizes and rooms stop at the first size that fails, or be the largest that passes?
2. **Three likely slips in the files give larger approvals, with no warning.** In the village, A-105
   should get 18 kW, and Market Row has 26. Should any of these be refused, or warned of?

   | Slip | A-105 | Market Row |
   |-|-|-|
   | `kv` in volts, as 400 in place of 0.4 | 25 | 198 |
   | Existing solar without its minus, as `elm-2,6,0,sun` | 25 | 33 |
   | The rows of loads.csv for Elm Street and Market Row pasted twice | 19 | 39 |
