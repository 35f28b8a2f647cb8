Modeled 8,760 hours at 13 nodes fed from substation, with voltage limits of 0.95 and 1.05 pu.

Application  Node      Asked kW  Approved kW  Limiting hour     Limit
A-101        elm-1           12           12
A-102        elm-3           15           15
A-103        mill-2          30           30
A-104        market-1        60           60
A-105        elm-3           25           18  2027-06-10 12:00  high voltage, 1.05016 pu, at elm-3 (line E3)
A-106        mill-1          40           32  2027-06-10 12:00  overload, 100.37%, on transformer T2

Street      Weakest node  Room kW  Limiting hour     Limit
Elm Street  elm-3               0  2027-06-10 12:00  high voltage, 1.05049 pu, at elm-3 (line E3)
Market Row  market-2           26  2027-06-10 12:00  high voltage, 1.05000 pu, at elm-3 (line E3)
Mill Lane   mill-2              0  2027-06-10 12:00  overload, 100.36%, on transformer T2
Streets share equipment, so their rooms don't add up.

With the approvals       Value  Hour              Where
Highest voltage     1.04970 pu  2027-06-10 12:00  elm-3 (line E3)
Lowest voltage      0.99032 pu  2027-12-17 19:00  mill-2 (line M2)
Heaviest loading        98.70%  2027-06-10 12:00  transformer T2
