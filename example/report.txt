Modeled 8,760 hours at 12 nodes, with voltage limits of 0.95 and 1.05 pu.

Application  Node      Asked kW  Approved kW  Limiting hour     Limit
A-101        elm-1           12           12
A-102        elm-3           15           15
A-103        mill-2          30           30
A-104        market-1        60           60
A-105        elm-3           25           17  2027-05-30 12:00  high voltage, 1.05012 pu, at elm-3 (line E3)
A-106        mill-1          40           32  2027-06-10 12:00  overload, 100.37%, on transformer T2
A-107        market-2        20            6  2027-05-30 12:00  high voltage, 1.05003 pu, at elm-3 (line E3)

With the approvals       Value  Hour              Where
Highest voltage     1.04998 pu  2027-05-30 12:00  elm-3 (line E3)
Lowest voltage      0.99032 pu  2027-12-17 19:00  mill-2 (line M2)
Heaviest loading        98.70%  2027-06-10 12:00  transformer T2
