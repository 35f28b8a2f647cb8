Modeled 8,760 hours at 12 nodes, with voltage limits of 0.95 and 1.05 pu.

Over all hours         Value  Hour              Where
Highest voltage   1.01971 pu  2027-05-30 12:00  crossroads (line trunk)
Lowest voltage    0.99032 pu  2027-12-17 19:00  mill-2 (line M2)
Heaviest loading      49.47%  2027-12-17 19:00  transformer T2
