application,node,kw
A-101,elm-1,12
A-102,elm-3,15
A-103,mill-2,30
A-104,market-1,60
A-105,elm-3,25
A-106,mill-1,40
