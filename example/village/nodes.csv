node,kv,street
substation,11,
crossroads,11,
hilltop,11,
green,0.4,
elm-1,0.4,Elm Street
elm-2,0.4,Elm Street
elm-3,0.4,Elm Street
square,0.4,
market-1,0.4,Market Row
market-2,0.4,Market Row
farm,0.4,
mill-1,0.4,Mill Lane
mill-2,0.4,Mill Lane
