node,kw,kvar,shape
elm-1,12,3,homes
elm-2,12,3,homes
elm-2,-6,0,sun
elm-3,9,2,homes
market-1,45,15,shops
market-2,25,8,shops
mill-1,14,3,homes
mill-2,10,2,homes
