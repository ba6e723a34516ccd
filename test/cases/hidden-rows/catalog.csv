number,minerals,locality,size
1,Quartz,Brazil,"Big one
2,Gold,Brazil,small
3,Silver,Brazil,3"
4,Galena,Cumbria,"Bought 1921
bright, large, chipped"
5,Calcite,,"clear, large, twinned, chipped"
7,Pyrite,Derbyshire,"Bought 1930
bright, large, twinned, chipped"
