number,minerals,locality
1,Quartz,"Wheal Kitty, Kernow"
2,Quartz,"Wheal Kitty, St Agnes, Cornwall"
3,Galena,"Springfield, USA"
4,Quartz,New York
5,Galena,England
5,Quartz,Cornwall
6,Gold,Cornwall
6,Gold,Illinois
7,,"Cornwall, UK"
