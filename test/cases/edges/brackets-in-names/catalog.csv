number,minerals,locality
1,Monazite-[Ce],Brazil
2,Ore [old] on Quartz,Brazil
3,Ore (old),Brazil
4,"Pyrite, (or Marcasite)",Brazil
5,"Quartz, Gold, ?",Brazil
