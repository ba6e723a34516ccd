number,minerals,locality
1,Awaruite,Brazil
2,Pyrrhotite,Brazil
3,Apatite,Brazil
4,Gypsum,Brazil
5,Hollandite,Brazil
6,Limonite,Brazil
7,Vanadinite,Brazil
8,Wulfenite,Brazil
