number,minerals,locality
1,Digenite; Cohenite,Brazil
2,Edscottite; Gypsum,England
