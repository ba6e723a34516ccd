number,minerals,locality
1,Gold,Saint Helena and Ascension and Tristan da Cunha (British Overseas Territory)
2,Gold,Namibia
3,Gold,Namibia
