number,minerals,locality,acquired
1911.1,Fluorspar; Galena,"Derbyshire, England",1911
1911.2,Fluorspar,"Derbyshire, England",1911
1911.3,Fluorspar; Calcite; Blende,Derbyshire,1911
1911.4,Galena; Blende; Pyrite,Cumberland,1911
1911.5,Heavy spar,Cumberland,1911
1911.6,Calamine,Cumberland,1911
1911.7,Green lead ore,Cumberland,1911
1924.1,Tinstone; Rock crystal,"Cornwall, England",1924
1924.2,Tinstone,"Wheal Kitty, Cornwall, England",1924
1924.3,Torbernite,"Cornwall, England",1924
1924.4,Magnetite,Cornwall,1924
1924.5,Chalcopyrite; Quartz,"Cornwall, England",1924
1930.1,Garnet,Bohemia,1930
1930.2,Silver; Calcite,"Saxony, Germany",1930
1930.3,Topaz; Quartz,Saxony,1930
1930.4,Sulfur; Selenite,"Sicily, Italy",1930
1930.5,Augite; Olivine,Italy,1930
1938.1,Chessylite; Malachite,"Tsumeb, South West Africa",1938
1938.2,Cerussite,Tsumeb,1938
1938.2,Malachite,Namibia,1938
1938.3,Smithsonite,Tsumeb,1938
1938.4,Azurite,Tsumeb,1938
1952.1,Amethyst; Agate,Brazil,1952
1952.2,Amethyst,Brazil,1952
1952.3,Amethyst; Calcite,Brazil,1952
1952.4,Aquamarine; Muscovite,Brazil,1952
1952.5,Rock crystal,Brazil,1952
1967.1,Wulfenite,"Arizona, USA",1967
1967.2,Azurite; Malachite; Limonite,"Arizona, USA",1967
1967.3,Copper,"Arizona, USA",1967
1967.4,Magnetite; Actinolite,"Cornwall, Pennsylvania",1967
1983.1,Antimonite,Japan,1983
1983.2,Vanadinite; Barite,Morocco,1983
1983.3,Peacock ore,Siberia,1983
1983.4,Quartz; Pyrite,,1983
1983.5,,Norway?,1983
