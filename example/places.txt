# Indent a place under the one that it's in. Other names follow "=".
Europe
  England
    Cornwall
    Cumbria = Cumberland
    Derbyshire
  Czechia = Bohemia
  Germany
    Saxony
  Italy
  Norway
Africa
  Namibia = South West Africa
    Tsumeb
  Morocco
Americas
  United States = USA
    Arizona
    Pennsylvania
      Cornwall
  Brazil
  Chile
Asia
  Japan
Oceania
  Australia
    Tasmania
  New Zealand
