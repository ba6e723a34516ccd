England
  Cumbria = Cumberland
  Derbyshire
Brazil
