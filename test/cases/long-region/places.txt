Africa
  Saint Helena and Ascension and Tristan da Cunha (British Overseas Territory)
  Namibia
