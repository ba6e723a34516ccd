Locality|Donor|Number|Minerals
Cumberland|Gift, 1921|A 1|black  JACK; Blende

Locality|Donor|Number|Minerals
Brazil||A 2|Lead glance
Brazil||A 3|Glanz
