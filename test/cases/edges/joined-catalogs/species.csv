name;status;formula;refers to
Sphalerite;species;(Zn,Fe)S;
Galena;species;PbS;
Blende;old name;;Sphalerite
Black jack;variety;;Blende
Lead glance;synonym;;Galena
Glance;old name;;Lead glance
Glance;old name;;Blende
Glanz;synonym;;Glance
