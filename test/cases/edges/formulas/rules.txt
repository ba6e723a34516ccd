# Mine
Alloys: only Fe, Ni
Sulfides: has S1 and lacks O
Perhaps fluorides: may have F and not has F
Vanadates: has VO4
Sulfates: has SO4, MoO4, WO4
Halides: has Cl
Oxides: otherwise
Oxides: species Limonite
