# Each species goes to the class of the first rule that fits it.
Native elements: uncombined
Sulfides: has S, Se, Te and lacks O
Oxides: species Quartz; Opal

# In a formula with (Si,Al), silicon is optional, so "has Si" would miss it.
Silicates: may have Si and has O
Phosphates: has PO4, AsO4, VO4
Sulfates: has SO4, CrO4, MoO4, WO4
Borates: has B and has O
Carbonates: has CO3, NO3
Halides: has F, Cl, Br, I
Oxides: has O and lacks C
