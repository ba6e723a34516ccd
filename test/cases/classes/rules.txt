Native elements: uncombined
Sulfides: has S and lacks O
Halides: has F
Oxides: species Quartz; Goethite
Carbonates: has CO3
Borates: has B
Phosphates: has PO4
Silicates: has Si
