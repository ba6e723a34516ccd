Hydrates: has H2O
Carbides: has C
Sulfides: has S and lacks O
