Native elements: uncombined
Sulfides: has S and lacks O
Carbonates: has CO3
Others: otherwise
