--read-labels --depth 1 --classes 1
