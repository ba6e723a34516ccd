--read-labels
