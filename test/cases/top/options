--read-labels --top 1
