--top 1
