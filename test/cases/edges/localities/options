--depth 3
