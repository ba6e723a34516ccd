--top 1 --classes 1
