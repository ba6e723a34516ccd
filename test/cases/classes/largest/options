--classes 2
