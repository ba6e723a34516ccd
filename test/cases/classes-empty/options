--classes 3
