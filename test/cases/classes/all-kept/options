--classes 8
