--classes 7
