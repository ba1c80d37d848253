shelters: the village "Char" has more vulnerable people than people
