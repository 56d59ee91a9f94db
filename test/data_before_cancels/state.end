
506384165 2775 12 2 1772
