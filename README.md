# mutations

Applies and undoes the changes that Welsh and Irish make to a word's first letters.
