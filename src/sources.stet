// What the program last read or wrote in the folder, so that it can tell if that has changed.
