// The notice that a save couldn't be read.
