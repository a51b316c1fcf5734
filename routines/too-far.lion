# The last leap is longer than the costume.
leap 2, leap 3, rear
leap 4
