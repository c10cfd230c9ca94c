# bessel
Whole runs of Bessel functions, their slopes and their zeros, to any number of decimal places.
