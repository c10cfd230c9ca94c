# Notes

## Open questions about the spec
None.

## Rules that must always hold
1. I get an answer only after two runs, with different starting orders and precisions, agree on every digit that I asked for, and on which modes are in my band. Otherwise I'm told that it didn't settle.
2. Every value, slope, zero and height that I get is the true one, rounded to the nearest last digit.
3. At zero, order zero is exactly one and every higher order is exactly zero. So at a pipe's center, a mode of order 0 is exactly one, and every other is exactly zero.
4. I get one number for each order, zero or position that I asked for, in that order and with none skipped or repeated, or I get none at all.
5. My argument, bound or position is taken exactly as I gave it, or refused.
6. However high the recurrence starts, or my band lies, only a few working values are kept beyond my output.
7. A band gives me all of its modes or none. I get every mode whose true zero lies in it, once, under its right order and number, in rising order of the true zeros, and no other. So two bands that meet give just the list of the whole, and the digits that I ask for change neither the modes nor their places. A band is refused as too wide only if it holds more than a million, however high it lies, and one that does is never listed. That refusal comes before any zero is worked out, and takes no more memory than a list of a million modes.
8. If I get a shape, it's the shape of the mode that my band listed. With the other wall, I'm refused, whatever the band's digits and my positions were.

## Other rules
- Every result comes from the backward recurrence, even where an asymptotic formula would be faster.
- A band is refused as soon as more than a million of its modes have been counted, so I'm not told how many it holds.
- A height that needs more attempts doesn't slow down the other heights of its shape.
- A count of 0 gives an empty list.
- An argument's text is an optional sign, digits with an optional point, and an optional exponent from -9999 to 9999, with no spaces. Its digits may be any length.
- A float is taken at its exact binary value, so the float 0.1 isn't quite a tenth.
- A result that rounds to zero has no minus sign.
