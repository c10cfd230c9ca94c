# Notes

## Open questions about the spec
None.

## Rules that must always hold
1. I get an answer only after two runs, with different starting orders and precisions, agree on every digit that I asked for, and on which modes are in my band. Otherwise I'm told that it didn't settle.
2. Every value, slope, zero and height that I get is the true one, rounded to the nearest last digit.
3. At zero, order zero is exactly one and every higher order is exactly zero. So at a pipe's center, a mode of order 0 is exactly one, and every other is exactly zero.
4. I get just the orders or zeros that I asked for, in order, with none skipped or repeated.
5. My argument, bound or position is taken exactly as I gave it, or refused.
6. However high the recurrence starts, or my band lies, only a few working values are kept beyond my output.
7. A band gives me every mode whose true zero lies in it, once, under its right order and number, in rising order of the true zeros, and no other. So two bands that meet give just the list of the whole, and the digits that I ask for change neither the modes nor their places.
8. I get one height for each position, in the order that I gave them, or I get none.
9. If I get a shape, it's the shape of the mode that my band listed. With the other wall, I'm refused, whatever the band's digits and my positions were.
10. I get every mode in my band, or none. It's refused as too wide only if it holds more than a million, however high it lies, and one that does is never listed. The refusal comes before any zero is worked out, and takes no more memory than a list of a million modes.

## Other rules
- Every result comes from the backward recurrence, even where an asymptotic formula would be faster.
- At zero, results are exact, so no runs are made. The slope of order one is a half there, and all the others are zero. With no decimal places, that half rounds to 0.
- Zero itself is never listed or counted as a zero, of a value or of a slope. So the first zero of order 0's slope is 3.8317.
- If one number of a call doesn't settle, the whole call fails, and none is returned. So does a band, if a zero's side of a bound or its place in the list doesn't settle.
- A band is refused as soon as more than a million of its modes have been counted, so I'm not told how many it holds. If the attempts run out first, I'm told that it didn't settle.
- A mode's zero is the same number that asking by its order and number gives, so it may print as just outside its band.
- Bounds aren't mirrored. A negative lower bound acts as 0. If the upper bound is 0 or less, or isn't above the lower one, the list is empty, and no runs are made.
- A narrow band high up doesn't cost as much as listing everything below it.
- A shape is stretched to the mode's true zero, and not to the rounded one that the band listed. So the band's digits don't change it, and a soft wall's height at 1 is zero to any number of places.
- The wall is checked first, and then every position, before any height is worked out, so a call with a bad position is always refused, even if another wouldn't settle. The refusal gives the index of the first bad one.
- Each height has the full number of attempts. One that needs more of them doesn't slow down the others.
- A count of 0 gives an empty list.
- An order, a count, a number of digits or of attempts (1 to 32) that's outside its type's range is the caller's mistake, and panics.
- An argument's text is an optional sign, digits with an optional point, and an optional exponent from -9999 to 9999, with no spaces. Its digits may be any length.
- A float is taken at its exact binary value, so the float 0.1 isn't quite a tenth.
- A result that rounds to zero has no minus sign.
