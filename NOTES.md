# Notes

## Open questions about the spec
- **Are the requested digits decimal places or significant digits?** We take them as decimal places, since the spec asks for fixed point. So J₁₀₀(1), which is about 10⁻¹⁸⁹, is zero to 30 digits.
- **Which Bessel functions?** We take those of the first kind, Jₙ, for whole orders from 0 up and a real argument. Those are the ones that are one or zero at zero.
- **What does a caller supply for zeros?** The spec says "an argument and digit count", but a zero is itself an argument. We take an order, and which of its zeros are wanted. Zeros of the slopes aren't offered, though sound in a rigid pipe needs them for every mode but the ring-shaped ones.
- **Must every result come from the backward recurrence?** We take it that it must. So 100,000 zeros of J₀ would take about ten minutes, and a value at 10¹¹ over an hour, even at an order so high that it rounds to zero. An asymptotic formula could give those in seconds, but it has no two starting orders to compare.

## Rules that must always hold
1. I get an answer only after two runs, with different starting orders and precisions, agree on every digit that I asked for. Otherwise I'm told that it didn't settle.
2. Every value, slope and zero that I get is the true one, rounded to the nearest last digit.
3. At zero, order zero is exactly one and every higher order is exactly zero.
4. I get just the orders or zeros that I asked for, in order, with none skipped or repeated.
5. My argument is taken exactly as I gave it, or refused.
6. However high the recurrence starts, it keeps only a few working values beyond my output.

## Other rules
- At zero, results are exact, so no runs are made. The slope of order one is a half there, and all the others are zero. With no decimal places, that half rounds to 0.
- Zero itself is never listed as a zero, though every order above 0 vanishes there.
- If one number of a call doesn't settle, the whole call fails, and none is returned.
- A count of 0 gives an empty list.
- An order, a count, a number of digits or of attempts (1 to 32) that's outside its type's range is the caller's mistake, and panics.
- An argument's text is an optional sign, digits with an optional point, and an optional exponent from -9999 to 9999, with no spaces. Its digits may be any length.
- A float is taken at its exact binary value, so the float 0.1 isn't quite a tenth.
- A result that rounds to zero has no minus sign.
