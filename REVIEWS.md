# Reviews

## 2027-01-08, after "A mode's shape across the pipe"
**No bug found.** I called the package from a separate program, added as README.md says.

What I tried, with no wrong answer and no panic inside the package:
- **Values and slopes against mpmath:** 37,000 of them, at arguments from 10⁻⁹⁹⁹⁹ to ten million, negative, long and at word edges, with up to 2,700 digits. That includes the orders where they fade to zero, and the runs' agreeing checks nothing.
- **Ties built from a known answer:** 35,000 calls of `values`, `slopes` and `shape` just either side of one, with 1, 2, 3 and 8 attempts. Each was right or didn't settle, and all settled with 8.
- **Zeros and heights against mpmath:** 1,700 zeros and 12,000 heights, for both walls, at the center, at the wall and a hair from each.
- **High orders:** 4,600 zeros of orders up to 2⁴⁰ against the same with more digits, and 1,600 of those against Olver's expansion. The shapes of 150 modes up to order a million against `values`.
- **Bands:** 1,500 against mpmath's zeros, with bounds that are backward, negative or a rounded zero. 4,100 narrow ones around a known zero, up to order two million. Each wall's 45,000 modes up to 600, with 0 and 30 digits, and cut into 51 bands at their own zeros.
- **Arguments:** every text of up to six of `01.-+eE`, and 22,000 floats, with subnormals, infinities and NaN. `to_float` of 10,000 numbers.
- **Time:** 100,000 digits take 2 s, and an argument of a million digits takes 8 s. The demo prints the same bytes as before the ticket.

For the owner to decide. README.md or NOTES.md already names each of these:
1. **The wrong wall gives a believable wrong shape, with no warning.** Rigid (1, 1) at 0, 0.5 and 1 is 0.000000, 0.413226 and 0.581865. The same `Mode` with `:soft` gives 0.000000, 0.580725 and 0.000000, so a microphone could be put in the wrong place. Should that call be refused?
2. **A band that's far too wide is never refused.** `modes(:soft, 1,000,000, digits: 3)` had taken 1.7 GB when I stopped it after 2 s, and running out of memory ends the caller's program. Should it fail in a way that the caller can handle?
3. **A number outside its limits panics.** `zeros(0, 1, 5, first: 0)`, -1 digits and 33 attempts each stop the caller. The first is an easy slip, as `first` starts at 0 for `values`.

## 2027-01-09, a second look at the same code
**No bug found.** I used a separate caller again, and looked where the review above didn't.

What I tried, with no wrong answer and no panic inside the package:
- **Each change of precision:** 11,000 calls for zeros and heights against mpmath, at every count of digits up to 419, and around 2,400, where the kind of step changes.
- **Fractions:** 10,700 calls of `values` and `slopes` against mpmath, at 315 arguments from `from_ratio`. Their parts were at word edges, negative or not in lowest terms, or they were the best fractions for a zero, to as many as 600 places.
- **Far above ten million:** values at a billion and at 2³² + 1.5, slopes at -123,456,789.123, and the 30,000,000th zero for each wall, with a height of the rigid one, all against mpmath.
- **Middle orders, by another method:** 300 zeros of orders from 100 to 300,000, with their numbers and 1,200 heights, mostly where the shape first rises. The reference was the forward recurrence from mpmath's J₀ and J₁.
- **No mode missing or extra,** by that reference's counts: each wall's half a million modes up to 2,000, and 60 narrow bands between 1,000 and 500,000.
- **Near ties:** each wall's 40 closest pairs of modes up to 2,000, down to 10⁻⁸ apart, listed with 0 digits and then split by a bound between them. 28 bounds that match a zero to 1,200 places, up to order 300,000, which all settled as README.md says. 3,200 heights in shuffled lists that mix near ties with easy positions, so that they share estimates from different attempts.
- **Other ways to run it:** 1,500 mixed calls gave the same text in a plain build, a development build, a JavaScript build, and 16 tasks at once. A small caller's release passes too.
- **Odd text:** Unicode digits and minus signs, `1_000`, `1,5`, `0x10`, a byte-order mark and a NUL are all refused.
- **Time:** none of 55 calls with extreme arguments, orders, digits or attempts took much over 2 s. A value at 2³² takes nearly three minutes, in step with what README.md says.

Nothing new for the owner to decide, and the three questions above are still open. On the second, a Stet caller can already protect itself. Inside `tasks.isolated` with a limit of 64 MB, the band up to a million fails in a way that the caller can catch. A CPU limit stops `values` at 2⁴⁰ in the same way. README.md mentions neither.
