# Reviews

## 2027-01-08, after "A mode's shape across the pipe"
**No bug found.** I called the package from a separate program, added as README.md says.

What I tried, with no wrong answer and no panic inside the package:
- **Values and slopes against mpmath:** 37,000 of them, at arguments from 10⁻⁹⁹⁹⁹ to ten million, negative, long and at word edges, with up to 2,700 digits. That includes the orders where they fade to zero, and the runs' agreeing checks nothing.
- **Ties built from a known answer:** 35,000 calls of `values`, `slopes` and `shape` just either side of one, with 1, 2, 3 and 8 attempts. Each was right or didn't settle, and all settled with 8.
- **Zeros and heights against mpmath:** 1,700 zeros and 12,000 heights, for both walls, at the center, at the wall and a hair from each.
- **High orders:** 4,600 zeros of orders up to 2⁴⁰ against the same with more digits, and 1,600 of those against Olver's expansion. The shapes of 150 modes up to order a million against `values`.
- **Bands:** 1,500 against mpmath's zeros, with bounds that are backward, negative or a rounded zero. 4,100 narrow ones around a known zero, up to order two million. Each wall's 45,000 modes up to 600, with 0 and 30 digits, and cut into 51 bands at their own zeros.
- **Arguments:** every text of up to six of `01.-+eE`, and 22,000 floats, with subnormals, infinities and NaN. `to_float` of 10,000 numbers.
- **Time:** 100,000 digits take 2 s, and an argument of a million digits takes 8 s. The demo prints the same bytes as before the ticket.

For the owner to decide. README.md or NOTES.md already names each of these:
1. **The wrong wall gives a believable wrong shape, with no warning.** Rigid (1, 1) at 0, 0.5 and 1 is 0.000000, 0.413226 and 0.581865. The same `Mode` with `:soft` gives 0.000000, 0.580725 and 0.000000, so a microphone could be put in the wrong place. Should that call be refused?
2. **A band that's far too wide is never refused.** `modes(:soft, 1,000,000, digits: 3)` had taken 1.7 GB when I stopped it after 2 s, and running out of memory ends the caller's program. Should it fail in a way that the caller can handle?
3. **A number outside its limits panics.** `zeros(0, 1, 5, first: 0)`, -1 digits and 33 attempts each stop the caller. The first is an easy slip, as `first` starts at 0 for `values`.
