# bessel
A Stet package for whole runs of Bessel functions of the first kind, Jₙ(x), their slopes and their zeros, to any number of decimal places. It uses Miller's backward recurrence in multiword fixed point.

Add it with `stet add DIR local/bessel`, where DIR is this folder, and then:

```stet
import local/bessel { Argument }

fn main() {
  x = Argument.parse("2.5")
  for order, value in bessel.values(x, count: 3, digits: 20) {
    Console.print("J{order} = {value}")  // J0 = -0.04838377646819799633, and so on
  }

  slope = bessel.slopes(x, count: 1, digits: 10, first: 5)[0]
  Console.print("{slope}")  // 0.0347786298

  zeros = bessel.zeros(order: 0, count: 2, digits: 25)
  Console.print("{zeros[1]}")  // 5.5200781102863106495966041
}
```

demo/main.stet works out the sound modes of a round pipe. Build it with `stet build demo/main.stet -o tmp/demo`.

| Call | What it returns |
|-|-|
| `values(x, count, digits, first = 0)` | Jₙ(x) for `count` orders, from `first` up |
| `slopes(x, count, digits, first = 0)` | Jₙ′(x) for the same orders |
| `zeros(order, count, digits, first = 1)` | `count` positive zeros of that order, from the `first`th up |

- **An `Argument`** is an exact fraction, and may be negative. Make one with `parse`, `from_int`, `from_float`, `from_ratio` or `from_fixed`, which fail with `InvalidArgument` if they can't take it.
- **A result** is a `Fixed`, rounded to the nearest of `digits` *decimal places*. It prints in full, has `to_float()`, and holds its digits as the big integer `units`.
- **Limits.** Arguments, orders, counts and digits go up to 2⁴⁰, but time and memory run out well before that. A call that runs out of memory ends the program, and doesn't fail with `NotSettled`.

## When it doesn't settle
Each number is worked out by two runs, with different starting orders and precisions, and is returned only if both round to the same digits. A run won't round a number that's too near halfway between two last digits. If the runs don't agree, the call tries again with more precision, and after `attempts` tries it fails with `NotSettled`. Each of the three calls takes `attempts` last, and the default is 8.

It takes an extreme case to use those up. J₁(10⁻⁷⁰⁰) to 700 places is one, as its next digits are a 4 and about 1,400 nines. It settles with `attempts: 9`.

## Speed and memory
The recurrence starts above x, so its time grows in step with x, whichever orders you ask for. At a billion, a call takes about 45 s. A zero's time grows with its distance above the order, so ten times as many zeros take up to a hundred times as long, and the first 30,000 of J₀ take about a minute.

At many digits, an argument of up to 19 significant digits is much faster than a long one. These times are from bench/main.stet on one core of a Xeon.

| Call | Digits | Time |
|-|-:|-:|
| 50 values at 12.345 | 15 | 16 µs |
| The same | 1,000 | 1 ms |
| The same | 10,000 | 60 ms |
| 50 values at an argument of 10,000 digits | 10,000 | 0.9 s |
| A million values at 1,000,000 | 30 | 0.3 s |
| The first 20 zeros of J₀ | 15 | 0.2 ms |
| The first 1,000 zeros of J₀ | 30 | 0.2 s |

Beyond the output, each run keeps about a dozen numbers, wherever it starts.

## What's proved, checked and tested
In short, the arithmetic and the comparison of two runs are proved. That the digits are those of the true Bessel function is only tested. The proofs assume the claims of Stet's `big` library.

**Proved of `values`, `slopes` and `zeros`:**
- Every call ends. One that succeeds gives as many numbers as were asked for, each with the requested number of places.
- At zero, `values` and `slopes` never fail. Order zero is exactly one and every higher order is exactly zero. Order one's slope is a half (0 with no decimal places), and the others are zero.
- A call fails only after `attempts` comparisons have each found no agreed answer. For `zeros`, that's on one zero.
- No index, sum or conversion in the package can fail. That leaves the four panics below.

**Checked on every call,** and it's proved that the check can't be skipped:
- Away from zero, each value or slope is what two runs rounded to, at its own order and at exactly the size of your argument. One run started from a higher order and had more words than the other. A run gives zero for an order above the one that it started from, so above both starts, their agreeing checks nothing.
- At a negative argument, just the odd values and the even slopes then change sign.
- Each zero is what two corrections rounded to, in the search for the zero of its own number. Their sweeps stopped at your order, and differ in the same two ways.

**Proved of the parts that both runs share:**
- Sums and differences that fit their words are exact, and so are conversions to and from big integers. Division by a word rounds down. A product is never too high, and is too low by at most two units of its lowest word for each word after the point.
- A sweep has its plan's starting order and precision. Each step follows the recurrence at the sweep's argument, to within the error that `Sweep.follows` gives, and never overflows.
- Rescaling drops the same words from all three values, rounds them down, and counts what it dropped. A step drops no more than it has to.
- Each step adds an even order's value to the normalizing sum without overflow, and rescales the sum with the values. The normalizing factor is 10^digits over the total, or half of that for slopes.
- Rounding gives the nearest last digit, with the run's guard bits to spare. It holds back only when a number is that near a tie.
- A sweep's three values never take more room than they began with. The usual step allocates nothing. The product that does allocate is only used when 2k / x has 128 words or more after the point, which takes about 2,400 digits and a long argument or a zero.

**Proved of arguments:** `from_ratio`, `from_int` and `from_fixed` take their number exactly, and refuse it only if it's beyond ±2⁴⁰ or its denominator is zero.

**Only tested:**
- That the digits are the true ones. No proof says that a run starts high enough, that the normalizing total has every even order in it, that the steps' errors add up to less than the guard bits, or that Newton's correction is right. So results are compared with a plain power series, with published tables, and with mpmath at up to 10,000 digits and arguments of up to ten million. A run's error is also measured against a finer run. For values and slopes, that includes the orders that it gives as zero.
- That ordinary calls do settle, and that more attempts settle a number that's near a tie.
- That no zero is skipped or repeated. Both runs start from one guess, so tests count the zeros below a result in two other ways.
- That `parse` and `from_float` read their number exactly, that an argument is in lowest terms, and that results are printed exactly.
- That a whole call keeps only a few working values. Calls of 100,000 steps run under a memory limit of 64 KB.

**The four panics** check, as the call runs, what has no proof. No input is known to reach one.

| Where | What it assumes |
|-|-|
| `plan.negligible_order` | The starting order, which is worked out in floats, is finite and at most about 2⁴⁸ |
| `roots.went_astray` | Each estimate of a zero is finite and positive, and its sweep starts above the order |
| `Run.new` | The normalizing total isn't zero |
| `sweep.raised` | A sweep isn't rescaled by more than 2⁶⁰ words in all |

The lemmas are in src/proofs/. `stet prove --list-claims` lists the claims.
