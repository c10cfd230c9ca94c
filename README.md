# bessel
A Stet package for whole runs of Bessel functions of the first kind, Jₙ(x), their slopes, the zeros of both, every mode of a round pipe in a band, and each mode's shape, to any number of decimal places. It uses Miller's backward recurrence in multiword fixed point.

Add it with `stet add DIR local/bessel`, where DIR is this folder, and then:

```stet
import local/bessel { Argument }

fn main() {
  x = Argument.parse("2.5")
  for order, value in bessel.values(x, count: 3, digits: 20) {
    Console.print("J{order} = {value}")  // J0 = -0.04838377646819799633, and so on
  }

  slope = bessel.slopes(x, count: 1, digits: 10, first: 5)[0]
  Console.print("{slope}")  // 0.0347786298

  zeros = bessel.zeros(order: 0, count: 2, digits: 25)
  Console.print("{zeros[1]}")  // 5.5200781102863106495966041
}
```

demo/main.stet lists the sound modes of a rigid round pipe up to 6000 Hz, with their pressures from the center to the wall. Build it with `stet build demo/main.stet -o tmp/demo`.

| Call | What it returns |
|-|-|
| `values(x, count, digits, first = 0)` | Jₙ(x) for `count` orders, from `first` up |
| `slopes(x, count, digits, first = 0)` | Jₙ′(x) for the same orders |
| `zeros(order, count, digits, first = 1)` | `count` positive zeros of that order, from the `first`th up |
| `slope_zeros(order, count, digits, first = 1)` | The same of that order's slope. Zero itself isn't counted, so order 0's first is 3.8317 |
| `modes(wall, upper, digits, lower = 0)` | Every `Mode` of every order whose zero is between the bounds, in rising order |
| `shape(mode, wall, positions, digits)` | That mode's height at each position, from 0 at the center to 1 at the wall |

- **An `Argument`** is an exact fraction, and may be negative. Make one with `parse`, `from_int`, `from_float`, `from_ratio` or `from_fixed`, which fail with `InvalidArgument` if they can't take it.
- **A result** is a `Fixed`, rounded to the nearest of `digits` *decimal places*. It prints in full, has `to_float()`, and holds its digits as the big integer `units`.
- **Limits.** Arguments, orders, counts and digits go up to 2⁴⁰, but time and memory run out well before that. A call that runs out of memory ends the program, and doesn't fail with `NotSettled`.

## The modes of a pipe
A mode travels above its cut-on frequency. In a pipe of radius a, where sound has the speed c, the frequency f is the bound x = 2π f a / c, and a mode's zero gives its cut-on frequency the same way back.

```stet
import local/bessel { Argument }
import math { tau }

fn main() {
  (radius, speed_of_sound, hertz) = (0.05, 343.0, 4000.0)
  upper = Argument.from_float(tau * hertz * radius / speed_of_sound)
  for mode in bessel.modes(:rigid, upper, digits: 4) {
    cut_on = mode.zero.to_float() * speed_of_sound / (tau * radius)
    Console.print("({mode.order}, {mode.number}) {mode.zero}, from {cut_on.to_fixed(0)} Hz")
  }
  // (1, 1) 1.8412, from 2010 Hz
  // (2, 1) 3.0542, from 3335 Hz
}
```

- **The wall** is `:soft`, where the modes are the zeros of the values, or `:rigid`, where they're the zeros of the slopes.
- **A `Mode`** has its `order`, its `number` among all of that order's positive zeros, and its `zero`, which is what `zeros` or `slope_zeros` gives for that order and number.
- **A rigid pipe's plane wave isn't listed.** It travels at every frequency, and its zero is 0. Some tables count it as order 0's first zero, so their numbers for order 0 are one higher than these.
- **A mode above order 0 is listed once,** though it has two orientations.
- **The true zero decides** whether a mode is in the band, and where it comes in the list. So a zero may print as just outside the band, or the same as its neighbor, and other digits give the same modes in the same places.
- **The bounds** are `Argument`s, and aren't mirrored. A negative lower bound acts as 0. If the upper bound is 0 or less, or isn't above the lower one, the list is empty.

## A mode's shape
A mode's height at a position is Jₙ(zero × position), where n is its order. It isn't scaled.

```stet
import local/bessel { Argument }

fn main() {
  mode = bessel.modes(:rigid, Argument.from_int(2), digits: 4)[0]  // (1, 1)
  positions = ["0", "0.5", "1"].map(text => Argument.parse(text))
  for height in bessel.shape(mode, :rigid, positions, digits: 6) {
    Console.print("{height}")  // 0.000000, 0.413226 and 0.581865
  }
}
```

- **The wall** has to be that of the band that listed the mode. A `Mode` doesn't record it, so the other wall gives another mode's shape.
- **The positions** are `Argument`s, and are fractions of the radius. They may come in any order, and may repeat. If one is below 0 or above 1, the call fails with `InvalidPosition`, whose `index` is that of the first such position.
- **The true zero is used,** and not the rounded one in the `Mode`. So you can ask for more digits than the band had.

## When it doesn't settle
Each number is worked out by two runs, with different starting orders and precisions, and is returned only if both round to the same digits. A run won't round a number that's too near halfway between two last digits. If the runs don't agree, the call tries again with more precision, and after `attempts` tries it fails with `NotSettled`. Each call takes `attempts` last, and the default is 8.

It takes an extreme case to use those up. J₁(10⁻⁷⁰⁰) to 700 places is one, as its next digits are a 4 and about 1,400 nines. It settles with `attempts: 9`.

`modes` also fails if the attempts run out before it knows which side of a bound a zero is on, or which of two zeros is the lower. Each of those questions has the full number of attempts. One attempt can usually tell apart numbers that differ by about 10⁻¹⁰, and each further one squares that, so the default settles a bound that matches a zero to 1,200 places.

`shape` gives each height the full number of attempts, and fails as a whole if one of them doesn't settle.

## Speed and memory
The recurrence starts above x, so its time grows in step with x, whichever orders you ask for. At a billion, a call takes about 45 s. A zero's time grows with its distance above the order, so ten times as many zeros take up to a hundred times as long, and the first 30,000 of J₀ take about a minute.

A band up to x has about x² / 8 modes, and each takes time in step with x, so twice the bound takes up to eight times as long. Up to 2,000, that's half a million modes, 35 s and 45 MB. A narrow band only pays for its own modes, about x / 4 for each unit of width, and for counting the zeros below its two bounds. The counting takes time in step with x, and is a few minutes at a billion even if the band is empty. With only a few digits, a band takes about twice as long, as its zeros are found once to sort them and again to round them.

A shape finds its zero once, unless a height needs another attempt, so ask for all its positions in one call. Each height then costs about as much as one value at a long argument. A thousand heights of a mode near 200 take about 10 ms to 10 digits, and one height of a mode near a billion takes a minute or two.

At many digits, an argument of up to 19 significant digits is much faster than a long one. These times are from bench/main.stet on one core of a Xeon.

| Call | Digits | Time |
|-|-:|-:|
| 50 values at 12.345 | 15 | 16 µs |
| The same | 1,000 | 1 ms |
| The same | 10,000 | 60 ms |
| 50 values at an argument of 10,000 digits | 10,000 | 0.9 s |
| A million values at 1,000,000 | 30 | 0.3 s |
| The first 20 zeros of J₀ | 15 | 0.2 ms |
| The first 1,000 zeros of J₀ | 30 | 0.2 s |
| A rigid wall's 5,078 modes up to 200 | 10 | 0.1 s |
| Its 125,414 modes up to 1,000 | 10 | 5 s |
| Its one mode from 2,000 to 2,000.008 | 12 | 0.3 ms |
| Its 8 modes from 1,000,000 to 1,000,000.00004 | 12 | 0.4 s |

Beyond the output, each run keeps about a dozen numbers, wherever it starts. A band has four runs going at once, and sorts its list in place. A shape also keeps two estimates of its zero for each attempt that it has needed.

## What's proved, checked and tested
In short, the arithmetic and the comparison of two runs are proved. That the digits are those of the true Bessel function, and that a band's counts of zeros are the true ones, is only tested. The proofs assume the claims of Stet's `big` library.

**Proved of `values`, `slopes`, `zeros` and `slope_zeros`:**
- Every call ends. One that succeeds gives as many numbers as were asked for, each with the requested number of places.
- At zero, `values` and `slopes` never fail. Order zero is exactly one and every higher order is exactly zero. Order one's slope is a half (0 with no decimal places), and the others are zero.
- A call fails only after `attempts` comparisons have each found no agreed answer. For `zeros` and `slope_zeros`, that's on one zero.
- No index, sum or conversion in the package can fail. That leaves the five panics below.

**Proved of `modes`:**
- Every call ends, and each zero has the requested number of places.
- If the upper bound is 0 or less, or isn't above the lower one, it gives an empty list, and never fails.
- Otherwise, for each order up to the upper bound, it lists just the numbers above that order's count at the lower bound and up to its count at the upper one, once each. It lists no higher order.
- It fails only after the counts, one zero or the order of one pair has had all the caller's attempts.

**Proved of `shape`:**
- Every call ends. One that succeeds gives one height for each position, in the same order, each with the requested number of places.
- It fails with `InvalidPosition` just when a position is below 0 or above 1.
- At the center, a mode of order 0 is exactly one, and every other is exactly zero.
- It fails with `NotSettled` only after one height away from the center has had all the caller's attempts.

**Checked on every call,** and it's proved that the check can't be skipped:
- Away from zero, each value or slope is what two runs rounded to, at its own order and at exactly the size of your argument. One run started from a higher order and had more words than the other. A run gives zero for an order above the one that it started from, so above both starts, their agreeing checks nothing.
- At a negative argument, just the odd values and the even slopes then change sign.
- Each zero, of a value or a slope, alone or in a band, is what two corrections rounded to, in the search for the zero of its own number. Their sweeps stopped at its order, and differ in the same two ways.
- Each order's count at a bound is what two runs gave, which differ in those two ways too. They ran at exactly your bound, or at 1 if it's less. In each, the value or slope at that order was far enough from zero for the run's guard bits. A run counts no zeros for an order above the one that it started from.
- Each mode's zero was found to be less than the next one's, with both rounded to the same number of places.
- Away from the center, each height is what two runs rounded to at the mode's order, which differ in the same two ways, and give zero above their starts as for values. Each ran at exactly your position times its own estimate of the zero. Those estimates are two corrections in a row, in the search for the zero of the mode's wall, order and number, at the same attempt.

**Proved of the parts that both runs share:**
- Sums and differences that fit their words are exact, and so are conversions to and from big integers. Division by a word rounds down. A product is never too high, and is too low by at most two units of its lowest word for each word after the point.
- A sweep has its plan's starting order and precision. Each step follows the recurrence at the sweep's argument, to within the error that `Sweep.follows` gives, and never overflows.
- Rescaling drops the same words from all three values, rounds them down, and counts what it dropped. A step drops no more than it has to.
- Each step adds an even order's value to the normalizing sum without overflow, and rescales the sum with the values. The normalizing factor is 10^digits over the total, or half of that for slopes.
- Rounding gives the nearest last digit, with the run's guard bits to spare. It holds back only when a number is that near a tie.
- A sweep's three values never take more room than they began with. The usual step allocates nothing. The product that does allocate is only used when 2k / x has 128 words or more after the point, which takes about 2,400 digits and a long argument or a zero.

**Proved of arguments:** `from_ratio`, `from_int` and `from_fixed` take their number exactly, and refuse it only if it's beyond ±2⁴⁰ or its denominator is zero.

**Only tested:**
- That the digits are the true ones. No proof says that a run starts high enough, that the normalizing total has every even order in it, that the steps' errors add up to less than the guard bits, or that Newton's correction is right. So results are compared with a plain power series, with published tables, and with mpmath at up to 10,000 digits and arguments of up to ten million. A run's error is also measured against a finer run. For values and slopes, that includes the orders that it gives as zero.
- That a height's estimates of its zero are close enough, and so that a soft wall's height at 1 is zero. The error of a run and its estimate together is measured against a finer pair, and heights are compared with the power series, and with mpmath at up to 3,000 digits. Which index a refusal gives is only tested too.
- That ordinary calls do settle, and that more attempts settle a number that's near a tie, a zero that's near a bound, or two zeros that are near each other.
- That no zero is skipped or repeated. Both runs start from one guess, so tests count the zeros below a result in two other ways. A slope's zeros are checked to lie between the right zeros of the value.
- That a band's counts are the true ones, and so that two bands that meet give the list of the whole. No proof covers the adding up of a sweep's changes of sign, Sturm's theorem that they count its zeros, or that no mode is below 1 or below its order. Bands are compared with asking for each order's zeros and sorting them by hand, and bounds are tried just either side of a zero.
- That `parse` and `from_float` read their number exactly, that an argument is in lowest terms, and that results are printed exactly.
- That a whole call keeps only a few working values. Calls of 100,000 steps, and a narrow band at 100,000, run under a memory limit of 64 KB.

**The five panics** check, as the call runs, what has no proof. No input is known to reach one.

| Where | What it assumes |
|-|-|
| `plan.negligible_order` | The starting order, which is worked out in floats, is finite and at most about 2⁴⁸ |
| `roots.went_astray` | Each estimate of a zero is finite and positive, and its sweep starts above the order |
| `band.members` | A count of zeros is never negative, or more than 2⁴⁰ |
| `Run.new` | The normalizing total isn't zero |
| `sweep.raised` | A sweep isn't rescaled by more than 2⁶⁰ words in all |

The lemmas are in src/proofs/. `stet prove --list-claims` lists the claims.
