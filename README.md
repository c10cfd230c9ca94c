# bessel
A Stet package for whole runs of Bessel functions of the first kind, Jₙ(x), their slopes, the zeros of both, every mode of a round pipe in a band, and each mode's shape, to any number of decimal places. It uses Miller's backward recurrence in multiword fixed point.

Add it with `stet add DIR local/bessel`, where DIR is this folder, and then:

```stet
import local/bessel { Argument }

fn main() {
  x = Argument.parse("2.5")
  for order, value in bessel.values(x, count: 3, digits: 20) {
    Console.print("J{order} = {value}")  // J0 = -0.04838377646819799633, and so on
  }

  slope = bessel.slopes(x, count: 1, digits: 10, first: 5)[0]
  Console.print("{slope}")  // 0.0347786298

  zeros = bessel.zeros(order: 0, count: 2, digits: 25)
  Console.print("{zeros[1]}")  // 5.5200781102863106495966041
}
```

demo/main.stet lists the sound modes of a rigid round pipe up to 6000 Hz, with their pressures from the center to the wall. Build it with `stet build demo/main.stet -o tmp/demo`.

| Call | What it returns |
|-|-|
| `values(x, count, digits, first = 0)` | Jₙ(x) for `count` orders, from `first` up |
| `slopes(x, count, digits, first = 0)` | Jₙ′(x) for the same orders |
| `zeros(order, count, digits, first = 1)` | `count` positive zeros of that order, from the `first`th up |
| `slope_zeros(order, count, digits, first = 1)` | The same of that order's slope. Zero itself isn't counted, so order 0's first is 3.8317 |
| `modes(wall, upper, digits, lower = 0)` | Every `Mode` of every order whose zero is between the bounds, in rising order, if there are at most a million |
| `shape(mode, wall, positions, digits)` | That mode's height at each position, from 0 at the center to 1 at the wall |

- **An `Argument`** is an exact fraction, and may be negative. Make one with `parse`, `from_int`, `from_float`, `from_ratio` or `from_fixed`, which fail with `InvalidArgument` if they can't take it.
- **A result** is a `Fixed`, rounded to the nearest of `digits` *decimal places*. It prints in full, has `to_float()`, and holds its digits as the big integer `units`.
- **Limits.** Arguments, orders, counts and digits go up to 2⁴⁰, but time and memory run out well before that. Attempts go from 1 to 32, and a zero's number starts at 1. An `Argument` beyond its limit is refused, and so is a band of more than a million modes, but any other number outside its limits panics. A call that runs out of memory ends the program, and doesn't fail with `NotSettled`.

## The modes of a pipe
A mode travels above its cut-on frequency. In a pipe of radius a, where sound has the speed c, the frequency f is the bound x = 2π f a / c, and a mode's zero gives its cut-on frequency the same way back.

```stet
import local/bessel { Argument }
import math { tau }

fn main() {
  (radius, speed_of_sound, hertz) = (0.05, 343.0, 4000.0)
  upper = Argument.from_float(tau * hertz * radius / speed_of_sound)
  for mode in bessel.modes(:rigid, upper, digits: 4) {
    cut_on = mode.zero.to_float() * speed_of_sound / (tau * radius)
    Console.print("({mode.order}, {mode.number}) {mode.zero}, from {cut_on.to_fixed(0)} Hz")
  }
  // (1, 1) 1.8412, from 2010 Hz
  // (2, 1) 3.0542, from 3335 Hz
}
```

- **The wall** is `:soft`, where the modes are the zeros of the values, or `:rigid`, where they're the zeros of the slopes.
- **A `Mode`** has its `order`, its `number` among all of that order's positive zeros, its `zero`, which is what `zeros` or `slope_zeros` gives for that order and number, and the `wall` that it was listed for. One that you build yourself needs all four.
- **A rigid pipe's plane wave isn't listed.** It travels at every frequency, and its zero is 0. Some tables count it as order 0's first zero, so their numbers for order 0 are one higher than these.
- **A mode above order 0 is listed once,** though it has two orientations.
- **The true zero decides** whether a mode is in the band, and where it comes in the list. So a zero may print as just outside the band, or the same as its neighbor, and other digits give the same modes in the same places.
- **The bounds** are `Argument`s, and aren't mirrored. A negative lower bound acts as 0. If the upper bound is 0 or less, or isn't above the lower one, the list is empty.
- **A band may hold up to 1,000,000 modes,** however high it lies. From 0, that's a bound of about 2,826. With more, the call fails with `TooWide`, as it does if you give a frequency in hertz for the bound. That comes before any zero is worked out, and takes no more memory than a list of a million modes. If you want more, ask for bands that meet.

## A mode's shape
A mode's height at a position is Jₙ(zero × position), where n is its order. It isn't scaled.

```stet
import local/bessel { Argument }

fn main() {
  mode = bessel.modes(:rigid, Argument.from_int(2), digits: 4)[0]  // (1, 1)
  positions = ["0", "0.5", "1"].map(text => Argument.parse(text))
  for height in bessel.shape(mode, :rigid, positions, digits: 6) {
    Console.print("{height}")  // 0.000000, 0.413226 and 0.581865
  }
}
```

- **The wall** has to be that of the band that listed the mode. With the other one, the call fails with `WrongWall`, whose `listed` is the mode's own wall. That holds even with no positions, or only the center, and it comes before a bad position.
- **The positions** are `Argument`s, and are fractions of the radius. They may come in any order, and may repeat. If one is below 0 or above 1, the call fails with `InvalidPosition`, whose `index` is that of the first such position.
- **The true zero is used,** and not the rounded one in the `Mode`. So you can ask for more digits than the band had.

## When it doesn't settle
Each number is worked out by two runs, with different starting orders and precisions, and is returned only if both round to the same digits. A run won't round a number that's too near halfway between two last digits. If the runs don't agree, the call tries again with more precision, and after `attempts` tries it fails with `NotSettled`. Each call takes `attempts` last, and the default is 8.

It takes an extreme case to use those up. J₁(10⁻⁷⁰⁰) to 700 places is one, as its next digits are a 4 and about 1,400 nines. It settles with `attempts: 9`.

`modes` also fails if the attempts run out before it knows which side of a bound a zero is on, or which of two zeros is the lower. Each of those questions has the full number of attempts. One attempt can usually tell apart numbers that differ by about 10⁻¹⁰, and each further one squares that, so the default settles a bound that matches a zero to 1,200 places. If they run out before the modes are counted, even a band that's too wide fails with `NotSettled`.

`shape` gives each height the full number of attempts, and fails as a whole if one of them doesn't settle.

## Speed and memory
The recurrence starts above x, so its time grows in step with x, whichever orders you ask for. At a billion, a call takes about 45 s. A zero's time grows with its distance above the order, so ten times as many zeros take up to a hundred times as long, and the first 30,000 of J₀ take about a minute.

A band up to x has about x² / 8 modes, and each takes time in step with x, so twice the bound takes up to eight times as long. Up to 2,000, that's half a million modes, 35 s and 50 MB. The largest band that's allowed takes about a minute and a half, and 100 MB, from 0. A narrow band only pays for its own modes, about x / 4 for each unit of width, and for counting the zeros below its two bounds. The counting takes time in step with x, and is a few minutes at a billion even if the band is empty. With only a few digits, a band takes about twice as long, as its zeros are found once to sort them and again to round them.

A shape finds its zero once, unless a height needs another attempt, so ask for all its positions in one call. Each height then costs about as much as one value at a long argument. A thousand heights of a mode near 200 take about 10 ms to 10 digits, and one height of a mode near a billion takes a minute or two.

At many digits, an argument of up to 19 significant digits is much faster than a long one. These times are from bench/main.stet on one core of a Xeon.

| Call | Digits | Time |
|-|-:|-:|
| 50 values at 12.345 | 15 | 16 µs |
| The same | 1,000 | 1 ms |
| The same | 10,000 | 60 ms |
| 50 values at an argument of 10,000 digits | 10,000 | 0.9 s |
| A million values at 1,000,000 | 30 | 0.3 s |
| The first 20 zeros of J₀ | 15 | 0.2 ms |
| The first 1,000 zeros of J₀ | 30 | 0.2 s |
| A rigid wall's 5,078 modes up to 200 | 10 | 0.1 s |
| Its 125,414 modes up to 1,000 | 10 | 5 s |
| Its one mode from 2,000 to 2,000.008 | 12 | 0.3 ms |
| Its 8 modes from 1,000,000 to 1,000,000.00004 | 12 | 0.4 s |

Beyond the output, each run keeps about a dozen numbers, wherever it starts. A band has four runs going at once, and sorts its list in place. A shape also keeps two estimates of its zero for each attempt that it has needed.

## What's proved, checked and tested
In short, it's proved that you only get an answer when two runs agree on it, and that each step's arithmetic is sound. That the answer is the true one is only tested, as both runs use one method and could share a mistake. The proofs assume the claims of Stet's `big` library.

A *run* is one working-out of an answer. It goes down the orders by the recurrence, and holds its numbers in 64-bit *words*, with some *guard bits* beyond your last digit. *Two runs* always means that one started from a higher order and had more words than the other.

**Proved of all six calls:**
- Every call ends, and each number has the places that you asked for.
- A call fails with `NotSettled` only after it has used all your attempts on one thing: its values or slopes, one zero, one height, which modes are in a band, or which of two modes comes first.
- No index, sum or conversion in the package's own code can fail. A call can still run out of memory, or reach one of the five panics below. And an order, a `first`, a count, or a number of digits or attempts that's outside its limits panics in your own code.

**Proved of `values`, `slopes`, `zeros` and `slope_zeros`:**
- You get as many numbers as you asked for.
- At zero, `values` and `slopes` never fail. Order zero is exactly one and every higher order is exactly zero. Order one's slope is a half (0 with no decimal places), and the others are zero.

**Proved of `modes`:**
- If the upper bound is 0 or less, or isn't above the lower one, it gives an empty list, and never fails.
- Otherwise it counts each order's zeros below both bounds, and unless it fails, lists just the modes that those counts put between them, once each. If it counts 2 below the lower bound and 5 below the upper, it lists that order's numbers 3, 4 and 5. It lists no order above the upper bound.
- Each mode records the wall that you gave.
- The list never has more than a million modes. The call fails with `TooWide` only when those counts put more than a million in the band, and then no zero has been looked for.

**Proved of `shape`:**
- You get one height for each position, in the same order, or you get none.
- It fails with `WrongWall` just when your wall isn't the one that the mode records. With the right wall, it fails with `InvalidPosition` just when a position is below 0 or above 1.
- At the center, a mode of order 0 is exactly one, and every other is exactly zero. That height always settles.

**Proved of arguments:** `from_ratio`, `from_int` and `from_fixed` take their number exactly, and refuse it only if it's beyond ±2⁴⁰ or its denominator is zero.

**Checked on every call,** and it's proved that the check can't be skipped:
- Away from zero, two runs agree on each value or slope, at its own order and at exactly your argument without its sign. For a negative argument, just the odd orders' values and the even orders' slopes then change sign.
- Two runs agree on each zero, alone or in a band. Both improve on one guess, which is made from the zero's order and number.
- Two runs agree on how many zeros each order has below each bound of a band. They ran at exactly your bound, or at 1 if it's less, and neither found that order's value or slope too near zero to be sure of its sign.
- In a band, each mode's zero was found to be less than the next one's, with both rounded to the same number of places.
- Away from the center, two runs agree on each height, at the mode's order. Each ran at exactly your position times its own estimate of the zero. Both estimates improve on the guess for the mode's own wall, order and number.

These checks have one gap. A run takes any order above the one that it started from to be zero, with no zeros to count. So for an order above both starts, their agreeing checks nothing.

**Proved of the arithmetic that both runs share:**
- Sums and differences that fit their words are exact, and so are conversions to and from big integers. Division by a word rounds down. A product is never too high, and is too low by at most two units of its lowest word for each word after the point.
- Each step follows the recurrence at the run's argument, to within the error that `Sweep.follows` gives, and never overflows. The starting order and precision never change on the way down.
- When the three working values grow too large, a step drops the same low words from each, rounding down, and counts what it dropped. It drops no more than it has to.
- While the normalizing sum is added up, each step adds an even order's value without overflow, and rescales the sum with the values. The values are then multiplied by 10^digits over the total, or half of that for slopes.
- A run's number is rounded to its nearest last digit. It's held back only when it's too near halfway for the guard bits to tell.
- The three working values never take more room than they began with, and the usual step allocates nothing. The other kind of step is only used from 128 words after the point, which is about 2,400 digits.

**Only tested:**
- **That the digits are the true ones.** No proof says that a run starts high enough, that the normalizing sum has every even order in it, that the steps' errors add up to less than the guard bits, or that Newton's method gets close enough to a zero. So results are compared with a plain power series, with published tables, and with mpmath at up to 10,000 digits (3,000 for zeros and heights) and arguments of up to ten million. A run's error is also measured against a finer run, even at the orders that it takes to be zero.
- **That a zero is the one whose number you asked for,** so that none is skipped or repeated, and a shape is that of the right mode. A wrong guess would lead both runs to the same wrong zero. So tests count the zeros below a result in two other ways, and check that a slope's zeros lie between the right zeros of the value.
- **That a soft wall's height at 1 is zero.**
- **That a band's counts are the true ones,** so that no mode is missing or extra, the limit falls at exactly a million, and two bands that meet give the list of the whole. No proof covers how a run counts changes of sign, Sturm's theorem that they count the zeros, or that no mode is below 1 or below its order. Bands are compared with asking for each order's zeros and sorting them by hand, and bounds are tried just either side of a zero.
- **That ordinary calls do settle,** and that more attempts settle a number that's near a tie, a zero that's near a bound, or two zeros that are near each other.
- **That `parse` and `from_float` read their number exactly,** that an argument is in lowest terms, that results are printed exactly, that `InvalidPosition` has the right index, and that `WrongWall` names the right wall.
- **That a whole call keeps only a few working values.** Calls of 100,000 steps, and a narrow band at 100,000, run under a memory limit of 64 KB.
- **That a refusal as too wide takes no more memory than a list of a million modes.** Bands up to 2⁴⁰ are refused under that limit. slow/million.stet lists a band of exactly a million, and is run by hand.

**The five panics** check, as the call runs, what has no proof. No input is known to reach one.

| Where | What it assumes |
|-|-|
| `plan.negligible_order` | The starting order, which is worked out in floats, is finite and at most about 2⁴⁸ |
| `roots.went_astray` | Each estimate of a zero is finite and positive, and its run starts above the order |
| `Pending.add` | A count of zeros is never negative, or more than 2⁴⁰ |
| `Run.new` | The normalizing total isn't zero |
| `sweep.raised` | A run isn't rescaled by more than 2⁶⁰ words in all |

The lemmas are in src/proofs/. `stet prove --list-claims` lists the claims.
