# bessel
Engineers who study sound and vibration in round pipes need Bessel functions, the wave shapes that fit a circle. The zeros of those functions say which waves, or *modes*, can travel along a pipe at a given frequency. Their values say where across the pipe each mode is strong or silent, and so where to put a microphone.

This Stet package works out those numbers to as many decimal places as you ask for. Going up from one order to the next quickly destroys their accuracy, so it comes down from a high order instead, which is Miller's backward recurrence. It works out each number twice, and only gives it to you if both agree.

## Getting started
In your own project, run `stet add DIR local/bessel`, where DIR is this folder. Then save this program as first.stet, and run it with `stet run first.stet`. It prints Bessel functions of the first kind, Jₙ(x), for the orders n from 0 to 2, and then a slope and a zero.

```stet
import local/bessel { Argument }

fn main() {
  x = Argument.parse("2.5")
  for order, value in bessel.values(x, count: 3, digits: 20) {
    Console.print("J{order} = {value}")
  }
  // J0 = -0.04838377646819799633
  // J1 = 0.49709410246427403801
  // J2 = 0.44605905843961722674

  slope = bessel.slopes(x, count: 1, digits: 10, first: 5)[0]
  Console.print("{slope}")  // 0.0347786298

  zeros = bessel.zeros(order: 0, count: 2, digits: 25)
  Console.print("{zeros[1]}")  // 5.5200781102863106495966041
}
```

For a whole job, run `stet run demo/main.stet` in this folder. It lists the sound modes of a rigid round pipe up to 6000 Hz, with their pressures from the center to the wall.

The package has six calls.

| Call | What it returns |
|-|-|
| `values(x, count, digits, first = 0)` | Jₙ(x) for `count` orders, from `first` up |
| `slopes(x, count, digits, first = 0)` | Jₙ′(x) for the same orders |
| `zeros(order, count, digits, first = 1)` | `count` positive zeros of that order, from the `first`th up |
| `slope_zeros(order, count, digits, first = 1)` | The same of that order's slope. Zero itself isn't counted, so order 0's first is 3.8317 |
| `modes(wall, upper, digits, lower = 0)` | Every `Mode` of every order whose zero is between the bounds, in rising order, if there are at most a million |
| `shape(mode, wall, positions, digits)` | That mode's height at each position, from 0 at the center to 1 at the wall |

- **An `Argument`** is an exact fraction, and may be negative. Make one with `parse`, `from_int`, `from_float`, `from_ratio` or `from_fixed`.
- **A result** is a `Fixed`, rounded to the nearest of `digits` *decimal places*. It prints in full, has `to_float()`, and holds its digits as the big integer `units`.

## The modes of a pipe
A mode travels above its cut-on frequency. In a pipe of radius a, where sound has the speed c, the frequency f is the bound x = 2π f a / c, and a mode's zero gives its cut-on frequency the same way back.

```stet
import local/bessel { Argument }
import math { tau }

fn main() {
  (radius, speed_of_sound, hertz) = (0.05, 343.0, 4000.0)
  upper = Argument.from_float(tau * hertz * radius / speed_of_sound)
  for mode in bessel.modes(:rigid, upper, digits: 4) {
    cut_on = mode.zero.to_float() * speed_of_sound / (tau * radius)
    Console.print("({mode.order}, {mode.number}) {mode.zero}, from {cut_on.to_fixed(0)} Hz")
  }
  // (1, 1) 1.8412, from 2010 Hz
  // (2, 1) 3.0542, from 3335 Hz
}
```

- **The wall** is `:soft`, where the modes are the zeros of the values, or `:rigid`, where they're the zeros of the slopes.
- **A `Mode`** has its `order`, its `number` among all of that order's positive zeros, its `zero`, which is what `zeros` or `slope_zeros` gives for that order and number, and the `wall` that it was listed for. One that you build yourself needs all four.
- **A rigid pipe's plane wave isn't listed.** It travels at every frequency, and its zero is 0. Some tables count it as order 0's first zero, so their numbers for order 0 are one higher than these.
- **A mode above order 0 is listed once,** though it has two orientations.
- **The true zero decides** whether a mode is in the band, and where it comes in the list. So a zero may print as just outside the band, or the same as its neighbor, and other digits give the same modes in the same places.
- **The bounds** are `Argument`s, and aren't mirrored. A negative lower bound acts as 0. If the upper bound is 0 or less, or isn't above the lower one, the list is empty.
- **A band may hold up to 1,000,000 modes,** however high it lies. From 0, that's a bound of about 2,826. With more, the call fails with `TooWide`, as it does if you give a frequency in hertz for the bound. That comes before any zero is worked out, and takes no more memory than a list of a million modes. If you want more, ask for bands that meet.

## A mode's shape
A mode's height at a position is Jₙ(zero × position), where n is its order. It isn't scaled.

```stet
import local/bessel { Argument }

fn main() {
  mode = bessel.modes(:rigid, Argument.from_int(2), digits: 4)[0]  // (1, 1)
  positions = ["0", "0.5", "1"].map(text => Argument.parse(text))
  for height in bessel.shape(mode, :rigid, positions, digits: 6) {
    Console.print("{height}")  // 0.000000, 0.413226 and 0.581865
  }
}
```

- **The wall** has to be that of the band that listed the mode. With the other one, the call fails with `WrongWall`, whose `listed` is the mode's own wall. That holds even with no positions, or only the center, and it comes before a bad position.
- **The positions** are `Argument`s, and are fractions of the radius. They may come in any order, and may repeat. If one is below 0 or above 1, the call fails with `InvalidPosition`, even if another position wouldn't settle.
- **The true zero is used,** and not the rounded one in the `Mode`. So you can ask for more digits than the band had.

## When a call fails
There are five kinds of failure. Each prints as a sentence, and a call that fails returns none of its numbers.

| Failure | It comes from | It means that |
|-|-|-|
| `InvalidArgument` | Making an `Argument` | It isn't a finite decimal number, has a zero denominator, is beyond ±2⁴⁰, or has an exponent beyond ±9999 |
| `NotSettled` | Any of the six calls | The attempts ran out before two runs agreed |
| `TooWide` | `modes` | The band holds more than a million modes |
| `WrongWall` | `shape` | The wall isn't the one that the mode was listed for |
| `InvalidPosition` | `shape` | A position is below 0 or above 1. Its `index` is that of the first such position, counting from 0 |

This program handles a band that's too wide, and goes on to the next.

```stet
import local/bessel { Argument, TooWide }

fn main() {
  for bound in [20_000, 6] {
    modes = bessel.modes(:rigid, Argument.from_int(bound), digits: 4) catch TooWide(problem) {
      Console.print("Up to {bound}, {problem}.")
      continue
    }

    Console.print("Up to {bound}, there are {modes.size} modes.")
  }
  // Up to 20000, the band holds more than 1,000,000 modes, which is the limit.
  // Up to 6, there are 6 modes.
}
```

### When it doesn't settle
A *run* is one working-out of an answer. Each number has two runs, with different starting orders and precisions, and is returned only if both round to the same digits. A run won't round a number that's too near halfway between two last digits. If the runs don't agree, the call tries again with more precision, and after `attempts` tries it fails with `NotSettled`. Each call takes `attempts` last, and the default is 8.

It takes an extreme case to use those up. J₁(10⁻⁷⁰⁰) to 700 places is one, as its next digits are a 4 and about 1,400 nines. It settles with `attempts: 9`.

`modes` also fails if the attempts run out before it knows which side of a bound a zero is on, or which of two zeros is the lower. Each of those questions has the full number of attempts. One attempt can usually tell apart numbers that differ by about 10⁻¹⁰, and each further one squares that, so the default settles a bound that matches a zero to 1,200 places. If they run out before the modes are counted, even a band that's too wide fails with `NotSettled`.

`shape` gives each height the full number of attempts, and fails as a whole if one of them doesn't settle.

### Panics, and running out of memory
Two things stop your program, and aren't failures. You can guard against both.

- **A number outside its limits panics.** Orders, counts and digits go from 0 to 2⁴⁰, a zero's number from 1 to 2⁴⁰, and attempts from 1 to 32. So check a number that you've computed by its type's `of`, which returns none if it's out of range. The types are `Order`, `Count`, `Digits`, `ZeroNumber` and `Attempts`.
- **A call that runs out of memory ends the program,** and time and memory run out well before those limits. So bound a call of unknown size by `tasks.isolated`, which fails with a `StopReport` if the call goes over its memory or its time. It also logs where the call was stopped.

```stet
import tasks { Limits, StopReport }
import local/bessel

const limits = Limits { cpu: :total(1s), memory: 64 << 20 }

fn describe_zero(n: Int) -> Text {
  number = bessel.ZeroNumber.of(n) else return "There's no zero number {n}."
  zeros = tasks.isolated(limits, () => bessel.zeros(0, count: 1, digits: 6, first: number))
    catch StopReport(_) { return "Zero number {n} takes too much time or memory." }
  "Zero number {n} is {zeros[0]}."
}

fn main() {
  for n in [0, 3, 100_000_000_000] { Console.print(describe_zero(n)) }
  // There's no zero number 0.
  // Zero number 3 is 8.653728.
  // Zero number 100000000000 takes too much time or memory.
}
```

## Speed and memory
The recurrence starts above x, so its time grows in step with x, whichever orders you ask for. At a billion, a call takes about 45 s. A zero's time grows with its distance above the order, so ten times as many zeros take up to a hundred times as long, and the first 30,000 of J₀ take about a minute.

A band up to x has about x² / 8 modes, and each takes time in step with x, so twice the bound takes up to eight times as long. Up to 2,000, that's half a million modes, 35 s and 50 MB. The largest band that's allowed takes about a minute and a half, and 100 MB, from 0. A narrow band only pays for its own modes, about x / 4 for each unit of width, and for counting the zeros below its two bounds. The counting takes time in step with x, and is a few minutes at a billion even if the band is empty. With only a few digits, a band takes about twice as long, as its zeros are found once to sort them and again to round them.

A shape finds its zero once, unless a height needs another attempt, so ask for all its positions in one call. Each height then costs about as much as one value at a long argument. A thousand heights of a mode near 200 take about 10 ms to 10 digits, and one height of a mode near a billion takes a minute or two.

At many digits, an argument of up to 19 significant digits is much faster than a long one. These times are from bench/main.stet on one core of a Xeon.

| Call | Digits | Time |
|-|-:|-:|
| 50 values at 12.345 | 15 | 16 µs |
| The same | 1,000 | 1 ms |
| The same | 10,000 | 60 ms |
| 50 values at an argument of 10,000 digits | 10,000 | 0.9 s |
| A million values at 1,000,000 | 30 | 0.3 s |
| The first 20 zeros of J₀ | 15 | 0.2 ms |
| The first 1,000 zeros of J₀ | 30 | 0.2 s |
| A rigid wall's 5,078 modes up to 200 | 10 | 0.1 s |
| Its 125,414 modes up to 1,000 | 10 | 5 s |
| Its one mode from 2,000 to 2,000.008 | 12 | 0.3 ms |
| Its 8 modes from 1,000,000 to 1,000,000.00004 | 12 | 0.4 s |

Beyond the output, each run keeps about a dozen numbers, wherever it starts. A band has four runs going at once, and sorts its list in place. A shape also keeps two estimates of its zero for each attempt that it has needed.

## What you can rely on
It's proved that you only get an answer when two runs agree on it, and that each step's arithmetic is sound. That the answer is the true one is only tested, as both runs use one method and could share a mistake. The proofs assume that Stet's `big` library keeps its own claims.

### Proved
- **Every call ends.** Unless it fails, you get as many numbers as you asked for, with the places that you asked for. A shape's heights are in the order of its positions.
- **Each failure has its cause.** `NotSettled` means that all your attempts were used on one thing, such as one zero or one height. `TooWide` means that over a million modes were counted, and no zero was looked for. You get `WrongWall` just when the walls differ, and otherwise `InvalidPosition` just when a position is outside the pipe.
- **Values and slopes at zero are exact, and so is a height at the center.** They always settle. Order 0's value is one, order 1's slope is a half (0 with no decimal places), and the rest are zero.
- **A band lists just the modes that were counted between its bounds,** once each, with your wall, and never more than a million. It lists no order above the upper bound. If that bound is 0 or less, or isn't above the lower one, you always get an empty list.
- **`from_ratio`, `from_int` and `from_fixed` are exact.** They only refuse a number beyond ±2⁴⁰, or a zero denominator.
- **Each step follows the recurrence,** to within a small stated error. Rescaling only drops the low words that it has to, and a run's number is rounded to its nearest last digit, unless it's too near halfway to tell. The three working values never take more room than they began with, and a step allocates nothing unless its precision is above about 2,400 digits.
- **No index, sum or conversion in the package can fail,** apart from the five assumptions below. A call can still run out of memory, and a number outside its limits still panics.

### Checked on every call
It's proved that these checks can't be skipped. Of any two runs, one starts from a higher order and is more precise than the other.

- Two runs agree on each value or slope away from zero, at exactly your argument without its sign. A negative argument then changes just the signs that it should.
- Two runs agree on each zero. Both improve on one guess, which is made from the zero's order and number.
- Two runs agree on how many zeros each order has below each bound of a band, and neither finds the bound too near a zero to tell. They run at exactly your bound, or at 1 if it's less. Each listed zero is found to be less than the next.
- Two runs agree on each height away from the center. Each runs at exactly your position times its own estimate of that mode's zero.

These checks have one gap. A run takes any order above the one that it started from to be zero, with no zeros to count. So for an order above both starts, their agreeing checks nothing.

### Only tested
- **That the digits are the true ones.** No proof says that a run starts high enough, that the sum which sets its scale has every even order in it, that the steps' errors add up to less than its spare precision, or that Newton's method gets close enough to a zero. So results are compared with a power series, published tables, finer runs, and mpmath at up to 10,000 digits (3,000 for zeros and heights) and arguments of up to ten million.
- **That a zero is the one whose number you asked for,** so that none is skipped or repeated, and a shape is that of the right mode. A wrong guess would lead both runs to the same wrong zero, so tests count the zeros below a result in other ways.
- **That a band's counts are the true ones,** so that no mode is missing or extra, the limit falls at exactly a million, and two bands that meet give the list of the whole. No proof covers how a run counts changes of sign, Sturm's theorem that they count the zeros, or that no mode is below 1 or below its order. Bands are compared with zeros that are found one by one.
- **That ordinary calls do settle,** and that more attempts settle a number near a tie, a zero near a bound, or two zeros near each other.
- **That a whole call keeps only a few working values,** and that a refusal as too wide takes no more memory than a list of a million modes. Tests run such calls under a memory limit.
- **The smaller promises:** that a soft wall's height at 1 is zero, `parse` and `from_float` are exact, an argument is in lowest terms, results print exactly, and `InvalidPosition` and `WrongWall` name the right index and wall.

Five assumptions have no proof, so the package checks them as it runs, and panics if one is false. No input is known to do that.
1. A run's starting order, which is worked out in floats, is finite and at most about 2⁴⁸.
2. Each estimate of a zero is finite and positive, and its run starts above the order.
3. A count of zeros is never negative, or more than 2⁴⁰.
4. The sum that sets a run's scale isn't zero.
5. A run isn't rescaled by more than 2⁶⁰ words in all.

`stet prove --list-claims` gives the exact claims, with the arithmetic's error bounds.

## Where things are
- bessel.stet has the six calls, and what's claimed of each. demo/ has the rigid pipe.
- src/ has the private modules, with their own tests beside them and their lemmas in src/proofs/.
- tests/ has the tests of the six calls, the power series that they're compared with, and their shared helpers.
- test/ has a script that checks large cases, and mpmath's answers for it.
- slow/ lists a band of exactly a million modes, which takes too long for every change. bench/ times the calls. To run either, build it first, as in `stet build bench/main.stet -o tmp/bench`.

To check a change, run `stet prove --thorough` and then `stet test --thorough --scripts`.
