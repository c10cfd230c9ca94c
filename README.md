# bessel
A Stet package for whole runs of Bessel functions of the first kind, Jₙ(x), their slopes and their zeros, to any number of decimal places. It uses Miller's backward recurrence in multiword fixed point.

Add it with `stet add DIR local/bessel`, where DIR is this folder, and then:

```stet
import local/bessel { Argument }

fn main() {
  x = Argument.parse("2.5")
  for order, value in bessel.values(x, count: 3, digits: 20) {
    Console.print("J{order} = {value}")  // J0 = -0.04838377646819799633, and so on
  }

  slope = bessel.slopes(x, count: 1, digits: 10, first: 5)[0]
  Console.print("{slope}")  // 0.0347786298

  zeros = bessel.zeros(order: 0, count: 2, digits: 25)
  Console.print("{zeros[1]}")  // 5.5200781102863106495966041
}
```

demo/main.stet works out the sound modes of a round pipe. Build it with `stet build demo/main.stet -o tmp/demo`.

| Call | What it returns |
|-|-|
| `values(x, count, digits, first = 0)` | Jₙ(x) for `count` orders, from `first` up |
| `slopes(x, count, digits, first = 0)` | Jₙ′(x) for the same orders |
| `zeros(order, count, digits, first = 1)` | `count` positive zeros of that order, from the `first`th up |

- **An `Argument`** is an exact fraction, and may be negative. Make one with `parse`, `from_int`, `from_float`, `from_ratio` or `from_fixed`, which fail with `InvalidArgument` if they can't take it.
- **A result** is a `Fixed`, rounded to the nearest of `digits` *decimal places*. It prints in full, has `to_float()`, and holds its digits as the big integer `units`.
- **Limits.** Arguments, orders, counts and digits go up to 2⁴⁰.

## When it doesn't settle
Each number is worked out by two runs, with different starting orders and precisions, and is returned only if both round to the same digits. A run won't round a number that's too near halfway between two last digits. If the runs don't agree, the call tries again with more precision, and after `attempts` tries it fails with `NotSettled`. Each of the three calls takes `attempts` last, and the default is 8.

It takes an extreme case to use those up. J₁(10⁻⁷⁰⁰) to 700 places is one, as its next digits are a 4 and about 1,400 nines. It settles with `attempts: 9`.

## Speed and memory
The recurrence starts above x, so its time grows in step with x, and that of a zero with its distance above the order. At many digits, an argument of up to 19 significant digits is much faster than a long one. These times are from bench/main.stet on one core of a Xeon.

| Call | Digits | Time |
|-|-:|-:|
| 50 values at 12.345 | 15 | 16 µs |
| The same | 1,000 | 1 ms |
| The same | 10,000 | 60 ms |
| 50 values at an argument of 10,000 digits | 10,000 | 0.9 s |
| A million values at 1,000,000 | 30 | 0.3 s |
| The first 20 zeros of J₀ | 15 | 0.2 ms |
| The first 1,000 zeros of J₀ | 30 | 0.2 s |

Beyond the output, each run keeps about a dozen numbers, wherever it starts.

## What's proved, checked and tested
**Proved,** of calls that return:
- At zero, `values` never fails, order zero is exactly one, and every higher order is exactly zero.
- A call that succeeds gives as many numbers as were asked for, each with the requested number of places.
- Of two runs that are compared, one is always planned with a higher starting order and more words than the other.

**Checked on every call:** away from zero, a number is returned only if both runs rounded to it. It's proved that this check can't be skipped. The change of sign for a negative argument comes after it, and is only tested.

**Only tested:**
- That the digits are the true ones. Two runs could share a mistake, so results are compared with a plain power series, with published tables, and with mpmath at up to 10,000 digits and arguments of up to ten million.
- That no zero is skipped or repeated.
- That arguments are read exactly, and results are printed exactly.
- The multiword arithmetic, the rescaling, the rounding, and that the working values don't grow. Indexes and sums that aren't proved safe are checked as they run.
