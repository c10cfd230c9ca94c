"""Prints cases.txt, which holds mpmath's answers for test/large.stet.

Each line is `value X ORDER DIGITS UNITS`, the same for `slope`, or `zero ORDER NUMBER DIGITS UNITS`,
the same for `slope_zero`, or `soft ORDER,NUMBER POSITION DIGITS UNITS` for a mode's height, the same
for `rigid`, where UNITS is the answer times 10^DIGITS.
"""
import sys

from mpmath import besselj, besseljzero, findroot, mp, mpf, nint

sys.set_int_max_str_digits(0)

LONG = "3." + "142857" * 500
CASES = [
    ("value", "10000000", 0, 30),
    ("value", "-1000000.125", 7, 100),
    ("slope", "1000000.125", 2, 40),
    ("value", "5000", 4990, 60),
    ("slope", "5000", 5200, 60),
    ("value", "1", 1000, 3000),
    ("value", "1e-300", 3, 1000),
    ("value", "12.345", 5, 10000),
    ("slope", LONG, 1, 3000),
    ("zero", "0", 1, 3000),
    ("zero", "0", 1000000, 40),
    ("zero", "3", 5000, 200),
    ("zero", "200", 1, 50),
    ("zero", "200", 77, 50),
    ("slope_zero", "1", 1, 3000),
    ("slope_zero", "2", 1000000, 40),
    ("slope_zero", "200", 1, 50),
    ("slope_zero", "200", 77, 50),
    ("soft", "0,1", "0.3", 3000),
    ("soft", "0,1000000", "0.999", 40),
    ("soft", "200,77", "0.25", 50),
    ("rigid", "1,1", "1", 3000),
    ("rigid", "2,1000000", "1e-5", 40),
    ("rigid", "200,1", "0.9", 50),
]


def answer(kind, first, second, digits):
    if kind in ("value", "slope"):
        return besselj(second, mpf(first), derivative=int(kind == "slope"), maxprec=100000)
    if kind in ("soft", "rigid"):
        order, number = first.split(",")
        zero = answer("zero" if kind == "soft" else "slope_zero", order, int(number), digits)
        return answer("value", zero * mpf(second), int(order), digits)
    derivative = int(kind == "slope_zero")
    with mp.workdps(30):
        rough = besseljzero(int(first), second, derivative)
    return findroot(lambda x: besselj(int(first), x, derivative), (rough, rough + mpf("1e-20")))


for kind, first, second, digits in CASES:
    mp.dps = digits + 60
    units = int(nint(answer(kind, first, second, digits) * mpf(10) ** digits))
    print(kind, first, second, digits, units)
