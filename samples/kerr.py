"""Works out a rotating black hole's curvature exactly, and prints kerr.curv with the old writer.

Every component is computed by itself, with no use of symmetry. The coordinates are Boyer and
Lindquist's, with x for the cosine of the polar angle, so that all the values are fractions.
"""

import sys
from fractions import Fraction
from itertools import product
from pathlib import Path

sys.path.insert(0, str(Path(__file__).resolve().parent.parent / "legacy"))
from curvfile import Spacetime, Tensor, dumps

AXES = range(4)
T, R, X, PHI = AXES
MASS, SPIN = 1, Fraction(1, 2)


class Series:
    """A Taylor series to second order. Each key is a sorted tuple of the axes in that term."""

    def __init__(self, pairs):
        self.terms = {}
        for axes, value in pairs:
            if len(axes) <= 2:
                key = tuple(sorted(axes))
                self.terms[key] = self.terms.get(key, 0) + Fraction(value)

    def __add__(self, other):
        return Series([*self.terms.items(), *other.terms.items()])

    def __sub__(self, other):
        return self + other * constant(-1)

    def __mul__(self, other):
        return Series((a + b, u * v) for a, u in self.terms.items() for b, v in other.terms.items())

    def __truediv__(self, other):
        scale = constant(1 / other.terms[()])
        small = constant(1) - other * scale
        return self * scale * (constant(1) + small + small * small)

    def derivative(self, axes):
        value = self.terms.get(tuple(sorted(axes)), Fraction(0))
        return 2 * value if len(set(axes)) < len(axes) else value


def constant(value):
    return Series([((), value)])


def metric_near(position):
    r, x = (Series([((), position[axis]), ((axis,), 1)]) for axis in (R, X))
    a, one = constant(SPIN), constant(1)
    sigma = r * r + a * a * x * x
    delta = r * r - constant(2 * MASS) * r + a * a
    sine_squared = one - x * x
    pull = constant(2 * MASS) * r / sigma

    metric = {index: constant(0) for index in product(AXES, AXES)}
    metric[T, T] = pull - one
    metric[R, R] = sigma / delta
    metric[X, X] = sigma / sine_squared
    metric[PHI, PHI] = (r * r + a * a + pull * a * a * sine_squared) * sine_squared
    metric[T, PHI] = metric[PHI, T] = constant(-1) * pull * a * sine_squared
    return metric


def tables_at(position):
    """Returns the metric and the Riemann tensor, with all their indices lowered."""
    metric = metric_near(position)

    def g(a, b, *axes):
        return metric[a, b].derivative(axes)

    def christoffel(a, b, c):
        return (g(a, b, c) + g(a, c, b) - g(b, c, a)) / 2

    determinant = g(T, T) * g(PHI, PHI) - g(T, PHI) ** 2
    inverse = {(R, R): 1 / g(R, R), (X, X): 1 / g(X, X)}
    inverse[T, T], inverse[PHI, PHI] = g(PHI, PHI) / determinant, g(T, T) / determinant
    inverse[T, PHI] = inverse[PHI, T] = -g(T, PHI) / determinant

    riemann = {}
    for a, b, c, d in product(AXES, repeat=4):
        linear = (g(a, d, b, c) + g(b, c, a, d) - g(b, d, a, c) - g(a, c, b, d)) / 2
        riemann[a, b, c, d] = linear + sum(
            value * (christoffel(e, b, c) * christoffel(f, a, d) - christoffel(e, b, d) * christoffel(f, a, c))
            for (e, f), value in inverse.items()
        )

    # This is a vacuum, so its Ricci tensor has to vanish.
    for b, d in product(AXES, AXES):
        assert sum(value * riemann[a, b, c, d] for (a, c), value in inverse.items()) == 0

    return {index: g(*index) for index in metric}, riemann


def spacetime():
    points = {"equator": [0, 3, 0, 0], "north": [0, 2, Fraction(1, 2), 0]}
    metric = Tensor("g", "ab", [(1, "ba")])
    symmetries = [(-1, "bacd"), (-1, "abdc"), (1, "cdab")]
    riemann = Tensor("R", "abcd", symmetries, [[(1, "abcd"), (1, "acdb"), (1, "adbc")]])
    for name, position in points.items():
        metric.tables[name], riemann.tables[name] = tables_at(position)
    return Spacetime(f"Kerr, M = {MASS}, a = {SPIN}", ["t", "r", "x", "phi"], points, [metric, riemann])


if __name__ == "__main__":
    print(dumps(spacetime()), end="")
