#!/usr/bin/env python3
"""Compares the sums of the built program, $PROGRAM, with a slow model's, and tries the largest ones."""

import os
import random
import subprocess
import sys
import unittest
from fractions import Fraction
from itertools import permutations, product
from math import prod
from pathlib import Path

PROJECT = Path(__file__).resolve().parent.parent
sys.dont_write_bytecode = True
sys.path[:0] = [str(PROJECT / "legacy"), str(PROJECT / "samples")]
import kerr
from curvfile import Spacetime, Tensor, dumps

RANKS = {"g": 2, "h": 2, "S": 0, "v": 1, "T": 2, "W": 3}
RIEMANN = [(-1, "bacd"), (-1, "abdc"), (1, "cdab")]
SEVEN, NINE = [3, 1, 1, 1, 1, 1, 2], [4, 1, 1, 1, 1, 1, 1, 1, 3]


def run(command, *arguments):
    """The largest runs take a few seconds, so the time limit only catches a much slower method."""
    line = [os.environ["PROGRAM"], command, "in.curv", *arguments]
    return subprocess.run(line, capture_output=True, text=True, timeout=30)


def determinant(g, rows, columns):
    if not rows:
        return 1
    return sum(
        (-1) ** at * g[rows[0], column] * determinant(g, rows[1:], columns[:at] + columns[at + 1 :])
        for at, column in enumerate(columns)
    )


def inverse_of(g, axes):
    """Uses Cramer's rule. Returns None for a metric that's unsymmetric or singular."""
    whole = determinant(g, axes, axes)
    if whole == 0 or any(g[a, b] != g[b, a] for a, b in g):
        return None
    others = [axes[:a] + axes[a + 1 :] for a in axes]
    return {(a, b): (-1) ** (a + b) * determinant(g, others[b], others[a]) / whole for a, b in g}


def spell(name, slots):
    return f"{name}[{','.join(height + letter for height, letter in slots)}]"


def spell_sum(terms):
    return " ".join(
        " ".join(["-" if number < 0 else "+", str(abs(number)), *(spell(*factor) for factor in factors)])
        for number, factors in terms
    ).removeprefix("+ ")


def sign(index):
    return (-1) ** sum(a > b for at, a in enumerate(index) for b in index[at:])


def write_forms(k):
    """Writes a flat metric, the Kerr-Schild metric of the null vector k, a five-form and Levi-Civita's tensor."""
    axes = range(len(k))
    names = " ".join(map(str, axes))
    lines = ["curvature-components 1", "spacetime Forms", f"coordinates {names}", f"point p {names}"]
    for name, mass in ("flat", 0), ("g", 1):
        lines += [f"tensor {name} ab", "at p"]
        lines += [f"[{a},{b}] = {(a == b) * (1 if a else -1) + mass * k[a] * k[b]}" for a, b in product(axes, axes)]
    for name, word in ("F", "abcde"), ("eps", "abcdefghi"[: len(k)]):
        lines += [f"tensor {name} {word}", f"symmetry {word} = -ba{word[2:]}", f"symmetry {word} = {word[1:]}a"]
        lines += ["at p", f"{list(axes[: len(word)])} = 1"]
    Path("in.curv").write_text("\n".join([*lines, "end"]))


def nonzero_lines(table):
    return [f"p: [{','.join(map(str, index))}] = {value}" for index, value in sorted(table.items()) if value]


class Case:
    """A random file, options and sum. A slot is a height, which is "^" or "", and a letter."""

    def __init__(self, rng):
        self.axes = list(range(rng.randint(1, 3)))
        self.metric = rng.choice("gh")
        self.stored = {
            name: [rng.choice(["", "", "^"]) if name != self.metric else "" for _ in range(rank)]
            for name, rank in RANKS.items()
        }
        self.tables = {
            name: {point: self.random_table(rng, name) for point in rng.sample("pq", 2) if rng.random() < 0.95}
            for name in RANKS
        }
        self.free = [(rng.choice(["", "^"]), letter) for letter in "bzA" if rng.random() < 0.5]
        self.terms = [self.random_term(rng) for _ in range(rng.randint(1, 3))]

    def random_table(self, rng, name):
        table = {
            index: Fraction(rng.choice([0, 0, -1, 1, 2, 7]), rng.randint(1, 3))
            for index in product(self.axes, repeat=RANKS[name])
        }
        if name == self.metric and rng.random() < 0.95:
            return {index: table[tuple(sorted(index))] for index in table}
        return table

    def random_term(self, rng):
        while True:
            names = rng.choices(list(RANKS), k=rng.randrange(5))
            pairs, odd = divmod(sum(RANKS[name] for name in names) - len(self.free), 2)
            if 0 <= pairs <= 3 and not odd:
                break
        slots = self.free + list(product(["", "^"], rng.sample("acyBZ", pairs)))
        rng.shuffle(slots)
        factors = [(name, [slots.pop() for _ in range(RANKS[name])]) for name in names]
        return Fraction(rng.randint(-3, 3), rng.randint(1, 2)), factors

    def write(self):
        """Writes the file, and returns the options."""
        tensors = [Tensor(name, "abc"[: RANKS[name]], [], [], tables) for name, tables in self.tables.items()]
        points = {point: self.axes for point in "pq"}
        Path("in.curv").write_text(dumps(Spacetime("Random", list(map(str, self.axes)), points, tensors)))
        stored = [f"--stored={spell(name, zip(up, 'abc'))}" for name, up in self.stored.items() if any(up)]
        return stored + (["--metric", "h"] if self.metric == "h" else [])

    def factor_value(self, point, inverse, name, slots, chosen):
        def weight(slot, stored, axis):
            height, letter = slot
            if height == stored:
                return int(chosen[letter] == axis)
            return (inverse if height else self.tables[self.metric][point])[chosen[letter], axis]

        table = self.tables[name][point]
        return sum(value * prod(map(weight, slots, self.stored[name], at)) for at, value in table.items() if value)

    def component(self, point, inverse, index):
        free = [letter for _, letter in self.free]
        total = 0
        for number, factors in self.terms:
            summed = list({letter for _, slots in factors for _, letter in slots} - set(free))
            for rest in product(self.axes, repeat=len(summed)):
                chosen = dict(zip(free + summed, index + rest))
                total += number * prod(self.factor_value(point, inverse, *factor, chosen) for factor in factors)
        return total

    def expected(self):
        """Returns the exit code of `contract`, and each point's components."""
        factors = [factor for _, factors in self.terms for factor in factors]
        moves = any([height for height, _ in slots] != self.stored[name] for name, slots in factors)
        needed = [name for name, _ in factors] + [self.metric] * moves
        found = {}
        for point in "pq":
            if all(point in self.tables[name] for name in needed):
                inverse = moves and inverse_of(self.tables[self.metric][point], self.axes)
                if inverse is None:
                    return 1, {}
                found[point] = [
                    (f"[{','.join(map(str, index))}]", self.component(point, inverse, index))
                    for index in product(self.axes, repeat=len(self.free))
                ]
        return 0 if found else 2, found


class Contraction(unittest.TestCase):
    def compare_with_model(self, case):
        options, text = case.write(), spell_sum(case.terms)
        code, found = case.expected()
        printed = run("contract", text, *options)
        lines = [f"{point}: {index} = {value}" for point in found for index, value in found[point]]
        self.assertEqual((printed.returncode, printed.stdout.splitlines()), (code, lines))
        if code != 0:
            return

        failures = [
            f"in.curv: equation 1: fails at {point}: {len(wrong)} "
            f"{'component differs' if len(wrong) == 1 else 'components differ'}, "
            f"first at {wrong[0][0]}, where the left is {wrong[0][1]} and the right is 0"
            for point in found
            if (wrong := [(index, value) for index, value in found[point] if value])
        ]
        checked = run("check", "--equation", f"{text} = 0", *options)
        self.assertEqual([line for line in checked.stderr.splitlines() if "skipped" not in line], failures)
        self.assertEqual(checked.returncode, 1 if failures else 0)

        checked = run("check", "--equation", f"{text} = {spell_sum(case.terms[::-1])}", *options)
        self.assertIn(f"equation 1 holds at {len(found)} of 2 points\n", checked.stdout)

    def test_random_sums(self):
        for seed in range(150):
            with self.subTest(seed=seed):
                self.compare_with_model(Case(random.Random(seed)))

    def test_a_thousand_kerr_points(self):
        """Python is slow to work out the tables, so twenty positions each have fifty names."""
        positions = [[0, 3 + Fraction(n, 997), Fraction(n, 23), 0] for n in range(20)]
        tables = [kerr.tables_at(position) for position in positions]
        spacetime = kerr.spacetime()
        spacetime.points = {f"p{n}": positions[n % 20] for n in range(1000)}
        for at, tensor in enumerate(spacetime.tensors):
            tensor.tables = {f"p{n}": tables[n % 20][at] for n in range(1000)}
        Path("in.curv").write_text(dumps(spacetime))

        def kretschmann(r, y):
            return 48 * kerr.MASS**2 * (r**6 - 15 * r**4 * y**2 + 15 * r**2 * y**4 - y**6) / (r**2 + y**2) ** 6

        lines = [f"{name}: [] = {kretschmann(r, kerr.SPIN * x)}" for name, (_, r, x, _) in spacetime.points.items()]
        self.assertEqual(run("contract", "R[a,b,c,d] R[^a,^b,^c,^d]").stdout.splitlines(), lines)
        self.assertIn("holds at 1,000 of 1,000 points\n", run("check", "--equation", "R[^a,b,a,d] = 0").stdout)

    def test_a_ten_dimensional_sphere(self):
        """It has radius 2, and is seen from above, so that none of the metric's components is zero."""
        axes = range(10)
        x = [Fraction(1, n + 2) for n in axes]
        height_squared = 4 - sum(value**2 for value in x)
        g = {(a, b): (a == b) + x[a] * x[b] / height_squared for a, b in product(axes, axes)}
        riemann = {(a, b, c, d): (g[a, c] * g[b, d] - g[a, d] * g[b, c]) / 4 for a, b, c, d in product(axes, repeat=4)}
        tensors = [Tensor("g", "ab", [(1, "ba")], [], {"p": g}), Tensor("R", "abcd", RIEMANN, [], {"p": riemann})]
        Path("in.curv").write_text(dumps(Spacetime("Sphere", [f"x{n}" for n in axes], {"p": x}, tensors)))

        self.assertEqual(run("contract", "R[a,b,^c,^d] R[c,d,^e,^f] R[e,f,^a,^b]").stdout, "p: [] = 45/8\n")
        # Worked from left to right, this would hold 10^8 components.
        unhelpful_order = "g[^a,^e] g[^b,^f] g[^c,^g] g[^d,^h] R[a,b,c,d] R[e,f,g,h]"
        self.assertEqual(run("contract", unhelpful_order).stdout, "p: [] = 45/4\n")
        # At these heights, nearly all of each factor cancels. Moving an index elsewhere would fill them in.
        quintic = "R[a,b,^c,^d] R[c,e,^f,^g] R[d,f,^h,^i] R[g,h,^a,^j] R[i,j,^b,^e]"
        self.assertEqual(run("contract", quintic).stdout, "p: [] = 1755/512\n")

    def test_two_levi_civita_tensors_in_nine_dimensions(self):
        write_forms(NINE)
        delta = {
            lower + upper: -120 * sign(lower) * sign(upper)
            for lower in permutations(range(9), 4)
            for upper in permutations(lower)
        }
        text = "eps[a,b,c,d,e,f,g,h,i] eps[^j,^k,^l,^m,^e,^f,^g,^h,^i]"
        printed = run("contract", "--nonzero", "--metric", "flat", text)
        self.assertEqual(printed.stdout.splitlines(), nonzero_lines(delta))

    def test_two_levi_civita_tensors_make_a_sum_of_deltas(self):
        write_forms(SEVEN)
        deltas = " ".join(
            f"{'-' if sign((j, k, l)) > 0 else '+'} 24 flat[a,^{j}] flat[b,^{k}] flat[c,^{l}]"
            for j, k, l in permutations("jkl")
        )
        equation = f"eps[a,b,c,d,e,f,g] eps[^j,^k,^l,^d,^e,^f,^g] = {deltas}"
        self.assertEqual(
            run("check", "--metric", "flat", "--equation", equation).stdout,
            "in.curv: no contradictions in 4 tables\nin.curv: equation 1 holds at 1 of 1 point\n",
        )

    def test_a_hodge_dual_in_nine_dimensions(self):
        """The raised form's components are minors of the inverse metric."""
        write_forms(NINE)
        axes, k = list(range(9)), [-NINE[0], *NINE[1:]]
        inverse = {(a, b): (a == b) * (1 if a else -1) - k[a] * k[b] for a, b in product(axes, axes)}
        dual = {}
        for index in permutations(axes, 4):
            rest = [axis for axis in axes if axis not in index]
            dual[index] = sign([*index, *rest]) * determinant(inverse, rest, axes[:5])

        for factors in [
            ("eps[a,b,c,d,e,f,g,h,i]", "F[^e,^f,^g,^h,^i]"),
            ("eps[a,b,c,d,^e,^f,^g,^h,^i]", "F[e,f,g,h,i]"),
            ("eps[a,b,c,d,^e,f,^g,h,^i]", "F[e,^f,g,^h,i]"),
        ]:
            for first, second in permutations(factors):
                printed = run("contract", "--nonzero", f"1/120 {first} {second}")
                self.assertEqual(printed.stdout.splitlines(), nonzero_lines(dual))


unittest.main()
