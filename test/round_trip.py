#!/usr/bin/env python3
"""Gives the old writer's files to the built program, $PROGRAM, and expects the full tables back."""

import os
import random
import subprocess
import sys
import unittest
from fractions import Fraction
from itertools import permutations, product
from pathlib import Path

PROJECT = Path(__file__).resolve().parent.parent
sys.dont_write_bytecode = True
sys.path[:0] = [str(PROJECT / "legacy"), str(PROJECT / "samples")]
import kerr
from curvfile import Spacetime, Tensor, dumps

sys.set_int_max_str_digits(0)

# The writer allows all of these, though they look like keywords, comments, spaces or line breaks.
NAMES = ["t", "θ", "0", "-1", "at", "end", "tensor", "#", "#1", "=", "a=b", "\u00a0", "x\u2028y", "\ufeff", "\u202e"]

COMMENTS = ["", " #", "\t#", " #x", " # end", "  # [t,t] = 1 # was -1", " # - ba = 0", " ## at #1\tθ"]


def run(*command):
    return subprocess.run([os.environ["PROGRAM"], *command, "in.curv"], stdout=subprocess.PIPE, check=True).stdout


def outcomes(lines):
    Path("in.curv").write_bytes("\n".join(lines).encode())
    commands = [[os.environ["PROGRAM"], command, "in.curv"] for command in ("expand", "rewrite")]
    results = [subprocess.run(command, capture_output=True) for command in commands]
    return [(result.returncode, result.stdout, result.stderr) for result in results]


def full_listing(spacetime, with_zeros=True):
    names = spacetime.coordinates
    return "".join(
        f"{point}: {tensor.name}[{','.join(names[number] for number in index)}] = {table.get(index, 0)}\n"
        for tensor in spacetime.tensors
        for point, table in tensor.tables.items()
        for index in product(range(len(names)), repeat=len(tensor.letters))
        if with_zeros or table.get(index, 0) != 0
    )


def random_fraction(rng):
    limit = rng.choice([3, 10**30])
    return Fraction(rng.randint(-limit, limit), rng.randint(1, limit))


def random_table(rng, tensor, dimension):
    """Adds up a few components and all their signed images, which gives a table with the symmetries."""
    table = {}
    for _ in range(rng.randrange(5)):
        images = [(tuple(rng.randrange(dimension) for _ in tensor.letters), random_fraction(rng))]
        for index, value in images:
            table[index] = table.get(index, 0) + value
            coordinate = dict(zip(tensor.letters, index))
            for sign, word in tensor.symmetries:
                image = (tuple(map(coordinate.get, word)), sign * value)
                if image not in images:
                    images.append(image)
    return table


def random_tensor(rng, name, points, dimension):
    tensor = Tensor(name, "".join(rng.sample("abcdZ", rng.randrange(6))))
    for _ in range(rng.randrange(4) if tensor.letters else 0):
        sign, word = rng.choice([1, -1]), "".join(rng.sample(tensor.letters, len(tensor.letters)))
        tensor.symmetries.append((sign, word))
        if rng.random() < 0.5:
            tensor.identities.append([(-sign, word), (1, tensor.letters)])
    for point in rng.sample(list(points), rng.randint(0, len(points))):
        tensor.tables[point] = random_table(rng, tensor, dimension)
    return tensor


def random_spacetime(rng):
    def names(fewest):
        return rng.sample(NAMES, rng.randint(fewest, 4))

    coordinates = names(1)
    points = {name: [random_fraction(rng) for _ in coordinates] for name in names(0)}
    tensors = [random_tensor(rng, name, points, len(coordinates)) for name in names(0)]
    return Spacetime("  ".join(names(1)), coordinates, points, tensors)


class RoundTrip(unittest.TestCase):
    def check(self, spacetime):
        written = dumps(spacetime).encode()
        Path("in.curv").write_bytes(written)
        self.assertEqual(run("expand"), full_listing(spacetime).encode())
        self.assertEqual(run("expand", "--nonzero"), full_listing(spacetime, with_zeros=False).encode())
        self.assertEqual(run("rewrite"), written)
        self.assertIn(b"both readers agree", run("compare"))

    def test_kerr(self):
        spacetime = kerr.spacetime()
        self.assertEqual(dumps(spacetime), (PROJECT / "samples/kerr.curv").read_text())
        self.check(spacetime)

    def test_random_spacetimes(self):
        for seed in range(100):
            with self.subTest(seed=seed):
                self.check(random_spacetime(random.Random(seed)))

    def test_comments_change_no_answer(self):
        exit_codes = set()
        for seed in range(40):
            rng = random.Random(seed)
            spacetime = random_spacetime(rng)
            lines = dumps(spacetime).split("\n")

            # Half of the files repeat an entry with another value, which is a contradiction.
            entries = [at for at, line in enumerate(lines) if line.startswith("  [")]
            if entries and seed % 2:
                at = rng.choice(entries)
                lines.insert(at, lines[at] + "1")

            # Without a tab, a comment could be more of the title, or of the coordinates if there's no point.
            commented = [line + rng.choice(COMMENTS) for line in lines]
            commented[0], commented[1] = lines[0] + " # the version", lines[1] + "\t# the title"
            if not spacetime.points:
                commented[2] = lines[2] + rng.choice(["", "\t #x"])
            with self.subTest(seed=seed):
                expected = outcomes(lines)
                self.assertEqual(outcomes(commented), expected)
                exit_codes.update(code for code, _, _ in expected)
        self.assertEqual(exit_codes, {0, 1})

    def test_ten_thousand_digits(self):
        value = Fraction(10**10_000 + 1, 3**20_000)
        field = Tensor("F", "ab", [(-1, "ba")], [[(1, "ab"), (1, "ba")]], {"p": {(0, 1): value, (1, 0): -value}})
        self.check(Spacetime("Long", ["t", "x"], {"p": [0, value]}, [field]))

    def test_one_entry_for_a_table_of_823543(self):
        letters = "abcdefg"
        table = {
            index: (-1) ** sum(a > b for at, a in enumerate(index) for b in index[at:])
            for index in permutations(range(7))
        }
        volume = Tensor("epsilon", letters, [(-1, "bacdefg"), (1, "bcdefga")], [], {"p": table})
        self.check(Spacetime("Seven dimensions", list(letters), {"p": [0] * 7}, [volume]))


unittest.main()
