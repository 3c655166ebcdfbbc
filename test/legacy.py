#!/usr/bin/env python3
"""Tests the old Python code by itself."""

import sys
import unittest
from fractions import Fraction
from pathlib import Path

sys.dont_write_bytecode = True
sys.path.insert(0, str(Path(__file__).resolve().parent.parent / "legacy"))
from curvfile import Spacetime, Tensor, dumps, loads

HALF = Fraction(1, 2)

TEXT = """\
curvature-components 1
spacetime A plane
coordinates t x
point p 0 1/2

tensor F ab
symmetry ab = -ba
identity -ab - ba = 0
at p
  [t,x] = 1/2

tensor R
at p
  [] = -3

end
"""


def plane(*tensors):
    return Spacetime("A plane", ["t", "x"], {"p": [0, HALF]}, list(tensors))


PLANE = plane(
    Tensor("F", "ab", [(-1, "ba")], [[(-1, "ab"), (-1, "ba")]], {"p": {(1, 0): -HALF, (0, 1): HALF}}),
    Tensor("R", "", tables={"p": {(): -3}}),
)


class Writer(unittest.TestCase):
    def test_writes_the_first_of_each_family(self):
        self.assertEqual(dumps(PLANE), TEXT)

    def test_leaves_out_zeros(self):
        self.assertNotIn("[", dumps(plane(Tensor("v", "a", tables={"p": {(0,): 0}}))))

    def test_refuses_what_a_file_cannot_say(self):
        for message, tensor in [
            ("broken symmetry", Tensor("g", "ab", [(1, "ba")], [], {"p": {(0, 1): 1}})),
            ("broken symmetry", Tensor("F", "ab", [(-1, "ba")], [], {"p": {(0, 0): 1}})),
            ("broken identity", Tensor("F", "ab", [], [[(1, "ab"), (1, "ba")]], {"p": {(0, 1): 1}})),
            ("bad index", Tensor("v", "a", tables={"p": {(-1,): 1}})),
            ("unknown point", Tensor("v", "a", tables={"q": {}})),
            ("bad term", Tensor("g", "ab", [(1, "aa")])),
            ("bad letters", Tensor("g", "aa")),
            ("bad names", Tensor("two words", "a")),
        ]:
            with self.subTest(message), self.assertRaisesRegex(ValueError, message):
                dumps(plane(tensor))


class Reader(unittest.TestCase):
    def test_restores_what_was_left_out(self):
        self.assertEqual(loads(TEXT), PLANE)

    def test_skips_comments_and_extra_space(self):
        self.assertEqual(loads("# By hand\n" + TEXT.replace("\n", " \r\n").replace("=", "\t=")), PLANE)

    def test_lets_the_last_entry_win(self):
        spacetime = loads(TEXT.replace("[t,x] = 1/2", "[t,x] = 1/2\n[x,t] = 7"))
        self.assertEqual(spacetime.tensors[0].tables["p"], {(0, 1): -7, (1, 0): 7})

    def test_refuses_a_file_that_is_cut_short(self):
        with self.assertRaisesRegex(ValueError, "cut short"):
            loads(TEXT.removesuffix("end\n"))


unittest.main()
