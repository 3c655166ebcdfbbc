#!/usr/bin/env python3
"""Gives the old writer's files to the built program, $PROGRAM, and expects the full tables back."""

import os
import subprocess
import sys
import unittest
from itertools import product
from pathlib import Path

PROJECT = Path(__file__).resolve().parent.parent
sys.dont_write_bytecode = True
sys.path[:0] = [str(PROJECT / "legacy"), str(PROJECT / "samples")]
import kerr
from curvfile import dumps


def run(command):
    return subprocess.run([os.environ["PROGRAM"], command, "in.curv"], stdout=subprocess.PIPE, check=True).stdout


def full_listing(spacetime):
    names = spacetime.coordinates
    return "".join(
        f"{point}: {tensor.name}[{','.join(names[number] for number in index)}] = {table.get(index, 0)}\n"
        for tensor in spacetime.tensors
        for point, table in tensor.tables.items()
        for index in product(range(len(names)), repeat=len(tensor.letters))
    )


class RoundTrip(unittest.TestCase):
    def check(self, spacetime):
        written = dumps(spacetime).encode()
        Path("in.curv").write_bytes(written)
        self.assertEqual(run("expand"), full_listing(spacetime).encode())
        self.assertEqual(run("rewrite"), written)
        self.assertIn(b"both readers agree", run("compare"))

    def test_kerr(self):
        spacetime = kerr.spacetime()
        self.assertEqual(dumps(spacetime), (PROJECT / "samples/kerr.curv").read_text())
        self.check(spacetime)


unittest.main()
