"""The older writer and reader of curvature component files.

The writer takes full tables, and leaves out zeros and whatever a symmetry can restore. The reader
restores them, but it trusts the file: where entries disagree, the last one wins, and it never
checks a sum identity.
"""

import re
from dataclasses import dataclass, field
from fractions import Fraction

FIRST_LINE = "curvature-components 1"

NAME = re.compile(r"[^\x00-\x20\x7f-\x9f\[\],]+")
TITLE = re.compile(r"(?! )[^\x00-\x1f\x7f-\x9f]+(?<! )")


@dataclass
class Tensor:
    """A tensor's header, and its table at each point where it was sampled.

    A term is a sign and a reordering of the letters. With the letters "abcd", the symmetry
    (-1, "bacd") says that T[a,b,c,d] = -T[b,a,c,d]. An identity is a list of terms that add up to
    zero. A table maps tuples of coordinate numbers to Fractions, and what it lacks is zero.
    """

    name: str
    letters: str
    symmetries: list = field(default_factory=list)
    identities: list = field(default_factory=list)
    tables: dict = field(default_factory=dict)

    def swapped(self, index, word):
        return tuple(index[self.letters.index(letter)] for letter in word)

    def family(self, index, value):
        """Returns every component that the symmetries lead to from this one."""
        found = {index: value}
        pending = [index]
        while pending:
            source = pending.pop()
            for sign, word in self.symmetries:
                target = self.swapped(source, word)
                if target not in found:
                    found[target] = sign * found[source]
                    pending.append(target)
        return found


@dataclass
class Spacetime:
    """One file's contents. `points` maps each sample point's name to its coordinates' values."""

    title: str
    coordinates: list
    points: dict = field(default_factory=dict)
    tensors: list = field(default_factory=list)


def dumps(spacetime):
    """Returns a file's text, or raises ValueError if it wouldn't say what `spacetime` does."""
    _check_spacetime(spacetime)
    lines = [FIRST_LINE, f"spacetime {spacetime.title}"]
    lines.append("coordinates " + " ".join(spacetime.coordinates))
    for name, position in spacetime.points.items():
        lines.append(f"point {name} " + " ".join(str(Fraction(value)) for value in position))

    for tensor in spacetime.tensors:
        lines += ["", *_header_lines(tensor)]
        for point, table in tensor.tables.items():
            lines += [f"at {point}", *_entry_lines(tensor, table, spacetime.coordinates)]

    return "\n".join([*lines, "", "end", ""])


def _header_lines(tensor):
    yield f"tensor {tensor.name} {tensor.letters}".rstrip(" ")
    for symmetry in tensor.symmetries:
        yield f"symmetry {tensor.letters} = {_sum_text([symmetry])}"
    for terms in tensor.identities:
        yield f"identity {_sum_text(terms)} = 0"


def _sum_text(terms):
    (first_sign, first_word), *others = terms
    rest = "".join(f" {'-' if sign < 0 else '+'} {word}" for sign, word in others)
    return ("-" if first_sign < 0 else "") + first_word + rest


def _entry_lines(tensor, table, coordinates):
    restorable = set()
    for index, value in sorted(table.items()):
        if value != 0 and index not in restorable:
            restorable.update(tensor.family(index, value))
            yield f"  [{','.join(coordinates[number] for number in index)}] = {Fraction(value)}"


def _require(condition, message):
    if not condition:
        raise ValueError(message)


def _check_spacetime(spacetime):
    dimension = len(spacetime.coordinates)
    _require(TITLE.fullmatch(spacetime.title), "bad title")
    _require(dimension > 0, "no coordinates")
    for names in spacetime.coordinates, spacetime.points, [t.name for t in spacetime.tensors]:
        _require(all(map(NAME.fullmatch, names)) and len(set(names)) == len(names), "bad names")
    _require(all(len(position) == dimension for position in spacetime.points.values()), "bad point")

    for tensor in spacetime.tensors:
        _check_header(tensor)
        for point, table in tensor.tables.items():
            _require(point in spacetime.points, "unknown point")
            _check_table(tensor, table, dimension)


def _check_header(tensor):
    letters = tensor.letters
    _require(re.fullmatch("[a-zA-Z]*", letters) and len(set(letters)) == len(letters), "bad letters")
    _require(all(tensor.identities), "empty identity")
    for terms in tensor.symmetries, *tensor.identities:
        for sign, word in terms:
            _require(sign in (1, -1) and word and sorted(word) == sorted(letters), "bad term")


def _check_table(tensor, table, dimension):
    for index, value in table.items():
        _require(len(index) == len(tensor.letters), "bad index")
        _require(all(0 <= number < dimension for number in index), "bad index")
        for sign, word in tensor.symmetries:
            _require(value == sign * table.get(tensor.swapped(index, word), 0), "broken symmetry")

    # Each component is added to every sum in which it's a term.
    for terms in tensor.identities:
        sums = {}
        for sign, word in terms:
            slots = [word.index(letter) for letter in tensor.letters]
            for index, value in table.items():
                start = tuple(index[slot] for slot in slots)
                sums[start] = sums.get(start, 0) + sign * Fraction(value)
        _require(not any(sums.values()), "broken identity")


def loads(text):
    """Returns the Spacetime in a file's text. Its tables have every component that isn't zero."""
    lines = [line.strip(" \t\r") for line in text.split("\n")]
    lines = [line for line in lines if line and not line.startswith("#")]
    _require(lines and _words(lines[0]) == _words(FIRST_LINE), "not a component file")
    _require(lines[-1] == "end", "the file is cut short")

    spacetime = Spacetime("", [])
    tensor = table = None
    for line in lines[1:-1]:
        match _words(line):
            case ["spacetime", *_]:
                spacetime.title = line.removeprefix("spacetime").lstrip(" \t")
            case ["coordinates", *names]:
                spacetime.coordinates = names
            case ["point", name, *values]:
                spacetime.points[name] = [Fraction(value) for value in values]
            case ["tensor", name, *letters]:
                tensor = Tensor(name, "".join(letters))
                spacetime.tensors.append(tensor)
            case ["symmetry", _, "=", *words]:
                tensor.symmetries += _read_terms(words)
            case ["identity", *words, "=", "0"]:
                tensor.identities.append(_read_terms(words))
            case ["at", point]:
                table = tensor.tables[point] = {}
            case [*words, "=", value] if line.startswith("["):
                index = tuple(map(spacetime.coordinates.index, NAME.findall(" ".join(words))))
                table.update(tensor.family(index, Fraction(value)))
            case _:
                raise ValueError(f"bad line: {line}")

    for tensor in spacetime.tensors:
        for point, table in tensor.tables.items():
            tensor.tables[point] = {index: value for index, value in table.items() if value != 0}
    return spacetime


def _words(line):
    return re.split(r"[ \t]+", line)


def _read_terms(words):
    terms = re.findall(r"([+-]?)([a-zA-Z]+)", "".join(words))
    return [(-1 if sign == "-" else 1, word) for sign, word in terms]
