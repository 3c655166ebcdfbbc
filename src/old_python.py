"""The Python side of old_python.stet. It only converts between the two sides' records."""

import sys
from fractions import Fraction

import curvfile
from stet import Contents, FullTable, Header, Term

# By default, Python refuses to read or write a number of more than 4,300 digits.
sys.set_int_max_str_digits(0)


def read_file(text):
    spacetime = curvfile.loads(text)
    points = [(name, [str(value) for value in values]) for name, values in spacetime.points.items()]
    headers = [_header(tensor) for tensor in spacetime.tensors]
    tables = [
        FullTable(tensor.name, point, [(list(index), str(value)) for index, value in table.items()])
        for tensor in spacetime.tensors
        for point, table in tensor.tables.items()
    ]
    return Contents(spacetime.title, spacetime.coordinates, points, headers, tables)


def write_file(contents):
    points = {name: [Fraction(value) for value in values] for name, values in contents.points}
    tensors = {header.name: _tensor(header) for header in contents.headers}
    for table in contents.tables:
        components = {tuple(index): Fraction(value) for index, value in table.nonzero}
        tensors[table.tensor].tables[table.point] = components
    return curvfile.dumps(curvfile.Spacetime(contents.title, contents.coordinates, points, [*tensors.values()]))


def _tensor(header):
    identities = [_pairs(terms) for terms in header.identities]
    return curvfile.Tensor(header.name, header.letters, _pairs(header.symmetries), identities)


def _pairs(terms):
    return [(-1 if term.negates else 1, term.word) for term in terms]


def _header(tensor):
    identities = [_terms(pairs) for pairs in tensor.identities]
    return Header(tensor.name, tensor.letters, _terms(tensor.symmetries), identities)


def _terms(pairs):
    return [Term(sign < 0, word) for sign, word in pairs]
