"""The Python side of old_python.stet. It only converts between the two sides' records."""

import sys

import curvfile
from stet import Contents, FullTable, Header, Term

# By default, Python refuses to read or write a number of more than 4,300 digits.
sys.set_int_max_str_digits(0)


def read_file(text):
    spacetime = curvfile.loads(text)
    points = [(name, [str(value) for value in values]) for name, values in spacetime.points.items()]
    headers = [_header(tensor) for tensor in spacetime.tensors]
    tables = [
        FullTable(tensor.name, point, [(list(index), str(value)) for index, value in table.items()])
        for tensor in spacetime.tensors
        for point, table in tensor.tables.items()
    ]
    return Contents(spacetime.title, spacetime.coordinates, points, headers, tables)


def _header(tensor):
    identities = [_terms(pairs) for pairs in tensor.identities]
    return Header(tensor.name, tensor.letters, _terms(tensor.symmetries), identities)


def _terms(pairs):
    return [Term(sign < 0, word) for sign, word in pairs]
