// Converts a Spacetime to the form that the old Python code uses, and compares two such readings.
import ./expansion { Table }
import ./listing { Tensor, label }
import ./old_python { Contents, FullTable, Header, Term }
import ./spacetime { Spacetime }
import ./swap { Index, Swap }

pub fn of(spacetime: Spacetime) -> Contents {
  var tables = List<FullTable>()
  for tensor, by_point in spacetime.tables {
    for point, full in by_point {
      tables.push(FullTable { tensor, point, nonzero: nonzero(full) })
    }
  }

  declared = spacetime.listing
  Contents {
    title: declared.title,
    coordinates: declared.coordinates,
    points: declared.points.map((name, values) => (name, values.map(value => "{value}"))),
    headers: declared.tensors.map(header),
    tables,
  }
}

fn nonzero(full: Table) -> Map<Index, Text> {
  Map.of(full.nonzero_indexes(), index => (index, "{full.value(index)}"))
}

fn header(tensor: Tensor) -> Header {
  Header {
    name: tensor.name,
    letters: tensor.letters,
    symmetries: tensor.symmetries.map(symmetry => term(symmetry.swap, tensor.letters)),
    identities: tensor.identities.map(sum => sum.terms.map(each => term(each, tensor.letters))),
  }
}

fn term(reordering: Swap, letters: Str) -> Term {
  var word = ""
  for letter in reordering.reordered(letters.bytes.map(byte => Size(byte)), :forward) {
    word.push(u8(letter))
  }

  Term { negates: reordering.negates, word }
}

// Describes each way in which the old reader's contents differ from ours.
pub fn differences(ours: Contents, theirs: Contents) -> List<Text> {
  claim result.is_empty() == (ours == theirs)

  var found = List<Text>()
  if ours.title != theirs.title { found.push("the old reader has a different title") }
  if ours.coordinates != theirs.coordinates {
    found.push("the old reader has different coordinates")
  }

  if ours.points != theirs.points { found.push("the old reader has different points") }
  if ours.headers != theirs.headers { found.push("the old reader has different tensor headers") }
  if ours.tables.size != theirs.tables.size {
    found.push("the old reader has a different number of tables")
  }

  // Components can only be paired up if all the rest matches.
  if not found.is_empty() { return found }

  for at, full in ours.tables {
    invariant found.is_empty() == every done in 0..at { ours.tables[done] == theirs.tables[done] }

    found.append(table_differences(full, theirs.tables[at], ours.coordinates))
  }

  found
}

fn table_differences(ours: FullTable, theirs: FullTable, coordinates: [Text]) -> List<Text> {
  claim result.is_empty() == (ours == theirs)

  if ours.tensor != theirs.tensor or ours.point != theirs.point {
    return [
      "the old reader has {theirs.tensor} at {theirs.point} in place of {ours.tensor} at {ours.point}",
    ]
  }

  changed =
    ours.nonzero.keys().filter(index => ours.nonzero.get(index) != theirs.nonzero.get(index))
  added = theirs.nonzero.keys().filter(index => not ours.nonzero.has(index))
  (changed + added).sorted().map(index => {
    name = label(ours.tensor, index, coordinates)
    our_value = ours.nonzero.get(index) else "0"
    their_value = theirs.nonzero.get(index) else "0"
    "{ours.point}: {name} = {our_value}, but the old reader has {their_value}"
  })
}
