// Converts a Spacetime to the form that the old Python code uses, and compares two such readings.
import ./expansion { Table }
import ./fraction { Fraction }
import ./listing { Tensor, label }
import ./old_python { Contents, FullTable, Header, Term }
import ./spacetime { Spacetime }
import ./swap { Index, Swap }

// Every table is there, and nothing else is.
pub spec fn has_tables(tables: [FullTable], spacetime: Spacetime) -> Bool {
  (every tensor, by_point in spacetime.tables {
    every point, full in by_point {
      any item in tables {
        item.tensor == tensor and item.point == point and has_values(item.nonzero, full)
      }
    }
  }) and every item in tables { comes_from(item, spacetime) }
}

spec fn comes_from(item: FullTable, spacetime: Spacetime) -> Bool {
  by_point = spacetime.tables.get(item.tensor) else return false
  by_point.get(item.point) is some(full) and has_values(item.nonzero, full)
}

// Every component that isn't zero is there with its exact value, and nothing else is.
spec fn has_values(values: Map<Index, Text>, full: Table) -> Bool {
  every index: Index {
    match values.get(index) {
      some(text) => not full.value(index).is_zero() and text == full.value(index).spelling()
      none => full.value(index).is_zero()
    }
  }
}

spec fn has_header(written: Header, tensor: Tensor) -> Bool {
  written.name == tensor.name
    and written.letters == tensor.letters
    and are_spelled(written.symmetries, tensor.swaps(), tensor.letters)
    and written.identities.size == tensor.identities.size
    and every at, identity in tensor.identities {
      are_spelled(written.identities[at], identity.terms, tensor.letters)
    }
}

spec fn are_spelled(terms: [Term], swaps: [Swap], letters: [u8]) -> Bool {
  terms.size == swaps.size and every at, reordering in swaps {
    terms[at].negates == reordering.negates and reordering.spells(letters, terms[at].word)
  }
}

pub fn of(spacetime: Spacetime) -> Contents {
  claim has_tables(result.tables, spacetime)
  claim result.tables.size == spacetime.tables.values().sum(by_point => by_point.size)
  claim result.title == spacetime.listing.title
  claim result.coordinates == spacetime.listing.coordinates
  claim result.points.size == spacetime.listing.points.size
  claim every at, point in spacetime.listing.points.entry_list() {
    (name, values) = result.points[at]
    name == point.key
      and values.size == point.value.size
      and every slot, value in point.value { values[slot] == value.spelling() }
  }

  claim result.headers.size == spacetime.listing.tensors.size
  claim every at, tensor in spacetime.listing.tensors { has_header(result.headers[at], tensor) }

  var tables = List<FullTable>()
  for tensor, by_point in spacetime.tables {
    for point, full in by_point {
      tables.push(FullTable { tensor, point, nonzero: nonzero(full) })
    }
  }

  declared = spacetime.listing
  Contents {
    title: declared.title,
    coordinates: declared.coordinates,
    points: declared.points.map((name, values) => (name, values.map(value => value.text()))),
    headers: declared.tensors.map(header),
    tables,
  }
}

// If two files' contents are equal, no table or component was changed or lost between them.
pub proof fn equal_contents_keep_tables(
  first: Spacetime,
  ours: Contents,
  second: Spacetime,
  theirs: Contents,
) {
  require has_tables(ours.tables, first), has_tables(theirs.tables, second), ours == theirs
  claim first.is_kept_in(second)

  prove every left: Fraction {
    every right: Fraction { (left.spelling() == right.spelling()) == (left == right) }
  } by {
    fraction.spelling_is_exact(left, right)
  }

  prove every left: Fraction {
    every right: Fraction {
      if left.is_zero() and right.is_zero() { left == right }
    }
  } by {
    fraction.exact_is_faithful(left, right)
  }

  prove every at, item in ours.tables { item == theirs.tables[at] and comes_from(item, second) }
}

fn nonzero(full: Table) -> Map<Index, Text> {
  claim has_values(result, full)

  var values = Map<Index, Text>()
  indexes = full.nonzero_indexes()
  for at, index in indexes {
    // The prover can find these itself, but only by a long search.
    invariant every each: Index { values.has(each) == indexes[..at].has(each) }
    invariant every done, text in values { text == full.value(done).spelling() }

    values[index] = full.value(index).text()
  }

  values
}

fn header(tensor: Tensor) -> Header {
  proved require tensor.letters.bytes.all_distinct(letter => letter)
  claim has_header(result, tensor)

  Header {
    name: tensor.name,
    letters: tensor.letters,
    symmetries: tensor.symmetries.map(symmetry => term(symmetry.swap, tensor.letters)),
    identities: tensor.identities.map(
      identity => identity.terms.map(each => term(each, tensor.letters))
    ),
  }
}

fn term(reordering: Swap, letters: Str) -> Term {
  proved require letters.bytes.all_distinct(letter => letter)
  claim result.negates == reordering.negates and reordering.spells(letters, result.word)

  var word = ""
  for letter in reordering.reordered(letters.bytes.map(byte => Size(byte)), :forward) {
    word.push(u8(letter))
  }

  Term { negates: reordering.negates, word }
}

// Describes each way in which the old reader's contents differ from ours.
pub fn differences(ours: Contents, theirs: Contents) -> List<Text> {
  claim result.is_empty() == (ours == theirs)

  var found = List<Text>()
  if ours.title != theirs.title { found.push("the old reader has a different title") }
  if ours.coordinates != theirs.coordinates {
    found.push("the old reader has different coordinates")
  }

  if ours.points != theirs.points { found.push("the old reader has different points") }
  if ours.headers != theirs.headers { found.push("the old reader has different tensor headers") }
  if ours.tables.size != theirs.tables.size {
    found.push("the old reader has a different number of tables")
  }

  // Components can only be paired up if all the rest matches.
  if not found.is_empty() { return found }

  for at, full in ours.tables {
    invariant found.is_empty() == every done in 0..at { ours.tables[done] == theirs.tables[done] }

    found.append(table_differences(full, theirs.tables[at], ours.coordinates))
  }

  found
}

fn table_differences(ours: FullTable, theirs: FullTable, coordinates: [Text]) -> List<Text> {
  claim result.is_empty() == (ours == theirs)

  if ours.tensor != theirs.tensor or ours.point != theirs.point {
    return [
      "the old reader has {theirs.tensor} at {theirs.point} in place of {ours.tensor} at {ours.point}",
    ]
  }

  changed =
    ours.nonzero.keys().filter(index => ours.nonzero.get(index) != theirs.nonzero.get(index))
  added = theirs.nonzero.keys().filter(index => not ours.nonzero.has(index))
  (changed + added).sorted().map(index => {
    name = label(ours.tensor, index, coordinates)
    our_value = ours.nonzero.get(index) else "0"
    their_value = theirs.nonzero.get(index) else "0"
    "{ours.point}: {name} = {our_value}, but the old reader has {their_value}"
  })
}
