// Lists the full tables. Each line names its point and its tensor, so that it can be found by grep.
import ./listing { label }
import ./spacetime { Spacetime }
import ./sparse { Sparse }
import ./swap { Index }

pub fn each_line(spacetime: Spacetime, only_nonzero: Bool, print: fn(Str)) {
  coordinates = spacetime.listing.coordinates
  for tensor in spacetime.listing.tensors {
    for point, full in spacetime.tables[tensor.name] {
      rank = tensor.letters.size
      each_index(() => full.nonzero_indexes(), rank, coordinates.size, only_nonzero, index => {
        print("{point}: {label(tensor.name, index, coordinates)} = {full.value(index)}")
      })
    }
  }
}

// Lists a sum's components, which have no tensor's name.
pub fn each_component(
  point: Str,
  table: Sparse,
  rank: Size,
  coordinates: [Text],
  only_nonzero: Bool,
  print: fn(Str),
) {
  each_index(() => table.nonzero.keys(), rank, coordinates.size, only_nonzero, index => {
    print("{point}: {label("", index, coordinates)} = {table.value(index)}")
  })
}

// Visits a table's indexes in dictionary order.
fn each_index(
  nonzero: fn() -> List<Index>,
  rank: Size,
  dimension: Size,
  only_nonzero: Bool,
  visit: fn(Index),
) {
  if only_nonzero {
    for index in nonzero().sorted() { visit(index) }
    return
  }

  // Counts like an odometer, since there may be too many indexes to hold in a list.
  var index: Index = List.filled(rank, 0)
  loop {
    visit(index)
    slot = index.find_last_where(number => number + 1 < dimension) else return
    index[slot] += 1
    for later in slot + 1..rank { index[later] = 0 }
  }
}
