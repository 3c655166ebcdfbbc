// Lists the full tables. Each line names its point and its tensor, so that it can be found by grep.
import ./expansion { Table }
import ./listing { label }
import ./spacetime { Spacetime }
import ./swap { Index }

pub fn each_line(spacetime: Spacetime, only_nonzero: Bool, print: fn(Str)) {
  coordinates = spacetime.listing.coordinates
  for tensor in spacetime.listing.tensors {
    for point, full in spacetime.tables[tensor.name] {
      each_index(full, tensor.letters.size, coordinates.size, only_nonzero, index => {
        print("{point}: {label(tensor.name, index, coordinates)} = {full.value(index)}")
      })
    }
  }
}

// Visits a table's indexes in dictionary order.
fn each_index(full: Table, rank: Size, dimension: Size, only_nonzero: Bool, visit: fn(Index)) {
  if only_nonzero {
    for index in full.nonzero_indexes().sorted() { visit(index) }
    return
  }

  // Counts like an odometer, since there may be too many indexes to hold in a list.
  var index: Index = List.filled(rank, 0)
  loop {
    visit(index)
    slot = index.find_last_where(number => number + 1 < dimension) else return
    index[slot] += 1
    for later in slot + 1..rank { index[later] = 0 }
  }
}
