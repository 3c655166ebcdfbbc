// Tables in three dimensions for tests to generate, with values that often cancel.
import ./fraction { Fraction, parsed }
import ./sparse { Sparse }

pub type Axis = Size where it < 3
pub type Sixths = Int where -4 <= it <= 4
pub type Small<rank> = Map<[Axis; rank], Sixths>

// A symmetry of a table of rank 3, such as abc = -bca, and a value that's listed in such a table.
pub data Rule { order: Order, negates: Bool }
pub type Order = abc | acb | bac | bca | cab | cba
pub type Value = Int where -2 <= it <= 2

pub fn over(above: Int, below: Int) -> Fraction { parsed("{above}/{below}") }

pub fn table_of<rank>(values: Small<rank>) -> Sparse {
  var table = Sparse.zeros()
  for index, sixths in values { table.set(index.map(axis => Size(axis)), over(sixths, 6)) }
  table
}
