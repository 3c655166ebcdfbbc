// Tables in three dimensions for tests to generate, with values that often cancel.
import ./fraction { Fraction }
import ./sparse { Sparse }

pub type Axis = Size where it < 3
pub type Sixths = Int where -4 <= it <= 4
pub type Small<rank> = Map<[Axis; rank], Sixths>

pub fn over(above: Int, below: Int) -> Fraction {
  Fraction.parse("{above}/{below}") else panic("a test's fraction is valid")
}

pub fn table_of<rank>(values: Small<rank>) -> Sparse {
  var table = Sparse.zeros()
  for index, sixths in values { table.set(index.map(axis => Size(axis)), over(sixths, 6)) }
  table
}
