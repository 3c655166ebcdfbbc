import ./old_python { OldPython }
import ./parser
import ./spacetime { derive }

const text = """
  curvature-components 1
  spacetime A plane
  coordinates t x
  point p 0 2/4
  point q 0 0
  tensor T kij
  symmetry kij = ijk
  identity kij - jki = 0
  at p
    [t,t,x] = 1/2
    [t,t,t] = 0
  end
  """

// Gives the old reader an edited copy, to stand for a file that it reads wrongly.
fn differences_after(before: Str, after: Str) -> List<Text> {
  differences(of(derive(parser.parse(text))), OldPython.read_file(text.replace(before, after)))
}

test "the readers agree, whichever of a family is listed" {
  expect differences_after("t,t,x", each("t,t,x", "t,x,t", "x,t,t")) == []
}

test "a component that's changed, lost or added is named" {
  value = each("-1/2", "0")
  expect differences_after("1/2", value) == ["t,t,x", "t,x,t", "x,t,t"].map(
    index => "p: T[{index}] = 1/2, but the old reader has {value}"
  )
  expect differences_after("] = 0", "] = 3") == ["p: T[t,t,t] = 0, but the old reader has 3"]
}

test "a difference outside the components is found too" {
  expect differences_after("plane", "cone") == ["the old reader has a different title"]
  expect differences_after("t x", "x t") == ["the old reader has different coordinates"]
  expect differences_after("2/4", "1") == ["the old reader has different points"]
  expect differences_after("- jki", "+ jki") == ["the old reader has different tensor headers"]
  expect differences_after("end", "at q\nend")
    == ["the old reader has a different number of tables"]
  expect differences_after("at p", "at q") == ["the old reader has T at q in place of T at p"]
}
