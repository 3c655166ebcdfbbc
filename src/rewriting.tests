const text = """
  curvature-components 1
  spacetime A line
  coordinates t
  point p 0

  tensor v a
  at p
    [t] = 1/2

  end

  """

test "a faulty writer's output is never passed on" {
  spacetime = derive(parser.parse(text))
  expect write(spacetime) == text

  OldPython.write_file.answer_next(text.replace("1/2", each("-1/2", "0", "half", "1/2\n[t] = 1")))
  expect write(spacetime) fails WriterFault { .. }
}

table Slip       | from: Str           | to: Str {
  title          | "A line"            | "A ray"
  position       | "p 0"               | "p 1"
  letter         | "v a"               | "v b"
  added_symmetry | "v a"               | "v a\nsymmetry a = a"
  added_identity | "v a"               | "v a\nidentity a - a = 0"
  lost_table     | "at p\n  [t] = 1/2" | ""
  added_table    | "end"               | "tensor R\nat p\nend"
}

test "nor is one with the right components and something else wrong" {
  slip = each(Slip.all)
  written = text.replace(slip.from, slip.to)
  expect read_back(written) is not none

  OldPython.write_file.answer_next(written)
  expect write(derive(parser.parse(text))) fails WriterFault { .. }
}
