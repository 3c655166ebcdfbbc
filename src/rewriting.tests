const text = """
  curvature-components 1
  spacetime A line
  coordinates t
  point p 0

  tensor v a
  at p
    [t] = 1/2

  end

  """

test "a faulty writer's output is never passed on" {
  spacetime = derive(parser.parse(text))
  expect write(spacetime) == text

  OldPython.write_file.answer_next(text.replace("1/2", each("-1/2", "0", "half", "1/2\n[t] = 1")))
  expect write(spacetime) fails WriterFault { .. }
}
