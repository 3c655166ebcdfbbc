import tasks

const text = """
  curvature-components 1
  spacetime A line
  coordinates t
  point p 0

  tensor v a
  at p
    [t] = 1/2

  end

  """

test "a faulty writer's output is never passed on" {
  spacetime = derive(parser.parse(text))
  expect write(spacetime) == text

  OldPython.write_file.answer_next(text.replace("1/2", each("-1/2", "0", "half", "1/2\n[t] = 1")))
  expect write(spacetime) fails WriterFault { .. }
}

table Slip       | from: Str           | to: Str {
  title          | "A line"            | "A ray"
  position       | "p 0"               | "p 1"
  letter         | "v a"               | "v b"
  added_symmetry | "v a"               | "v a\nsymmetry a = a"
  added_identity | "v a"               | "v a\nidentity a - a = 0"
  lost_table     | "at p\n  [t] = 1/2" | ""
  added_table    | "end"               | "tensor R\nat p\nend"
}

test "nor is one with the right components and something else wrong" {
  slip = each(Slip.all)
  written = text.replace(slip.from, slip.to)
  expect read_back(written) is not none

  OldPython.write_file.answer_next(written)
  expect write(derive(parser.parse(text))) fails WriterFault { .. }
}

// The symmetry has cycles of 9, 4, 5, 7 and 11 letters, so it repeats only after 13,860 swaps.
test "a file whose components are thousands of swaps apart is reproduced in little memory" {
  written = """
    curvature-components 1
    spacetime A long way round
    coordinates t x
    point p 0 0

    tensor T abcdefghijklmnopqrstuvwxyzABCDEFGHIJ
    symmetry abcdefghijklmnopqrstuvwxyzABCDEFGHIJ = bcdefghiaklmjopqrntuvwxysABCDEFGHIJz
    at p
      [t,t,t,t,t,t,t,t,x,t,t,t,x,t,t,t,t,x,t,t,t,t,t,t,x,t,t,t,t,t,t,t,t,t,t,x] = 1

    end

    """
  limits = tasks.Limits { memory: 128 << 20 }
  expect tasks.isolated(limits: limits, () => write(derive(parser.parse(written)))) == written
}

table Place  | old_text: Str | before: Str | after: Str {
  title      | "A line"      | "A"         | "line"
  title_ends | "A line"      | ""          | ""
  coordinate | "t\npoint p"  | "t x"       | "y\npoint p 0"
  point      | "point p 0"   | "point q"   | "r 0\npoint p 0"
  tensor     | "tensor v"    | "tensor v"  | "w"
}

test "whatever the reader accepts is written back, or refused for a reason that the user can mend" (
  word: Text,
) {
  place = each(Place.all)
  inserted = each("", " ", "\t", " # ", "\u{a0}") + word
  edited = text.replace(place.old_text, "{place.before}{inserted}{place.after}")
  spacetime = read_back(edited) else return

  written = write(spacetime) catch fault {
    expect spacetime.listing.title.has('\t')
    expect fault.message == "a title with a tab can't be written" and fault.line == 2
    return
  }

  expect parser.parse(written).title == spacetime.listing.title
}
