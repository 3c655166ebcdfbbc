fn uncommented(text: Str) -> Text { remove(text.lines()).map(line => line.trim()).join("\n") }

test "a point's or a tensor's name may start with `#`, and still have a comment" {
  line =
    each("point #1 0 0", "point # 0", "tensor #T ab", "tensor # ab", "tensor #", "at #1", "at #")
  expect uncommented(line + each("", " # a note", " #x", "\t#")) == line
}

test "but only where the old writer would put it" {
  keyword = each("point", "tensor", "at")
  expect uncommented(keyword + each("  #1", "\t#1", " \t#1")) == keyword
  expect uncommented("end #1\n[t, #x] = 1\n[t,#x] = 1") == "end\n[t,\n[t,#x] = 1"
}

test "the first point's values show where the coordinates end" {
  line = "coordinates {each("t x", "t #x", "# x", "#t #", "coordinates #")}"
  comment = each("", " # a note", " #y", "  # t, x", "\t#")
  expect uncommented("{line}{comment}\n\npoint #1 0 0{each("", " # 0")}")
    == "{line}\n\npoint #1 0 0"
}

test "a tab may follow that point's keyword" {
  expect uncommented("coordinates t #x #y\npoint\tp 0 0") == "coordinates t #x\npoint\tp 0 0"
}

test "a comment doesn't make up for a missing coordinate where the old writer can't have put it" {
  comment = each("  #x", "\t#x", " # two words", " #x,", " #x y")
  expect uncommented("coordinates t{comment}\npoint p 0 0") == "coordinates t\npoint p 0 0"
}

test "with no point, valid names with single spaces are all coordinates" {
  line = "coordinates{each(" t # x", " #t #", "\tt #x", "  t #x")}"
  expect uncommented("{line}{each("", "\t# t, x", " \t #y")}\nend{each("", " # a note")}")
    == "{line}\nend"
}

test "and otherwise the first `#` after a blank starts a comment" {
  comment = each("  # x", "\t# x", " # x, y", " # only t", " #x  # y", " #x\ty", " #x,\t# y")
  expect uncommented("coordinates t{comment}") == "coordinates t"
}

test "a title that the old writer could have written is kept whole" {
  text =
    "spacetime {each("Run # 3", "Run  # 3", "Run #", "# 3", "#")}\ncoordinates #t\npoint #1 0\nend"
  expect uncommented(text) == text
}

test "a tab or a comment on another line takes nothing from the title" {
  line = "spacetime Run{each(" # 3", "  #3", " #")}"
  rest = each("# a note", "end # a note", "end\tnow", "coordinates t # x\npoint p 0")
  expect uncommented("{line}\n{rest}").lines()[0] == line
}

test "a title's comment has a tab among the blanks just before it" {
  line = "spacetime{each(" Run", " Run #3", " #3", " Run #3 of #θ", "\tRun # 3", " A\tB  # C", "")}"
  expect uncommented(
    "{line}{each("", "\t#4", " \t#", "\t  # a note\t#4")}\nend{each("", " # a note")}"
  ) == "{line}\nend"
}
