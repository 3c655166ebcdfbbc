fn uncommented(text: Str) -> Text { remove(text.lines()).map(line => line.trim()).join("\n") }

test "a point's or a tensor's name may start with `#`, and still have a comment" {
  line =
    each("point #1 0 0", "point # 0", "tensor #T ab", "tensor # ab", "tensor #", "at #1", "at #")
  expect uncommented(line + each("", " # a note", " #x", "\t#")) == line
}

test "but only where the old writer would put it" {
  keyword = each("point", "tensor", "at")
  expect uncommented(keyword + each("  #1", "\t#1", " \t#1")) == keyword
  expect uncommented("end #1\n[t, #x] = 1\n[t,#x] = 1") == "end\n[t,\n[t,#x] = 1"
}

test "the first point's values show where the coordinates end" {
  line = "coordinates {each("t x", "t #x", "# x", "#t #", "coordinates #")}"
  comment = each("", " # a note", " #y", "  # t, x", "\t#")
  expect uncommented("{line}{comment}\n\npoint #1 0 0{each("", " # 0")}")
    == "{line}\n\npoint #1 0 0"
}

test "a comment doesn't make up for a missing coordinate where the old writer can't have put it" {
  comment = each("  #x", "\t#x", " # two words", " #x,", " #x y")
  expect uncommented("coordinates t{comment}\npoint p 0 0") == "coordinates t\npoint p 0 0"
}

test "with no point, the coordinates have a comment unless the old writer could have written them" {
  expect uncommented("coordinates t # x\nend") == "coordinates t # x\nend"
  expect uncommented("coordinates t # x\nend # a note") == "coordinates t\nend"
  expect uncommented("coordinates t{each("  # x", "\t# x", " # x, y", " # only t")}")
    == "coordinates t"
}

test "a title that the old writer could have written is kept whole" {
  text =
    "spacetime {each("Run # 3", "Run  # 3", "Run #", "# 3", "#")}\ncoordinates #t\npoint #1 0\nend"
  expect uncommented(text) == text
}

test "a tab or any other comment shows that the title has a comment" {
  rest = each("# a note", "end # a note", "end\tnow", "coordinates t # x\npoint p 0")
  expect uncommented("spacetime Run{each(" # 3", "  #3", " #")}\n{rest}").lines()[0]
    == "spacetime Run"
  expect uncommented("spacetime Run\t#3\nend") == "spacetime Run\nend"
}

test "a comment takes no word such as #3 from a title" {
  line = "spacetime {each("Run #3", "#3", "Run #3 of #θ")}"
  expect uncommented("{line}{each("", " # a note #4", "  #4", "\t#4")}\nend # a note")
    == "{line}\nend"
}
