fn uncommented(text: Str) -> Text { remove(text.lines()).map(line => line.trim()).join("\n") }

test "a point's or a tensor's name may start with `#`, and still have a comment" {
  line =
    each("point #1 0 0", "point # 0", "tensor #T ab", "tensor # ab", "tensor #", "at #1", "at #")
  expect uncommented(line + each("", " # a note", " #x", "\t#")) == line
}

test "but only where the old writer would put it" {
  keyword = each("point", "tensor", "at")
  expect uncommented(keyword + each("  #1", "\t#1", " \t#1")) == keyword
  expect uncommented("end #1\n[t, #x] = 1\n[t,#x] = 1") == "end\n[t,\n[t,#x] = 1"
}
