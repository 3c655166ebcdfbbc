const sample = """
  curvature-components 1
  spacetime A  cone
  coordinates t θ
  point p 0 1/2

  # The field is antisymmetric.
  tensor F ab
  symmetry ab = -ba
  identity -ab - ba = 0
  at p
    [θ,t] = -2/4
  tensor R
  at p
    [] = 3
  end
  """

test "every part of a file is read" {
  listing = parse(sample)
  expect listing.title == "A  cone" and listing.coordinates == ["t", "θ"]
  expect listing.points["p"].map(value => "{value}") == ["0", "1/2"]

  [field, scalar] = listing.tensors else panic("there are two tensors")
  expect field.symmetries.map(rule => (rule.line, rule.swap.negates)) == [(8, true)]
  expect field.identities[0].terms.map(term => (term.negates, term.reordered([0, 1], :forward)))
    == [(true, [0, 1]), (true, [1, 0])]

  entry = field.entries["p"][0]
  expect entry.line == 11 and entry.component.index == [1, 0]
  expect "{entry.component.value}" == "-1/2"
  expect scalar.entries["p"][0].component.index == []
}

type Order = kij | kji | ikj | ijk | jki | jik

data Term { order: Order, negates: Bool }

type Terms = List<Term> where it.size > 0

test "each term of an equation keeps its own sign and order" (terms: Terms) {
  words = terms.map(term => "{if term.negates { "-" } else { "+" }} {term.order.name}")
  line = Line { number: 1, text: "" }
  symmetry = parse_symmetry(Line { ..line, text: "kij = {words[0]}" }, "kij")
  identity = parse_identity(Line { ..line, text: "{words.join(" ")} = 0" }, "kij")

  // Where each coordinate's number is its letter, a term's index spells its word.
  expect ([symmetry.swap] + identity.terms).map(
    swap => (swap.negates, swap.reordered("kij".bytes.map(byte => Size(byte)), :forward))
  )
    == (terms[..1] + terms).map(
      term => (term.negates, term.order.name.bytes.map(byte => Size(byte)))
    )
}

test "an editor's spacing, line endings and byte order mark make no difference" {
  edited = "\u{feff}" + sample.replace("[θ,t] = ", "\t[ θ , t ]=").replace("\n", " \r\n")
  expect parse(edited) == parse(sample)
}

test "a comment at the end of a line makes no difference" {
  var lines = sample.lines().map(line => "{line}")
  at = each(0..lines.size)
  comment = each(" #", "\t#x", "  # [t,θ] = 1 # end", " ## at p", " #θ\t- ba")
  lines[at].add(comment)

  // Without a tab before it, it's a part of the title.
  title = if at == 1 and not comment.starts_with("\t") { "A  cone{comment}" } else { "A  cone" }
  expect parse(lines.join("\n")) == Listing { ..parse(sample), title }
}

table Edit       | before: Str   | after: Str {
  unchanged      | ""            | ""
  indented       | "\t"          | ""
  trailing_tab   | ""            | "\t"
  comment_above  | "# point q\n" | ""
  tabbed_comment | ""            | "\t#y"
  padded_comment | ""            | " \t  # a note\t# more"
  spaced_comment | ""            | " # 0"
}

table Word | text: Str {
  plain    | "t"
  mark     | "#"
  marked   | "#x"
  touching | "θ#"
  keyword  | "point"
}

type Words = List<Word> where it.size > 0

test "the title and the coordinates are read as written, whatever comments and tabs surround them" (
  title_words: Words,
  names: Words,
  edits: [Edit; 6],
) {
  title = title_words.map(word => word.text).join(each(" ", "  "))
  coordinates: List<Text> = Set.of(names).map(word => "{word.text}")
  gap = each(" ", "\t")
  has_point = each(false, true)

  // A `#` straight after a tab would start a comment.
  lines: List<Text> = [
    "curvature-components{gap}1",
    "spacetime{if title.starts_with("#") { " " } else { gap }}{title}",
    "coordinates {coordinates.join(" ")}",
    if has_point { "point #1{"{gap}0".repeat(coordinates.size)}" } else { "" },
    "tensor F{gap}ab",
    "end",
  ]

  var text = ""
  for at, line in lines {
    // Without a tab, this would be more of the title or the coordinates.
    change = if at is 1 | 2 and edits[at] is :spaced_comment { Edit.unchanged } else { edits[at] }
    text.add("{change.before}{line}{change.after}\n")
  }

  listing = parse(text)
  expect listing.title == title and listing.coordinates == coordinates
}

test "a vector's index may be a coordinate whose name looks blank" {
  vector = sample.replace("tensor R", "tensor v a").replace("[]", "[θ]").replace("θ", "\u{a0}")
  expect parse(vector).tensors[1].entries["p"][0].component.index == [1]
}

test "a file that's cut short anywhere is refused" {
  expect parse(sample.first_bytes(each(0..sample.size))) fails Malformed { .. }
}

table Mistake     | from: Str      | to: Str            | line: Int | message: Str {
  version         | "components 1" | "components 2"     | 1         | "only version 1"
  no_title        | " A  cone"     | ""                 | 2         | "needs a title"
  escape          | "cone"         | "\u{1b}[2J"        | 2         | "control character"
  no_coordinates  | " t θ"         | ""                 | 3         | "at least one"
  same_coordinate | "t θ"          | "t t"              | 3         | "t is declared twice"
  comma           | "t θ"          | "t, θ"             | 3         | "can't have a comma"
  short_point     | "0 1/2"        | "0"                | 4         | "a name and 2 values"
  same_point      | "1/2\n"        | "1\npoint p 0 0"   | 5         | "p is declared twice"
  same_letter     | "F ab"         | "F aa"             | 7         | "a letter of its own"
  spaced_letters  | "F ab"         | "F a b"            | 7         | "a name and index letters"
  misspelled      | "symmetry"     | "symetry"          | 8         | "doesn't belong here"
  wrong_left      | "ab = -ba"     | "ba = -ab"         | 8         | "the tensor's letters"
  two_terms       | "-ba"          | "ab - ba"          | 8         | "one reordering"
  wrong_letter    | "-ba"          | "-bc"              | 8         | "`bc` isn't a reordering"
  two_signs       | "-ba"          | "--ba"             | 8         | "a term is missing"
  not_zero        | "= 0"          | "= 1"              | 9         | "ends with `= 0`"
  no_sign         | "ab - ba"      | "ab ba"            | 9         | "isn't a reordering"
  unknown_point   | "at p"         | "at q"             | 10        | "no point is named `q`"
  short_index     | "θ,t"          | "t"                | 11        | "2 indices, but found 1"
  unknown_index   | "θ,t"          | "x,t"              | 11        | "no coordinate is named `x`"
  no_equals       | "] = -"        | "] -"              | 11        | "expected an entry"
  over_zero       | "2/4"          | "2/0"              | 11        | "isn't an exact fraction"
  touching_mark   | "2/4"          | "2/4#checked"      | 11        | "`-2/4#checked` isn't"
  hidden_value    | "-2/4"         | "# -2/4"           | 11        | "`` isn't an exact fraction"
  hidden_title    | "A  cone"      | "\t# A cone"       | 2         | "needs a title"
  hidden_names    | "t θ"          | "# t θ"            | 3         | "at least one"
  hidden_position | "0 1/2"        | "0 # 1/2"          | 4         | "a name and 2 values"
  hidden_name     | "tensor F"     | "tensor  # F"      | 7         | "a name and index letters"
  hidden_swap     | "= -ba"        | "= # -ba"          | 8         | "a term is missing"
  hidden_zero     | "= 0"          | "# = 0"            | 9         | "ends with `= 0`"
  hidden_point    | "at p"         | "at # p"           | 10        | "no point is named"
  hidden_end      | "3\nend"       | "3 # end"          | 14        | "stops before `end`"
  comment_escape  | "2/4"          | "2/4 # \u{1b}[2J"  | 11        | "control character"
  same_tensor     | "tensor R"     | "tensor F"         | 12        | "F is declared twice"
  late_symmetry   | "tensor R"     | "symmetry ab = ba" | 12        | "doesn't belong here"
  same_table      | "tensor R"     | ""                 | 13        | "already has a table at p"
  beside_end      | "end"          | "end now"          | 15        | "nothing may follow"
  after_end       | "end"          | "end\n[] = 1"      | 16        | "nothing may follow"
}

test "each mistake is reported with its line" {
  mistake = each(Mistake.all)
  _ = parse(sample.replace(mistake.from, mistake.to)) catch error {
    expect error.line == mistake.line and error.message.contains(mistake.message)
    return
  }

  panic("the mistake was accepted")
}
