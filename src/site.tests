import tasks
import ./parser
import ./spacetime { derive }

const plane = """
  curvature-components 1
  spacetime Test
  coordinates u v
  point good 0 0
  point lopsided 1 0
  point flat 2 0
  point bare 3 0
  point unmeasured 4 0
  tensor g ab
  at bare
  at flat
  at lopsided
    [u,v] = 1
    [v,u] = 2
  at good
    [u,v] = -1/2
    [v,u] = -1/2
  tensor w a
  at unmeasured
  at flat
  at lopsided
  at good
    [u] = 3
    [v] = 5
  end
  """

test "a point is worked if it has the tables, and a sound metric if one is needed" {
  spacetime = derive(parser.parse(plane))
  conventions = Conventions(none, [])

  plain = survey(spacetime, conventions, Sum.parse("w[a]").factors())
  expect plain.sites.map(site => site.point) == ["good", "lopsided", "flat", "unmeasured"]
  expect plain.skipped == Map.of_pairs([("bare", "w")]) and plain.flawed.is_empty()

  raised = survey(spacetime, conventions, Sum.parse("w[^a]").factors())
  expect raised.sites.map(site => site.point) == ["good"]
  expect raised.skipped == Map.of_pairs([("bare", "w"), ("unmeasured", "g")])
  expect raised.flawed == Map.of_pairs([("lopsided", Flaw.unsymmetric), ("flat", Flaw.singular)])

  expect survey(spacetime, conventions, Sum.parse("g[a,b]").factors()).flawed.is_empty()
}

test "a sum's terms are multiplied out and added, from the heights that are stored" {
  (text, stored, expected) = each(
    ("w[a] w[^a]", "w[a]", "-60"),
    ("w[a] w[^a]", "w[^a]", "-15"),
    ("- 1/2 g[^a,^b] w[a] w[b] + g[^a,a] - 1/3", "w[a]", "95/3"),
    ("g[a,b] w[^a] w[^b] - w[c] w[^c]", "w[^a]", "0"),
  )

  spacetime = derive(parser.parse(plane))
  conventions = Conventions(none, [stored])
  sum = Sum.parse(text)
  found = survey(spacetime, conventions, sum.factors())
  expect "{found.sites[0].evaluate(sum).value([])}" == expected
}

test "a term may move both indices of all 52 letters" {
  text = "abcdefghijklmnopqrstuvwxyz".bytes.map(byte => {
    (small, capital) = (Char(byte), Char(byte.upper_ascii()))
    "w[{small}] g[^{small},^{capital}] w[{capital}]"
  })

  spacetime = derive(parser.parse(plane))
  conventions = Conventions(none, ["w[^a]"])
  sum = Sum.parse(text.join(" "))
  found = survey(spacetime, conventions, sum.factors())
  expect "{found.sites[0].evaluate(sum).value([])}" == "3787675244106352329254150390625"  // 15^26
}

// None of this metric's components is zero, so each index that's moved on `eps` multiplies its
// size.
fn forms() -> Spacetime {
  var metric = ""
  for row in 0..7 {
    for column in 0..7 {
      metric.add("[{row},{column}] = {if row == column { 2 } else { 1 }}\n")
    }
  }

  derive(parser.parse("""
    curvature-components 1
    spacetime Seven
    coordinates 0 1 2 3 4 5 6
    point p 0 0 0 0 0 0 0
    tensor g ab
    at p
    {metric}
    tensor F abcde
    symmetry abcde = -bacde
    symmetry abcde = bcdea
    at p
    [0,1,2,3,4] = 1
    tensor eps abcdefg
    symmetry abcdefg = -bacdefg
    symmetry abcdefg = bcdefga
    at p
    [0,1,2,3,4,5,6] = 1
    end
    """))
}

// The limit allows a few copies of `eps` as it's stored.
fn in_little_memory(text: Str, stored: [Text]) -> Sparse {
  (spacetime, conventions, sum) = (forms(), Conventions(none, stored), Sum.parse(text))
  tasks.isolated(limits: tasks.Limits { memory: 8 << 20 }, () => {
    survey(spacetime, conventions, sum.factors()).sites[0].evaluate(sum)
  })
}

// Makes a letter upper for each bit that's set.
fn with_heights(word: Str, bits: Int) -> Text {
  List
    .filled_by(word.size, at => "{if (bits >> at) % 2 == 1 { "^" } else { "" }}{Char(word[at])}")
    .join(",")
}

test "a dual takes little memory, whichever factor has each upper index and comes first" {
  bits = each(0..32)
  (eps, form) = ("eps[a,b,{with_heights("cdefg", bits)}]", "F[{with_heights("cdefg", 31 - bits)}]")
  expect in_little_memory(each("{eps} {form}", "{form} {eps}"), [])
    == in_little_memory("eps[a,b,c,d,e,f,g] F[^c,^d,^e,^f,^g]", [])
}

test "nor does it matter how its tables are stored, which free indices are upper, or if g is written" {
  stored: List<Text> = [each("F[a,b,c,d,e]", "F[^a,^b,^c,^d,^e]", "eps[^a,^b,^c,^d,^e,^f,^g]")]
  free = with_heights("ab", each(0..4))
  text = each(
    "eps[{free},^c,^d,^e,^f,^g] F[c,d,e,f,g]",
    "eps[{free},c,d,e,f,g] g[^c,^h] g[^d,^i] g[^e,^j] g[^f,^k] g[^g,^l] F[h,i,j,k,l]",
  )
  expect in_little_memory(text, stored)
    == in_little_memory("eps[{free},c,d,e,f,g] F[^c,^d,^e,^f,^g]", stored)
}

// The factor is 2! 5! over the metric's determinant, which is 8.
test "the dual of a dual takes little memory, and gives back the form" {
  twice = "eps[h,i,j,k,l,^a,^b] eps[a,b,^c,^d,^e,^f,^g] F[c,d,e,f,g]"
  expect in_little_memory(twice, []) == in_little_memory("30 F[h,i,j,k,l]", [])
}
