import ./parser
import ./spacetime { derive }

const plane = """
  curvature-components 1
  spacetime Test
  coordinates u v
  point good 0 0
  point lopsided 1 0
  point flat 2 0
  point bare 3 0
  point unmeasured 4 0
  tensor g ab
  at bare
  at flat
  at lopsided
    [u,v] = 1
    [v,u] = 2
  at good
    [u,v] = -1/2
    [v,u] = -1/2
  tensor w a
  at unmeasured
  at flat
  at lopsided
  at good
    [u] = 3
    [v] = 5
  end
  """

test "a point is worked if it has the tables, and a sound metric if one is needed" {
  spacetime = derive(parser.parse(plane))
  conventions = Conventions(none, [])

  plain = survey(spacetime, conventions, Sum.parse("w[a]").factors())
  expect plain.sites.map(site => site.point) == ["good", "lopsided", "flat", "unmeasured"]
  expect plain.skipped == Map.of_pairs([("bare", "w")]) and plain.flawed.is_empty()

  raised = survey(spacetime, conventions, Sum.parse("w[^a]").factors())
  expect raised.sites.map(site => site.point) == ["good"]
  expect raised.skipped == Map.of_pairs([("bare", "w"), ("unmeasured", "g")])
  expect raised.flawed == Map.of_pairs([("lopsided", Flaw.unsymmetric), ("flat", Flaw.singular)])

  expect survey(spacetime, conventions, Sum.parse("g[a,b]").factors()).flawed.is_empty()
}

test "a sum's terms are multiplied out and added, from the heights that are stored" {
  (text, stored, expected) = each(
    ("w[a] w[^a]", "w[a]", "-60"),
    ("w[a] w[^a]", "w[^a]", "-15"),
    ("- 1/2 g[^a,^b] w[a] w[b] + g[^a,a] - 1/3", "w[a]", "95/3"),
    ("g[a,b] w[^a] w[^b] - w[c] w[^c]", "w[^a]", "0"),
  )

  spacetime = derive(parser.parse(plane))
  conventions = Conventions(none, [stored])
  sum = Sum.parse(text)
  found = survey(spacetime, conventions, sum.factors())
  expect "{found.sites[0].evaluate(sum).value([])}" == expected
}
