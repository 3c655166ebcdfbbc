import ./parser

const header = """
  curvature-components 1
  spacetime Test
  coordinates t x y z
  point p 0 0 0 0
  point q 1 0 0 0
  tensor R abcd
  symmetry abcd = -bacd
  symmetry abcd = cdab
  identity abcd + acdb - adcb = 0
  at p
  """

// The body starts on line 11.
fn report(body: Str) -> Text {
  listing = parser.parse("{header}\n{body}\nend")
  _ = derive(listing) catch e { return e.found.map(item => item.report("f")).join("\n") }
  ""
}

test "entries that agree may be repeated, and a forced zero may be listed" {
  expect report("[t,x,t,x] = 1/2\n[x,t,t,x] = -2/4\n[t,x,t,x] = 1/2\n[t,t,x,y] = 0") == ""
}

test "a conflict shows each swap between the entries" {
  expect report("[t,x,t,y] = 1/2\n[t,x,y,t] = 1/2") == """
    f:12: R at p: two entries conflict
      line 11 says R[t,x,t,y] = 1/2
      so R[t,y,t,x] = 1/2, by abcd = cdab on line 8
      so R[y,t,t,x] = -1/2, by abcd = -bacd on line 7
      so R[t,x,y,t] = -1/2, by abcd = cdab on line 8
      but line 12 says R[t,x,y,t] = 1/2
    """
}

test "an entry may equal its own negative only by a series of swaps" {
  expect report("[t,x,y,y] = 3") == """
    f:11: R at p: an entry equals its own negative, so it has to be 0
      line 11 says R[t,x,y,y] = 3
      so R[y,y,t,x] = 3, by abcd = cdab on line 8
      so R[y,y,t,x] = -3, by abcd = -bacd on line 7
      so R[t,x,y,y] = -3, by abcd = cdab on line 8
    """
}

test "an entry that has to be 0 isn't hidden by an earlier one that it follows from" {
  expect report("[t,t,x,y] = 3\n[x,y,t,t] = 3") == """
    f:11: R at p: an entry equals its own negative, so it has to be 0
      line 11 says R[t,t,x,y] = 3
      so R[t,t,x,y] = -3, by abcd = -bacd on line 7
    f:12: R at p: an entry equals its own negative, so it has to be 0
      line 12 says R[x,y,t,t] = 3
      so R[t,t,x,y] = 3, by abcd = cdab on line 8
      so R[t,t,x,y] = -3, by abcd = -bacd on line 7
      so R[x,y,t,t] = -3, by abcd = cdab on line 8
    """
}

test "a contradiction in one tensor doesn't hide one in the next" {
  expect report("[t,x,t,x] = 0\n[t,x,t,x] = 1\ntensor S\nat q\n[] = 1\n[] = 2\nat p\n[] = 3") == """
    f:12: R at p: two entries conflict
      line 11 says R[t,x,t,x] = 0
      but line 12 says R[t,x,t,x] = 1
    f:16: S at q: two entries conflict
      line 15 says S[] = 1
      but line 16 says S[] = 2
    """
}

test "each identity is checked, and not only the first" {
  expect report("tensor S ab\nidentity ab - ab = 0\nidentity ab + ba = 0\nat p\n[t,t] = 1") == """
    f:13: S at p: the identity ab + ba = 0 is broken
      S[t,t] = 1, from line 15
      S[t,t] = 1, from line 15
      and these add up to 2
    """
}

test "a broken identity shows each term, and a conflict at another point doesn't hide it" {
  expect report("[t,x,t,x] = 0\n[t,x,t,x] = 1\nat q\n[t,x,y,z] = 1/2\n[x,y,t,z] = 1/3") == """
    f:12: R at p: two entries conflict
      line 11 says R[t,x,t,x] = 0
      but line 12 says R[t,x,t,x] = 1
    f:9: R at q: the identity abcd + acdb - adcb = 0 is broken
      R[t,x,y,z] = 1/2, from line 14
      R[t,y,z,x] = 0, since no entry leads to it
      -R[t,z,y,x] = 1/3, from line 15
      and these add up to 5/6
    """
}
