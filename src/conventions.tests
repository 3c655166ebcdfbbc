import ./formula { Sum }
import ./parser

const headers = """
  curvature-components 1
  spacetime Test
  coordinates t x
  tensor h ab
  tensor T ab
  tensor v a
  end
  """

// Returns the tensors that the sum needs, or else why it's refused.
fn needs(sum: Str, metric: Str? = none, stored: [Text] = []) -> Text {
  listing = parser.parse(headers)
  factors = Sum.parse(sum).factors()
  {
    conventions = Conventions(metric, stored)
    conventions.check_options(listing)
    conventions.check_factors(factors, listing)
    conventions.needed_tensors(factors).join(" ")
  } catch e {
    e.message
  }
}

test "the metric is needed only where a height differs from the stored one" {
  expect needs("T[a,b] - v[a] v[b]", each(none, "h", "v")) == "T v v"
  expect needs("T[a,b] v[^b]", "h") == "T v h"
  expect needs("T[^a,a]", stored: ["T[^x,y]"]) == "T"
  expect needs(each("T[a,b]", "T[a,^a]", "0 T[^a,^b]"), "h", ["T[^x,y]"]) == "T h"
}

test "a factor or a needed metric has to fit the file" {
  expect needs("U[a]") == "no tensor is named `U`"
  expect needs("v[]") == "v has 1 index, and not 0"
  expect needs("v[^a]") == "a metric is needed: no tensor is named `g`"
  expect needs("v[^a]", "v") == "a metric is needed: v has 1 index, and not 2"
}

test "an option has to fit the file, even if the sum doesn't use it" {
  expect needs("1", "k") == "--metric: no tensor is named `k`"
  expect needs("1", stored: ["U[^a]"]) == "--stored: no tensor is named `U`"
  expect needs("1", stored: ["T[^a]"]) == "--stored: T has 2 indices, and not 1"
}

test "--stored is one factor, given once for any tensor but the metric" {
  expect needs("1", stored: ["v"])
    == "--stored: expected a factor, such as `R[^a,b]` or `S[]`, but found `v`"
  expect needs("1", stored: ["T[^a,a]"]) == "--stored: each index of T needs a letter of its own"
  expect needs("1", stored: ["v[^a]", "v[^a]"]) == "--stored: v is given twice"
  expect needs("1", "h", ["h[a,b]"]) == "--stored: h is the metric, whose indices are always lower"
  expect needs("1", none, ["g[^a,b]"])
    == "--stored: g is the metric, whose indices are always lower"
  expect needs("h[^a,b] v[^b]", stored: ["h[^a,b]", "v[^a]"]) == "h v"
}
