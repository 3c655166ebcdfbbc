// These tests read an explanation as a physicist would, from its words and the file's alone.
import ./parser
import ./small_tables { Rule, Value }
import ./spacetime { derive }

type Coordinate = x | y | z

data Listed { index: [Coordinate; 3], value: Value }

// A component as it's printed, as in "T[x,y,z] = 1".
data Printed { names: List<Text>, value: Int }

fn file_lines(rules: [Rule], listed: [Listed]) -> List<Text> {
  var lines: List<Text> = ["curvature-components 1", "spacetime Test", "coordinates x y z"]
  lines.append(["point p 0 0 0", "tensor T abc"])
  for rule in rules {
    lines.push("symmetry abc = {if rule.negates { "-" } else { "" }}{rule.order.name}")
  }

  lines.push("at p")
  for entry in listed {
    lines.push("[{entry.index.map(coordinate => coordinate.name).join(",")}] = {entry.value}")
  }

  lines + ["end"]
}

fn contradictions(lines: [Text]) -> List<Contradiction> {
  listing = parser.parse(lines.join("\n"))
  _ = derive(listing) catch e { return e.found }
  []
}

fn between(text: Str, before: Str, after: Str) -> Str {
  rest = text.cut_text(before).1 else panic("a word is missing")
  rest.cut_text(after).0
}

fn number(text: Str) -> Int { text.to_int() else panic("a number is missing") }

fn printed(text: Str) -> Printed {
  names: List<Text> = between(text, "[", "]").split(',').map(name => "{name}")
  Printed { names, value: number(between(text, "] = ", ",")) }
}

// Says whether an equation such as "abc = -bca" holds, with these components on its two sides.
fn fits(equation: Str, left: Printed, right: Printed) -> Bool {
  side = between(equation, " = ", " ")
  right.names == side.trim_prefix("-").bytes.map(letter => left.names[letter - 'a'])
    and left.value == if side.starts_with("-") { -right.value } else { right.value }
}

// Checks that the file has the entry that a reason quotes, and returns that entry.
fn quoted(reason: Str, lines: [Text]) -> Printed {
  expect reason.ends_with(" says T{lines[number(between(reason, "line ", " ")) - 1]}")
  printed(reason)
}

test "each printed step follows from the one above it" (rules: List<Rule>, listed: List<Listed>) {
  // With many symmetries, nearly every entry equals its own negative, so a few are tried too.
  lines = file_lines(rules.first_items(each(1, 2, rules.size)), listed)
  for contradiction in contradictions(lines) {
    reasons = contradiction.reasons
    is_pair = contradiction.summary == "T at p: two entries conflict"
    var reached = quoted(reasons[0], lines)
    for reason in reasons[1..if is_pair { reasons.size - 1 } else { reasons.size }] {
      equation = between(reason, ", by ", " on line ")
      expect lines[number(between(reason, " on line ", " ")) - 1] == "symmetry {equation}"

      next = printed(reason)
      expect fits(equation, reached, next) or fits(equation, next, reached)
      reached = next
    }

    clash = reasons[if is_pair { reasons.size - 1 } else { 0 }]
    other = quoted(clash, lines)
    expect reached.names == other.names and reached.value != other.value
    expect contradiction.line == number(between(clash, "line ", " "))
  }
}

test "a symmetry that isn't its own inverse is followed from right to left" {
  listed = [Listed { index: [:x, :y, :z], value: 1 }, Listed { index: [:z, :x, :y], value: 2 }]
  found = contradictions(file_lines([Rule { order: :bca, negates: false }], listed))
  expect found.map(contradiction => contradiction.report("f")) == [
    """
      f:9: T at p: two entries conflict
        line 8 says T[x,y,z] = 1
        so T[z,x,y] = 1, by abc = bca on line 6
        but line 9 says T[z,x,y] = 2
      """,
  ]
}
