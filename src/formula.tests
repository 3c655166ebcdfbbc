fn Sum.outline(self) -> Text {
  terms = @terms.map(term => {
    factors = term.factors.map(factor => " {factor.tensor}{shown(factor.slots)}").join("")
    summed = term.summed.map(letter => " over {Char(alphabet[letter])}").join("")
    "; {term.coefficient}{factors}{summed}"
  })

  "{shown(@free)}{terms.join("")}"
}

fn refusal(equation: Str) -> Text {
  _ = Equation.parse(equation) catch e { return e.message }
  ""
}

test "a sum is split into signed terms, and its letters into free and summed" {
  expect Sum.parse("R[^c,a,c,b] - 1/2 S[] g[a,b]").outline()
    == "[a,b]; 1 R[^c,a,c,b] over c; -1/2 S[] g[a,b]"
  expect Sum.parse(" - S[]  + 4/6 - -3 T[a,^a] ").outline() == "[]; -1 S[]; 2/3; 3 T[a,^a] over a"
}

test "free letters come in the order a to z, then A to Z" {
  expect Sum.parse("T[Z,^A,z] U[^b,a]").outline() == "[a,^b,z,^A,Z]; 1 T[Z,^A,z] U[^b,a]"
}

test "a factor may have any name that a file allows" {
  name = each("θ", "0", "-1", "-R", "+", "=", "a=b", "^")
  expect Equation.parse("{name}[a] = 0").left.outline() == "[a]; 1 {name}[a]"
}

test "a term can't be empty" {
  expect refusal(each("= 0", "1 =", "- = 0", "+ 1 = 0", "1 + = 0", "1 + - 1 = 0", "- - 1 = 0"))
    == "a term is missing"
}

test "after a term's fraction, each word has to be a factor" {
  word = each(
    "2",
    "1/0",
    "0.5",
    "*",
    "S",
    "[a]",
    "T[a",
    "T[a,]",
    "T[,]",
    "T[ab]",
    "T[1]",
    "T[^]",
    "T[^^a]",
    "T[θ]",
    "T[a]U[b]",
    "T[a]]",
  )
  expect refusal("3 {word} = 0") == bad_factor(word).message
}

test "a letter is free, or summed once upper and once lower" {
  expect refusal("{each("T[a,a]", "T[^a] U[^a]", "T[a,^a,a]", "T[a,^a] T[a,^a]")} = 0")
    == "in a term, the letter a has to appear once, or once upper and once lower"
}

test "terms and sides have the same free letters and heights, unless the right is 0" {
  expect refusal("T[a] + T[^a] = 0") == "the terms have different free letters: [a] and [^a]"
  expect refusal("T[a] + 0 = 0") == "the terms have different free letters: [a] and []"
  expect refusal("T[a] = T[A]") == "the sides have different free letters: [a] and [A]"
  expect refusal("0 = T[a]") == "the sides have different free letters: [] and [a]"
  expect refusal("T[a] = {each("1", "0 + 0", "0/1")}")
    == "the sides have different free letters: [a] and []"
  expect Equation.parse("T[b,^a] = 0").right.outline() == "[^a,b]"
  expect Equation.parse("T[b,^a] = - T[^a,b]").right.outline() == "[^a,b]; -1 T[^a,b]"
}

test "an equation has one equals sign" {
  expect refusal(each("", "S[]", "S[]=0", "S[] = 1 = 1"))
    == "an equation has one `=`, with a space on each side"
}
