// Puts contradictions into words that can be checked by hand against the file.
import ./expansion { Conflict, Table }
import ./listing { Entry, Identity, Tensor, label }
import ./sums
import ./swap { Component, Index }

pub data Contradiction { line: Int, summary: Text, reasons: List<Text> }

// One tensor's listed entries at one point.
pub data Sample { coordinates: [Text], tensor: read Tensor, point: Str, entries: [Entry] }

pub fn Contradiction.report(self, file_name: Str) -> Text {
  reasons = @reasons.map(reason => "\n  {reason}").join("")
  "{file_name}:{@line}: {@summary}{reasons}"
}

pub fn Sample.explain_conflict(self, conflict: Conflict) -> Contradiction {
  first = @entries[conflict.first]
  second = @entries[conflict.second]

  var reasons: List<Text> = ["line {first.line} says {@equation(first.component)}"]
  var reached = first.component
  for step in conflict.route {
    symmetry = @tensor.symmetries[step.symmetry]
    reached = symmetry.swap.apply(reached, step.direction)
    reasons.push("so {@equation(reached)}, by {symmetry.equation} on line {symmetry.line}")
  }

  if conflict.first == conflict.second {
    return @contradiction(
      first.line,
      "an entry equals its own negative, so it has to be 0",
      reasons,
    )
  }

  reasons.push("but line {second.line} says {@equation(second.component)}")
  @contradiction(second.line, "two entries conflict", reasons)
}

pub fn Sample.explain_sum(self, identity: Identity, full: Table, start: Index) -> Contradiction {
  var reasons = List<Text>()
  for term in identity.terms {
    index = term.reordered(start, :forward)
    sign = if term.negates { "-" } else { "" }
    value = full.value(index).negated_if(term.negates)
    origin = match full.source(index) {
      some(position) => "from line {@entries[position].line}"
      none => "since no entry leads to it"
    }

    reasons.push("{sign}{@equation(Component { index, value })}, {origin}")
  }

  reasons.push("and these add up to {sums.total(identity.terms, full, start)}")
  @contradiction(identity.line, "the identity {identity.equation} is broken", reasons)
}

fn Sample.equation(self, component: Component) -> Text {
  "{label(@tensor.name, component.index, @coordinates)} = {component.value}"
}

fn Sample.contradiction(self, line: Int, problem: Str, take reasons: List<Text>) -> Contradiction {
  Contradiction { line, summary: "{@tensor.name} at {@point}: {problem}", reasons }
}
