// Puts contradictions, flawed metrics and failed equations into words that can be checked by hand
// against the file.
import ./expansion { Conflict, Table }
import ./fraction { negation_laws }
import ./listing { Entry, Identity, Tensor, components, label }
import ./metric { Flaw }
import ./rational { Rational }
import ./route { changes_sign, destination }
import ./site { Mismatch }
import ./identities
import ./swap { Component, Index }

pub data Contradiction { line: Int, summary: Text, reasons: List<Text> }

// One tensor's listed entries at one point.
pub data Sample { coordinates: [Text], tensor: read Tensor, point: Str, entries: [Entry] }

pub fn Contradiction.report(self, file_name: Str) -> Text {
  reasons = @reasons.map(reason => "\n  {reason}").join("")
  "{file_name}:{@line}: {@summary}{reasons}"
}

pub fn Sample.explain_conflict(self, conflict: Conflict) -> Contradiction {
  proved require conflict.is_real(@tensor.swaps(), components(@entries))

  first = @entries[conflict.first]
  second = @entries[conflict.second]

  var reasons: List<Text> = ["line {first.line} says {@equation(first.component)}"]
  shown = @trail(conflict)
  for at, step in conflict.route {
    symmetry = @tensor.symmetries[step.symmetry]
    reasons.push("so {@equation(shown[at + 1])}, by {symmetry.equation} on line {symmetry.line}")
  }

  if conflict.first == conflict.second {
    return @contradiction(
      first.line,
      "an entry equals its own negative, so it has to be 0",
      reasons,
    )
  }

  reasons.push("but line {second.line} says {@equation(second.component)}")
  @contradiction(second.line, "two entries conflict", reasons)
}

// Returns the components that an explanation shows: the first entry, and one more for each swap.
fn Sample.trail(self, conflict: Conflict) -> List<Component> {
  proved require conflict.is_real(@tensor.swaps(), components(@entries))
  claim result.size == conflict.route.size + 1 and result[0] == @entries[conflict.first].component
  claim every at, step in conflict.route {
    @tensor.symmetries[step.symmetry].swap.connects(result[at], result[at + 1])
  }

  // It ends at the second entry's index, with another value.
  claim result[conflict.route.size].index == @entries[conflict.second].component.index
  claim result[conflict.route.size].value != @entries[conflict.second].component.value

  start = @entries[conflict.first].component
  var shown: List<Component> = [start]
  proof negation_laws(start.value)
  for at, step in conflict.route {
    invariant shown.size == at + 1 and shown[0] == start
    invariant shown[at].index == destination(@tensor.swaps(), start.index, conflict.route[..at])
    invariant shown[at].value
      == start.value.negated_if(changes_sign(@tensor.swaps(), conflict.route[..at]))

    shown.push(@tensor.symmetries[step.symmetry].swap.apply(shown[at], step.direction))
  }

  shown
}

pub fn Sample.explain_identity(
  self,
  identity: Identity,
  full: Table,
  start: Index,
) -> Contradiction {
  proved require identities.exact_left_side(identity.terms, full, start) != Rational.zero()

  var reasons = List<Text>()
  for term in identity.terms {
    index = term.reordered(start, :forward)
    sign = if term.negates { "-" } else { "" }
    value = full.value(index).negated_if(term.negates)
    origin = match full.source(index) {
      some(position) => "from line {@entries[position].line}"
      none => "since no entry leads to it"
    }

    reasons.push("{sign}{@equation(Component { index, value })}, {origin}")
  }

  reasons.push("and these add up to {identities.left_side(identity.terms, full, start)}")
  @contradiction(identity.line, "the identity {identity.equation} is broken", reasons)
}

fn Sample.equation(self, component: Component) -> Text {
  "{label(@tensor.name, component.index, @coordinates)} = {component.value}"
}

fn Sample.contradiction(self, line: Int, problem: Str, take reasons: List<Text>) -> Contradiction {
  Contradiction { line, summary: "{@tensor.name} at {@point}: {problem}", reasons }
}

pub fn explain_flaws(flawed: Map<Text, Flaw>, metric_name: Str) -> List<Text> {
  flawed.map((point, flaw) => "the metric {metric_name} {flaw.description} at {point}")
}

pub fn explain_mismatch(mismatch: Mismatch, point: Str, coordinates: [Text]) -> Text {
  count = mismatch.count.with_noun("component differs", "components differ")
  first = label("", mismatch.index, coordinates)
  sides = "the left is {mismatch.left} and the right is {mismatch.right}"
  "fails at {point}: {count}, first at {first}, where {sides}"
}
