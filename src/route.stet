// A route is a series of swaps. It's the evidence that two components are connected.
import ./swap { Direction, Swap }

// One use of a symmetry, which is named by its position in the tensor's header.
pub data Step { symmetry: Size, direction: Direction }

pub type Route = List<Step>

pub spec fn is_declared(symmetries: [Swap], route: [Step]) -> Bool {
  every step in route { step.symmetry < symmetries.size }
}

pub spec fn destination(symmetries: [Swap], start: [Size], route: [Step]) -> [Size] {
  claim result.size == start.size

  last = route.last() else return start
  before = destination(symmetries, start, route[..route.size - 1])
  symmetry = symmetries.get(last.symmetry) else return before
  symmetry.image(before, last.direction)
}

pub spec fn changes_sign(symmetries: [Swap], route: [Step]) -> Bool {
  last = route.last() else return false
  before = changes_sign(symmetries, route[..route.size - 1])
  symmetry = symmetries.get(last.symmetry) else return before
  before != symmetry.negates
}

// Follows `out`, and then retraces `back` from its end to its start.
pub spec fn out_and_back(out: [Step], back: [Step]) -> [Step] {
  decreases back.size

  last = back.last() else return out
  undo = Step { symmetry: last.symmetry, direction: last.direction.opposite }
  out_and_back(out + [undo], back[..back.size - 1])
}

pub fn join(out: [Step], back: [Step]) -> Route {
  claim result == out_and_back(out, back)

  var route = copy out
  for step in reverse back {
    route.push(Step { symmetry: step.symmetry, direction: step.direction.opposite })
  }

  route
}

// If two routes meet, joining them leads from the start of one to the start of the other.
pub proof fn joining_connects(
  symmetries: [Swap],
  first: [Size],
  out: [Step],
  second: [Size],
  back: [Step],
) {
  require is_declared(symmetries, out), is_declared(symmetries, back)
  require destination(symmetries, first, out) == destination(symmetries, second, back)
  claim is_declared(symmetries, out_and_back(out, back))
  claim destination(symmetries, first, out_and_back(out, back)) == second
  claim changes_sign(symmetries, out_and_back(out, back))
    == (changes_sign(symmetries, out) != changes_sign(symmetries, back))
  decreases back.size

  if back.last() is some(last) {
    rest = back[..back.size - 1]
    undo = Step { symmetry: last.symmetry, direction: last.direction.opposite }

    // Undoing the last step of `back` makes the routes meet one step nearer to `second`.
    symmetries[last.symmetry].is_reversible(destination(symmetries, second, rest), last.direction)
    joining_connects(symmetries, first, out + [undo], second, rest)
  }
}

// Going out to a circuit, round it and home again changes the sign just as the circuit does.
pub proof fn detour_returns(symmetries: [Swap], home: [Size], there: [Step], circuit: [Step]) {
  spec away = destination(symmetries, home, there)
  spec detour = out_and_back(out_and_back(there, circuit), there)

  require is_declared(symmetries, there), is_declared(symmetries, circuit)
  require destination(symmetries, away, circuit) == away

  claim is_declared(symmetries, detour) and destination(symmetries, home, detour) == home
  claim changes_sign(symmetries, detour) == changes_sign(symmetries, circuit)

  joining_connects(symmetries, home, there, away, circuit)
  joining_connects(symmetries, home, out_and_back(there, circuit), home, there)
}

test "joining undoes the second route's steps, last first" {
  steps = [0, 1, 2].map(symmetry => Step { symmetry, direction: :forward })
  expect join(steps[..1], steps[1..]).map(step => (step.symmetry, step.direction))
    == [(0, :forward), (2, :backward), (1, :backward)]
}
