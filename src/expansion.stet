// Derives a full table from the entries that a file lists, or finds the entries that conflict.
import ./fraction { Fraction, negation_laws }
import ./rational { Rational }
import ./route { Route, Step, changes_sign, destination, is_declared }
import ./swap { Component, Index, Swap }

// A component's value, with the position of the listed entry and the swaps that it follows from.
// A route can be thousands of swaps long, so only its last link is stored.
type Cell { value: Fraction, entry: Size, link: Link?, route: ProofOnly<Route> }

// The step that leads to a cell, from the one at position `previous` in the table.
data Link { previous: Size, step: Step }

// A full table. Only the components that follow from a listed entry are stored.
pub type Table { cells: Map<Index, Cell> }

// The route leads from the first entry to the second's index, but not to its value. If they're the
// same entry, it's forced to equal its own negative.
pub data Conflict { first: Size, second: Size, route: Route }

pub data Conflicts { found: List<Conflict> }

pub spec fn Table.exact(self, index: [Size]) -> Rational {
  @cells.get(index)?.value.exact() else Rational.zero()
}

pub fn Table.value(self, index: [Size]) -> Fraction {
  claim result.exact() == @exact(index)

  @cells.get(index)?.value else Fraction.zero()
}

// Returns the position of the listed entry that a component follows from, if any does.
pub fn Table.source(self, index: [Size]) -> Size? { @cells.get(index)?.entry }

pub fn Table.nonzero_indexes(self) -> List<Index> {
  claim every index: Index { result.has(index) == not @value(index).is_zero() }

  @cells.keys().filter(index => not @value(index).is_zero())
}

pub spec fn Table.obeys(self, symmetries: [Swap]) -> Bool {
  every symmetry in symmetries {
    every index: Index {
      if index.size == symmetry.rank() {
        @value(symmetry.image(index, :forward)) == @value(index).negated_if(symmetry.negates)
      }
    }
  }
}

// Every stored component follows from a listed entry by declared swaps. The rest are zero.
pub spec fn Table.follows_from(self, symmetries: [Swap], entries: [Component]) -> Bool {
  every index, cell in @cells { is_derived(index, cell, symmetries, entries) }
}

spec fn is_derived(index: [Size], cell: Cell, symmetries: [Swap], entries: [Component]) -> Bool {
  entry = entries.get(cell.entry) else return false
  is_declared(symmetries, cell.route)
    and destination(symmetries, entry.index, cell.route) == index
    and entry.value.negated_if(changes_sign(symmetries, cell.route)) == cell.value
}

// The table has the symmetries and the listed values, and nothing that's made up.
pub spec fn Table.expands(self, symmetries: [Swap], entries: [Component]) -> Bool {
  @obeys(symmetries)
    and (every entry in entries { @value(entry.index) == entry.value })
    and @follows_from(symmetries, entries)
}

pub spec fn Table.agrees_with(self, other: Table) -> Bool {
  (every index, cell in @cells { other.value(index) == cell.value })
    and every index, cell in other.cells { @value(index) == cell.value }
}

pub spec fn Conflict.is_real(self, symmetries: [Swap], entries: [Component]) -> Bool {
  first = entries.get(@first) else return false
  second = entries.get(@second) else return false
  is_declared(symmetries, @route)
    and destination(symmetries, first.index, @route) == second.index
    and first.value.negated_if(changes_sign(symmetries, @route)) != second.value
}

pub fn expand(symmetries: [Swap], entries: [Component]) -> Table {
  claim if succeeds { result.obeys(symmetries) }
  claim if succeeds {
    every entry in entries { result.value(entry.index) == entry.value }
  }

  claim if succeeds { result.follows_from(symmetries, entries) }
  claim if fails Conflicts { found } {
    found.size > 0 and every conflict in found { conflict.is_real(symmetries, entries) }
  }

  var search = Search { symmetries, entries }
  for position in 0..entries.size {
    invariant if search.conflicts.is_empty() { search.is_settled(search.cells.size) }
    invariant if search.conflicts.is_empty() {
      every entry in entries[..position] { search.holds(entry.index, entry.value) }
    }

    search.add_entry(position)
  }

  if not search.conflicts.is_empty() { fail Conflicts { found: search.conflicts.values() } }

  // A swap can't lead from a missing component to a stored one, since undoing it would have stored
  // both.
  prove every symmetry in symmetries {
    every index: Index {
      search.cells.has(symmetry.image(index, :forward)) == search.cells.has(index)
    }
  } by {
    symmetry.is_reversible(index, :forward)
  }

  Table { cells: search.cells }
}

// A table that obeys a symmetry obeys it in both directions.
proof fn step_is_obeyed(full: Table, symmetries: [Swap], start: [Size], step: Step) {
  require full.obeys(symmetries), step.symmetry < symmetries.size
  require symmetries[step.symmetry].rank() == start.size
  claim full.value(symmetries[step.symmetry].image(start, step.direction))
    == full.value(start).negated_if(symmetries[step.symmetry].negates)

  symmetry = symmetries[step.symmetry]
  symmetry.is_reversible(start, :backward)
  negation_laws(full.value(symmetry.image(start, :backward)))
}

// A table that obeys each symmetry obeys every series of them.
proof fn routes_are_obeyed(full: Table, symmetries: [Swap], start: Index, steps: [Step]) {
  require full.obeys(symmetries), is_declared(symmetries, steps)
  require every symmetry in symmetries { symmetry.rank() == start.size }
  claim full.value(destination(symmetries, start, steps))
    == full.value(start).negated_if(changes_sign(symmetries, steps))

  negation_laws(full.value(start))
  if steps.last() is some(last) {
    rest = steps[..steps.size - 1]
    routes_are_obeyed(full, symmetries, start, rest)
    before = destination(symmetries, start, rest)
    step_is_obeyed(full, symmetries, before, last)
  }
}

// A component is zero if any series of swaps leads back to it with the other sign.
pub proof fn own_negative_is_zero(full: Table, symmetries: [Swap], index: Index, steps: [Step]) {
  require full.obeys(symmetries), is_declared(symmetries, steps)
  require every symmetry in symmetries { symmetry.rank() == index.size }
  require destination(symmetries, index, steps) == index, changes_sign(symmetries, steps)
  claim full.value(index).is_zero()

  routes_are_obeyed(full, symmetries, index, steps)
}

// There are no false alarms. After a conflict, no table at all has both the symmetries and the
// entries.
pub proof fn no_table_fits(
  conflict: Conflict,
  symmetries: [Swap],
  entries: [Component],
  full: Table,
) {
  require conflict.is_real(symmetries, entries), full.obeys(symmetries)
  require every symmetry in symmetries { symmetry.rank() == entries[conflict.first].index.size }
  claim any entry in entries { full.value(entry.index) != entry.value }

  routes_are_obeyed(full, symmetries, entries[conflict.first].index, conflict.route)
}

// The symmetries and the entries leave no choice about any component.
pub proof fn expansions_agree(
  first: Table,
  second: Table,
  symmetries: [Swap],
  entries: [Component],
) {
  require first.expands(symmetries, entries), second.expands(symmetries, entries)
  require every symmetry in symmetries {
    every entry in entries { symmetry.rank() == entry.index.size }
  }

  claim first.agrees_with(second)

  prove every index, cell in first.cells { second.value(index) == cell.value } by {
    routes_are_obeyed(second, symmetries, entries[cell.entry].index, cell.route)
  }

  prove every index, cell in second.cells { first.value(index) == cell.value } by {
    routes_are_obeyed(first, symmetries, entries[cell.entry].index, cell.route)
  }
}

// A table that's being filled in.
type Search {
  symmetries: [Swap],
  entries: [Component],
  cells: Map<Index, Cell> = Map(),
  conflicts: Map<Size, Conflict> = Map(),
}
  claim every index, cell in @cells { is_derived(index, cell, @symmetries, @entries) }
  claim every _, cell in @cells { is_linked(cell, @cells) }
  claim every entry, conflict in @conflicts {
    conflict.second == entry and conflict.is_real(@symmetries, @entries)
  }

spec fn is_linked(cell: Cell, cells: Map<Index, Cell>) -> Bool {
  link = cell.link else return cell.route.is_empty()
  link.previous < cells.size and cell.route == cells.value_at(link.previous).route + [link.step]
}

spec fn Search.holds(self, index: [Size], value: Fraction) -> Bool {
  @cells.get(index) is some(cell) and cell.value == value
}

spec fn Search.has_neighbors(self, index: [Size], value: Fraction, symmetry: Swap) -> Bool {
  @holds(symmetry.image(index, :forward), value.negated_if(symmetry.negates))
    and @holds(symmetry.image(index, :backward), value.negated_if(symmetry.negates))
}

// From the first `count` cells, no symmetry leads to a new component or a different value.
spec fn Search.is_settled(self, count: Int) -> Bool {
  count <= @cells.size and every at in 0..count {
    every symmetry in @symmetries {
      @has_neighbors(@cells.key_at(at), @cells.value_at(at).value, symmetry)
    }
  }
}

// Nothing that was found earlier has been changed or lost.
spec fn Search.extends(self, earlier: Search) -> Bool {
  earlier.conflicts.size <= @conflicts.size
    and earlier.cells.entry_list().is_prefix_of(@cells.entry_list())
    and every index, cell in earlier.cells { @holds(index, cell.value) }
}

// Adds an entry and all that follows from it. The map's own order is the queue of a breadth-first
// search, so each cell's route is as short as it can be.
fn Search.add_entry(edit self, position: Size) {
  require position < @entries.size
  claim @extends(old self)
  claim if @conflicts.is_empty() { @holds(@entries[position].index, @entries[position].value) }
  claim if @conflicts.is_empty() and old @is_settled(@cells.size) { @is_settled(@cells.size) }

  entry = @entries[position]
  var next: Size = @cells.size
  @add_cell(entry.index, Cell {
    value: entry.value,
    entry: position,
    link: none,
    route: proof_only([]),
  })

  while next < @cells.size {
    invariant @extends(old self)
    invariant if @conflicts.is_empty() { @holds(entry.index, entry.value) }
    invariant if @conflicts.is_empty() and old @is_settled(@cells.size) { @is_settled(next) }

    @add_neighbors(next, @cells.key_at(next), @cells.value_at(next))
    next += 1
  }
}

// Adds every component that's one swap away from this one, which is at position `at`.
fn Search.add_neighbors(edit self, at: Size, index: Index, cell: Cell) {
  proved require at < @cells.size and @cells.value_at(at).route == cell.route
  proved require is_derived(index, cell, @symmetries, @entries)
  claim @extends(old self)
  claim if @conflicts.is_empty() {
    every symmetry in @symmetries { @has_neighbors(index, cell.value, symmetry) }
  }

  proof negation_laws(@entries[cell.entry].value)
  symmetries = @symmetries
  for position, symmetry in symmetries {
    invariant if @conflicts.is_empty() {
      every done in symmetries[..position] { @has_neighbors(index, cell.value, done) }
    }

    ahead = cell.after(at, Step { symmetry: position, direction: :forward }, symmetry.negates)
    @add_cell(symmetry.reordered(index, :forward), ahead)
    behind = cell.after(at, Step { symmetry: position, direction: :backward }, symmetry.negates)
    @add_cell(symmetry.reordered(index, :backward), behind)
  }
}

fn Cell.after(self, at: Size, step: Step, negates: Bool) -> Cell {
  Cell {
    value: @value.negated_if(negates),
    entry: @entry,
    link: Link { previous: at, step },
    route: proof_only(@route + [step]),
  }
}

// Stores a cell if its index is new, and otherwise compares it with the one that's there.
fn Search.add_cell(edit self, take index: Index, take cell: Cell) {
  proved require is_linked(cell, @cells)
  proved require is_derived(index, cell, @symmetries, @entries)
  claim @extends(old self)
  claim if @conflicts.is_empty() { @holds(old index, old cell.value) }

  known = @cells.get(index) else {
    @cells.put(index, cell)
    return
  }

  // An entry that equals its own negative clashes with itself many times, and one is enough to
  // show.
  if @conflicts.has(cell.entry) { return }

  spec first = @entries[known.entry]
  spec second = @entries[cell.entry]
  proof negation_laws(first.value)
  if known.value != cell.value {
    proof route.joining_connects(@symmetries, first.index, known.route, second.index, cell.route)
    joined = route.join(@route_to(known), @route_to(cell))
    @conflicts[cell.entry] = Conflict { first: known.entry, second: cell.entry, route: joined }
  } else if @conflicts.get(known.entry) is some(earlier) and earlier.first == earlier.second {
    // It agrees with an entry that equals its own negative, so it equals its own negative too.
    proof route.joining_connects(@symmetries, second.index, cell.route, first.index, known.route)
    there = route.join(@route_to(cell), @route_to(known))
    proof route.detour_returns(@symmetries, second.index, there, earlier.route)
    proof negation_laws(second.value)
    circuit = route.join(route.join(there, earlier.route), there)
    @conflicts[cell.entry] = Conflict { first: cell.entry, second: cell.entry, route: circuit }
  }
}

// Follows the links back to the cell's entry.
fn Search.route_to(self, cell: Cell) -> Route {
  proved require is_linked(cell, @cells)
  claim result == cell.route

  var steps = List<Step>(), next = cell.link
  while next is some(link) {
    invariant if next is some(last) {
      last.previous < @cells.size
        and cell.route == @cells.value_at(last.previous).route + [last.step] + steps.reversed()
    } else {
      cell.route == steps.reversed()
    }

    steps.push(link.step)
    next = @cells.value_at(link.previous).link
  }

  steps.reversed()
}
