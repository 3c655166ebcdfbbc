// Derives all of a file's full tables, or explains why it can't be done.
import ./expansion { Table }
import ./explain { Contradiction, Sample }
import ./listing { Entry, Listing, Tensor, components }
import ./identities
import ./rational { Rational }
import ./swap { Index }

// Only `derive` makes one, so no command can print or save the tables of a contradictory file.
pub type Spacetime {
  pub readonly listing: Listing,
  pub readonly tables: Map<Text, Map<Text, Table>>,  // The keys are a tensor's name and a point's.
}
  claim @listing.is_well_formed()
  claim are_derived(@tables, @listing.tensors)

// There's a full table for each `at` line and for nothing else, in the file's order.
spec fn are_derived(tables: Map<Text, Map<Text, Table>>, tensors: [Tensor]) -> Bool {
  tables.size == tensors.size and every at, tensor in tensors {
    tables.entry_list()[at].key == tensor.name
      and are_full_tables(tables.entry_list()[at].value, tensor, tensor.entries.size)
  }
}

// These are the full tables at the first `count` of the tensor's points.
spec fn are_full_tables(by_point: Map<Text, Table>, tensor: Tensor, count: Int) -> Bool {
  by_point.size == count and count <= tensor.entries.size and every at in 0..count {
    (derived, listed) = (by_point.entry_list()[at], tensor.entries.entry_list()[at])
    derived.key == listed.key and is_full_table(derived.value, tensor, listed.value)
  }
}

pub fn Spacetime.table(self, tensor: Str, point: Str) -> read Table? {
  @tables.get(tensor)?.get(point)
}

// Each of these tables is in `other` too, with the same value at every index.
pub spec fn Spacetime.is_kept_in(self, other: Spacetime) -> Bool {
  every tensor, by_point in @tables {
    every point, full in by_point {
      other.tables.get(tensor)?.get(point) is some(kept)
        and every index: Index { kept.value(index) == full.value(index) }
    }
  }
}

spec fn is_full_table(full: Table, tensor: Tensor, entries: [Entry]) -> Bool {
  full.expands(tensor.swaps(), components(entries))
    and every identity in tensor.identities { identities.add_up_to_zero(identity.terms, full) }
}

spec fn is_contradictory(tensor: Tensor, entries: [Entry]) -> Bool {
  every full: Table { not is_full_table(full, tensor, entries) }
}

pub data Contradictions { found: List<Contradiction> }

spec fn has_contradiction(tensor: Tensor) -> Bool {
  any _, entries in tensor.entries { is_contradictory(tensor, entries) }
}

pub fn derive(take listing: Listing) -> Spacetime {
  proved require listing.is_well_formed()
  claim if succeeds { identical(result.listing, old listing) }
  claim if fails Contradictions { found } {
    not found.is_empty() and any tensor in (old listing).tensors { has_contradiction(tensor) }
  }

  var tables = Map<Text, Map<Text, Table>>(), found = List<Contradiction>()
  for at, tensor in listing.tensors {
    invariant if found.is_empty() {
      are_derived(tables, listing.tensors[..at])
    } else {
      any done in listing.tensors { has_contradiction(done) }
    }

    tables[tensor.name] = derive_tensor(tensor, listing.coordinates) catch contradictions {
      found.extend(contradictions.found)
      continue
    }
  }

  if not found.is_empty() { fail Contradictions { found } }
  Spacetime { listing, tables }
}

fn derive_tensor(tensor: Tensor, coordinates: [Text]) -> Map<Text, Table> {
  proved require tensor.is_well_formed(coordinates.size)
  claim if succeeds { are_full_tables(result, tensor, tensor.entries.size) }
  claim if fails Contradictions { found } { not found.is_empty() and has_contradiction(tensor) }

  var by_point = Map<Text, Table>(), found = List<Contradiction>()
  for point, entries in tensor.entries {
    invariant if found.is_empty() {
      are_full_tables(by_point, tensor, tensor.entries.size - _rest.size())
    } else {
      has_contradiction(tensor)
    }

    sample = Sample { coordinates, tensor, point, entries }
    by_point[point] = derive_table(sample) catch contradictions {
      found.extend(contradictions.found)
      continue
    }
  }

  if not found.is_empty() { fail Contradictions { found } }
  by_point
}

fn derive_table(sample: Sample) -> Table {
  proved require has_ranks(sample.tensor, sample.entries)
  claim if succeeds { is_full_table(result, sample.tensor, sample.entries) }
  claim if fails Contradictions { found } {
    not found.is_empty() and is_contradictory(sample.tensor, sample.entries)
  }

  symmetries = sample.tensor.swaps()
  listed = components(sample.entries)
  full = expansion.expand(symmetries, listed) catch conflicts {
    prove every other: Table { not other.expands(symmetries, listed) } by {
      if other.obeys(symmetries) {
        expansion.no_table_fits(conflicts.found[0], symmetries, listed, other)
      }
    }

    fail Contradictions {
      found: conflicts.found.map(conflict => sample.explain_conflict(conflict)),
    }
  }

  var found = List<Contradiction>()
  for at, identity in sample.tensor.identities {
    invariant found.is_empty() == every done in sample.tensor.identities[..at] {
      identities.add_up_to_zero(done.terms, full)
    }

    broken = identities.broken_at(identity.terms, full)
    found.append(broken.map(index => sample.explain_identity(identity, full, index)))
  }

  if not found.is_empty() {
    prove every other: Table { not is_full_table(other, sample.tensor, sample.entries) } by {
      if is_full_table(other, sample.tensor, sample.entries) {
        same_identities_hold(other, full, sample.tensor, sample.entries)
      }
    }

    fail Contradictions { found }
  }

  full
}

spec fn has_ranks(tensor: Tensor, entries: [Entry]) -> Bool {
  every symmetry in tensor.symmetries {
    every entry in entries { symmetry.swap.rank() == entry.component.index.size }
  }
}

// Entries have only one expansion, so if it breaks an identity, no other table would do better.
proof fn same_identities_hold(first: Table, second: Table, tensor: Tensor, entries: [Entry]) {
  require has_ranks(tensor, entries), is_full_table(first, tensor, entries)
  require second.expands(tensor.swaps(), components(entries))
  claim is_full_table(second, tensor, entries)

  expansion.expansions_agree(first, second, tensor.swaps(), components(entries))
  prove every identity in tensor.identities {
    every index: Index {
      identities.exact_left_side(identity.terms, second, index) == Rational.zero()
    }
  } by {
    identities.same_table_same_side(identity.terms, first, second, index)
  }
}
