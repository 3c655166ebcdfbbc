// Derives all of a file's full tables, or explains why it can't be done.
import ./expansion { Table }
import ./explain { Contradiction, Sample }
import ./listing { Entry, Listing, Tensor, components }
import ./sums
import ./swap { Index }

// Only `derive` makes one, so no command can print or save the tables of a contradictory file.
pub type Spacetime {
  pub readonly listing: Listing,
  pub readonly tables: Map<Text, Map<Text, Table>>,  // The keys are a tensor's name and a point's.
}

spec fn is_full_table(full: Table, tensor: Tensor, entries: [Entry]) -> Bool {
  full.expands(tensor.swaps(), components(entries))
    and every identity in tensor.identities { sums.add_up_to_zero(identity.terms, full) }
}

spec fn is_contradictory(tensor: Tensor, entries: [Entry]) -> Bool {
  every full: Table { not is_full_table(full, tensor, entries) }
}

pub data Contradictions { found: List<Contradiction> }

pub fn derive(take listing: Listing) -> Spacetime {
  proved require listing.is_well_formed()

  var tables = Map<Text, Map<Text, Table>>(), found = List<Contradiction>()
  for tensor in listing.tensors {
    var by_point = Map<Text, Table>()
    for point, entries in tensor.entries {
      sample = Sample { coordinates: listing.coordinates, tensor, point, entries }
      by_point[point] = derive_table(sample) catch contradictions {
        found.extend(contradictions.found)
        continue
      }
    }

    tables[tensor.name] = by_point
  }

  if not found.is_empty() { fail Contradictions { found } }
  Spacetime { listing, tables }
}

fn derive_table(sample: Sample) -> Table {
  proved require has_ranks(sample.tensor, sample.entries)
  claim if succeeds { is_full_table(result, sample.tensor, sample.entries) }
  claim if fails Contradictions { found } {
    not found.is_empty() and is_contradictory(sample.tensor, sample.entries)
  }

  symmetries = sample.tensor.swaps()
  listed = components(sample.entries)
  full = expansion.expand(symmetries, listed) catch conflicts {
    prove every other: Table { not other.expands(symmetries, listed) } by {
      if other.obeys(symmetries) {
        expansion.no_table_fits(conflicts.found[0], symmetries, listed, other)
      }
    }

    fail Contradictions {
      found: conflicts.found.map(conflict => sample.explain_conflict(conflict)),
    }
  }

  var found = List<Contradiction>()
  for at, identity in sample.tensor.identities {
    invariant found.is_empty()
      == every done in sample.tensor.identities[..at] { sums.add_up_to_zero(done.terms, full) }

    broken = sums.broken_at(identity.terms, full)
    found.append(broken.map(index => sample.explain_sum(identity, full, index)))
  }

  if not found.is_empty() {
    prove every other: Table { not is_full_table(other, sample.tensor, sample.entries) } by {
      if is_full_table(other, sample.tensor, sample.entries) {
        same_identities_hold(other, full, sample.tensor, sample.entries)
      }
    }

    fail Contradictions { found }
  }

  full
}

spec fn has_ranks(tensor: Tensor, entries: [Entry]) -> Bool {
  every symmetry in tensor.symmetries {
    every entry in entries { symmetry.swap.rank() == entry.component.index.size }
  }
}

// Entries have only one expansion, so if it breaks an identity, no other table would do better.
proof fn same_identities_hold(first: Table, second: Table, tensor: Tensor, entries: [Entry]) {
  require has_ranks(tensor, entries), is_full_table(first, tensor, entries)
  require second.expands(tensor.swaps(), components(entries))
  claim is_full_table(second, tensor, entries)

  expansion.expansions_agree(first, second, tensor.swaps(), components(entries))
  prove every identity in tensor.identities {
    every index: Index { sums.exact_sum(identity.terms, second, index).above == 0 }
  } by {
    sums.same_table_same_sum(identity.terms, first, second, index)
  }
}
