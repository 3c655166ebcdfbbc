// Derives all of a file's full tables, or explains why it can't be done.
import ./expansion { Table }
import ./explain { Contradiction, Sample }
import ./listing { Listing }
import ./sums

// Only `derive` makes one, so no command can print or save the tables of a contradictory file.
pub type Spacetime {
  pub readonly listing: Listing,
  pub readonly tables: Map<Text, Map<Text, Table>>,  // The keys are a tensor's name and a point's.
}

pub data Contradictions { found: List<Contradiction> }

pub fn derive(take listing: Listing) -> Spacetime {
  var tables = Map<Text, Map<Text, Table>>(), found = List<Contradiction>()
  for tensor in listing.tensors {
    var by_point = Map<Text, Table>()
    for point, entries in tensor.entries {
      sample = Sample { coordinates: listing.coordinates, tensor, point, entries }
      by_point[point] = derive_table(sample) catch contradictions {
        found.extend(contradictions.found)
        continue
      }
    }

    tables[tensor.name] = by_point
  }

  if not found.is_empty() { fail Contradictions { found } }
  Spacetime { listing, tables }
}

fn derive_table(sample: Sample) -> Table {
  claim if succeeds { result.obeys(sample.tensor.swaps()) }
  claim if succeeds {
    every entry in sample.entries { result.value(entry.component.index) == entry.component.value }
  }

  claim if succeeds {
    every identity in sample.tensor.identities { sums.add_up_to_zero(identity.terms, result) }
  }

  claim if fails Contradictions { found } { not found.is_empty() }

  full = expansion.expand(sample.tensor.swaps(), sample.components()) catch conflicts {
    fail Contradictions {
      found: conflicts.found.map(conflict => sample.explain_conflict(conflict)),
    }
  }

  var found = List<Contradiction>()
  for identity in sample.tensor.identities {
    broken = sums.broken_at(identity.terms, full)
    found.append(broken.map(index => sample.explain_sum(identity, full, index)))
  }

  if not found.is_empty() { fail Contradictions { found } }
  full
}
