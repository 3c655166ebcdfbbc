// Finds the points at which a sum can be worked. evaluation.stet works it at one of them.
part evaluation, meaning, proofs/evaluation, proofs/round_trip

import ./conventions { Conventions }
import ./formula {
  Equation, Factor, Height, Slot, Sum, Term, WrittenLetter, letters, letters_of, slots_of,
}
import ./fraction { Fraction }
import ./metric { Flaw, Metric }
import ./network {
  Assignment, Letter, Network, assigned, index_at, is_mentioned, letter_count, moved_value,
  sum_over, widened, with_coordinate,
}
import ./product { is_within }
import ./rational { Rational, sum_of }
import ./spacetime { Spacetime }
import ./sparse { Sparse }
import ./swap { Index }

// A point, with the tables that some factors need. There's a metric only if they need one.
pub type Site {
  pub readonly point: Str,
  spacetime: read Spacetime,
  conventions: read Conventions,
  metric: Metric?,
}
  claim if @metric is some(known) { known.dimension == @spacetime.listing.coordinates.size }

// Each of a file's points is in one of these, in the order of the `point` lines.
pub data Survey {
  sites: List<Site> = [],
  skipped: Map<Text, Text> = Map(),  // Each value is a tensor that has no table at that point.
  flawed: Map<Text, Flaw> = Map(),
}

spec fn has_tables(
  spacetime: Spacetime,
  conventions: Conventions,
  factors: [Factor],
  point: Str,
) -> Bool {
  (every factor in factors { spacetime.table(factor.tensor, point) is not none })
    and (spacetime.table(conventions.metric(), point) is not none
      or not conventions.needs_metric(factors))
}

// The site has this file's tables, and its metric is the one that the file has at its point.
spec fn Site.is_in(self, spacetime: Spacetime, conventions: Conventions) -> Bool {
  identical(@spacetime, spacetime)
    and identical(@conventions, conventions)
    and if @metric is some(known) {
      every index: Index {
        known.components.exact(index) == @stored_value(conventions.metric(), index)
      }
    }
}

pub fn survey(spacetime: Spacetime, conventions: Conventions, factors: [Factor]) -> Survey {
  from spacetime, conventions
  claim every place in result.sites { place.is_in(spacetime, conventions) }

  // A missing table never counts as zero, and no other point is skipped or dropped.
  claim every place in result.sites { has_tables(spacetime, conventions, factors, place.point) }
  claim every point, _ in result.skipped { not has_tables(spacetime, conventions, factors, point) }
  claim result.sites.size + result.skipped.size + result.flawed.size
    == spacetime.listing.points.size

  needed = conventions.needed_tensors(factors)
  var found = Survey {}
  for point, _ in spacetime.listing.points {
    invariant every later: Text {
      if _rest.has(later) { not found.skipped.has(later) and not found.flawed.has(later) }
    }

    if needed.first_where(tensor => spacetime.table(tensor, point) is none) is some(missing) {
      found.skipped[point] = missing
      continue
    }

    var site = Site { point, spacetime, conventions, metric: none }
    if conventions.needs_metric(factors) {
      site.metric = Metric(site.stored(conventions.metric()), site.dimension()) catch flaw {
        found.flawed[point] = flaw
        continue
      }
    }

    found.sites.push(site)
  }

  found
}

fn Site.stored(self, tensor: Str) -> Sparse {
  claim every index: Index { result.exact(index) == @stored_value(tensor, index) }

  Sparse.of(@spacetime.table(tensor, @point) else panic("the survey found this table"))
}

fn Site.dimension(self) -> Size { @spacetime.listing.coordinates.size }
