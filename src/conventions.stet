// Which tensor is the metric and how indices are stored, and so which tables a sum needs.
import ./formula { Factor, Height, Refusal, letters }
import ./listing { Listing }

pub type Conventions { named_metric: Text?, stored: Map<Text, Factor> }

// Takes the values of --metric and --stored.
pub fn Conventions.new(named_metric: Str?, declarations: [Text]) -> Conventions {
  var conventions = Conventions { named_metric, stored: Map() }
  for text in declarations {
    conventions.declare(Factor.parse(text.trim())) catch e { fail e.about("--stored") }
  }

  conventions
}

fn Conventions.declare(edit self, factor: Factor) {
  if factor.tensor == @metric() {
    fail Refusal { message: "{factor.tensor} is the metric, whose indices are always lower" }
  }

  if @stored.has(factor.tensor) { fail Refusal { message: "{factor.tensor} is given twice" } }
  if Set.of(letters(factor.slots)).size < factor.slots.size {
    fail Refusal { message: "each index of {factor.tensor} needs a letter of its own" }
  }

  @stored[factor.tensor] = factor
}

pub fn Conventions.metric(self) -> Str { @named_metric else "g" }

pub fn Conventions.stored_height(self, tensor: Str, slot: Int) -> Height {
  @stored.get(tensor)?.slots.get(slot)?.height else :lower
}

pub fn Conventions.needs_metric(self, factors: [Factor]) -> Bool {
  factors.any(factor => {
    any at, slot in factor.slots { slot.height != @stored_height(factor.tensor, at) }
  })
}

pub fn Conventions.needed_tensors(self, factors: [Factor]) -> List<Text> {
  claim every name: Text {
    result.has(name)
      == ((any factor in factors { factor.tensor == name })
        or (name == @metric() and @needs_metric(factors)))
  }

  var names: List<Text> = factors.map(factor => factor.tensor)
  if @needs_metric(factors) { names.push(@metric()) }
  names
}

// Refuses options that don't fit the file's tensors, even if no sum would use them.
pub fn Conventions.check_options(self, listing: Listing) {
  if @named_metric is some(name) {
    _ = rank_of(name, listing) catch e { fail e.about("--metric") }
  }

  for name, factor in @stored {
    check_rank(name, factor.slots.size, listing) catch e { fail e.about("--stored") }
  }
}

pub fn Conventions.check_factors(self, factors: [Factor], listing: Listing) {
  for factor in factors { check_rank(factor.tensor, factor.slots.size, listing) }
  if @needs_metric(factors) {
    check_rank(@metric(), 2, listing) catch e { fail e.about("a metric is needed") }
  }
}

fn check_rank(name: Str, wanted: Size, listing: Listing) {
  rank = rank_of(name, listing)
  if rank != wanted {
    fail Refusal { message: "{name} has {rank.with_noun("index", "indices")}, and not {wanted}" }
  }
}

fn rank_of(name: Str, listing: Listing) -> Size {
  listing.tensors.first_where(tensor => tensor.name == name)?.letters.size
    else fail Refusal { message: "no tensor is named `{name}`" }
}
