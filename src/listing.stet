// What a component file says, before anything is derived from it.
import ./fraction { Fraction }
import ./swap { Component, Swap }

pub data Listing {
  title: Text,
  title_line: Int,
  coordinates: List<Text>,
  points: Map<Text, List<Fraction>>,
  tensors: List<Tensor>,
}

pub data Tensor {
  name: Text,
  letters: Text,  // There's one for each index, so a scalar has none.
  symmetries: List<Symmetry> = [],
  identities: List<Identity> = [],
  entries: Map<Text, List<Entry>> = Map(),  // The keys are the points where it was sampled.
}

// Each of these keeps its line's number, and an equation keeps its text, for explanations.
pub data Symmetry { line: Int, equation: Text, swap: Swap }
pub data Identity { line: Int, equation: Text, terms: List<Swap> }
pub data Entry { line: Int, component: Component }

// Tables are found by a tensor's name, so a second tensor with that name would hide the first.
pub spec fn Listing.is_well_formed(self) -> Bool {
  @coordinates.size > 0
    and @tensors.all_distinct(tensor => tensor.name)
    and every tensor in @tensors { tensor.is_well_formed(@coordinates.size) }
}

pub spec fn Tensor.is_well_formed(self, dimension: Int) -> Bool {
  @letters.bytes.all_distinct(letter => letter)
    and (every symmetry in @symmetries { symmetry.swap.rank() == @letters.size })
    and (every identity in @identities {
      every term in identity.terms { term.rank() == @letters.size }
    })
    and every _, entries in @entries {
      every entry in entries { entry.fits(@letters.size, dimension) }
    }
}

pub spec fn Entry.fits(self, rank: Int, dimension: Int) -> Bool {
  @component.index.size == rank and every number in @component.index { number < dimension }
}

// The claims on tables are stated through `swaps` and `components`, so neither may drop anything.
pub fn Tensor.swaps(self) -> List<Swap> {
  claim result.size == @symmetries.size
  claim every at, symmetry in @symmetries { result[at] == symmetry.swap }

  @symmetries.map(symmetry => symmetry.swap)
}

pub fn components(entries: [Entry]) -> List<Component> {
  claim result.size == entries.size
  claim every at, entry in entries { result[at] == entry.component }

  entries.map(entry => entry.component)
}

pub fn is_name(word: Str) -> Bool { not word.bytes.any(byte => byte is '[' | ']' | ',') }

// Names a component, as in "Riemann[t,r,t,r]".
pub fn label(tensor: Str, index: [Size], coordinates: [Text]) -> Text {
  "{tensor}[{index.map(number => coordinates[number]).join(",")}]"
}
