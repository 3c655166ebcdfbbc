// Reorderings of a tensor's indices, from which symmetries and sum identities are made.
import ./fraction { Fraction }

// A component's address, which has a coordinate's number in each slot.
pub type Index = List<Size>

pub data Component { index: Index, value: Fraction }

// A symmetry is an equation, so it leads from either side to the other.
pub table Direction | opposite: Direction {
  forward           | :backward
  backward          | :forward
}

// A reordering of the slots, which may change the sign, as from abcd to -bacd.
pub type Swap { sources: List<Size>, targets: List<Size>, pub readonly negates: Bool }
  claim undoes(@sources, @targets) and undoes(@targets, @sources)

spec fn undoes(first: [Size], second: [Size]) -> Bool {
  first.size == second.size
    and every slot, other in first { other < second.size and second[other] == slot }
}

// The letters are all different, and `word` has each of them exactly once.
spec fn is_reordering(letters: [u8], word: [u8]) -> Bool {
  word.size == letters.size
    and letters.all_distinct(letter => letter)
    and word.all_distinct(letter => letter)
    and (every letter in word { letters.has(letter) })
    and every letter in letters { word.has(letter) }
}

// Wherever `word` has a letter, the swap puts the coordinate that the letter stands for.
pub spec fn Swap.spells(self, letters: [u8], word: [u8]) -> Bool {
  @rank() == letters.size and word.size == letters.size and every index: Index {
    if index.size == letters.size {
      every to, letter in word {
        letters.has(letter) and every from, other in letters {
          if other == letter { @image(index, :forward)[to] == index[from] }
        }
      }
    }
  }
}

pub fn Swap.between(letters: [u8], word: [u8], negates: Bool) -> Swap? {
  claim if result is some(swap) { swap.rank() == letters.size and swap.negates == negates }
  claim if result is some(swap) { swap.spells(letters, word) }
  claim (result is not none) == is_reordering(letters, word)

  sources = word.filter_map(letter => Size.of(try letters.find(letter)))
  targets = letters.filter_map(letter => Size.of(try word.find(letter)))
  if word.size != letters.size or sources.size != word.size or targets.size != word.size {
    return none
  }

  for slot in 0..word.size {
    if targets.get(sources[slot]) != slot or sources.get(targets[slot]) != slot { return none }
  }

  Swap { sources, targets, negates }
}

pub fn Swap.rank(self) -> Size { @sources.size }

// Where the swap takes an index.
pub spec fn Swap.image(self, index: [Size], direction: Direction) -> [Size] {
  claim result.size == index.size

  if index.size != @rank() { return index }
  match direction {
    :forward => @sources.map(slot => index[slot])
    :backward => @targets.map(slot => index[slot])
  }
}

pub proof fn Swap.is_reversible(self, index: [Size], direction: Direction) {
  claim @image(@image(index, direction), direction.opposite) == index
}

pub fn Swap.reordered(self, index: [Size], direction: Direction) -> Index {
  require index.size == @rank()
  claim result == @image(index, direction)

  match direction {
    :forward => @sources.map(slot => index[slot])
    :backward => @targets.map(slot => index[slot])
  }
}

// The swap's equation, read from left to right, has one component on each side, in either order.
pub spec fn Swap.connects(self, first: Component, second: Component) -> Bool {
  first.index.size == @rank()
    and second.value == first.value.negated_if(@negates)
    and (second.index == @image(first.index, :forward)
      or first.index == @image(second.index, :forward))
}

pub fn Swap.apply(self, component: Component, direction: Direction) -> Component {
  require component.index.size == @rank()
  claim result.index == @image(component.index, direction) and @connects(component, result)

  Component {
    index: @reordered(component.index, direction),
    value: component.value.negated_if(@negates),
  }
}
