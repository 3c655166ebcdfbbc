import sim
import ./fraction { parsed }
import ./small_tables { Axis, Rule, Value }

data Listed { index: [Axis; 3], value: Value }

fn whole(number: Int) -> Fraction { parsed("{number}") }

fn Rule.swap(self) -> Swap {
  Swap.between("abc", @order.name, @negates) else panic("this is a reordering")
}

fn expand_listed(rules: [Rule], listed: [Listed]) -> Table {
  entries = listed.map(entry => Component {
    index: entry.index.map(slot => Size(slot)),
    value: whole(entry.value),
  })

  expand(rules.map(rule => rule.swap()), entries)
}

// The model numbers the 27 components in base 3.
fn index_of(number: Int) -> Index { [number / 9, number / 3 % 3, number % 3] }

fn Rule.partner(self, number: Int) -> Int {
  var partner = 0
  for letter in @order.name.bytes { partner = partner * 3 + index_of(number)[letter - 'a'] }
  partner
}

fn Rule.sign(self) -> Int {
  if @negates { -1 } else { 1 }
}

// Sweeps a dense table with every rule until nothing can change. Returns none for a contradiction.
fn model(rules: [Rule], listed: [Listed]) -> List<Int>? {
  var values = Map<Int, Int>()
  for entry in listed {
    number = entry.index[0] * 9 + entry.index[1] * 3 + entry.index[2]
    if values.get_or_insert(number, entry.value) != entry.value { return none }
  }

  for _ in 0..6 {
    for rule in rules {
      for number, value in copy values {
        implied = value * rule.sign()
        if values.get_or_insert(rule.partner(number), implied) != implied { return none }
      }
    }
  }

  List.filled_by(27, number => values.get(number) else 0)
}

test "expansion matches a dense model" (rules: List<Rule>, listed: List<Listed>) {
  // Long lists nearly always conflict, so their starts are tried too.
  some_rules = rules.first_items(each(1, 2, rules.size))
  some_listed = listed.first_items(each(1, 3, listed.size))
  if model(some_rules, some_listed) is some(values) {
    full = expand_listed(some_rules, some_listed)
    for number, value in values { expect full.value(index_of(number)) == whole(value) }
  } else {
    expect expand_listed(some_rules, some_listed) fails Conflicts { .. }
  }
}

test "each entry that disagrees is reported against the first of its family" {
  listed = [
    Listed { index: [0, 1, 2], value: 1 },
    Listed { index: [1, 2, 0], value: 2 },
    Listed { index: [1, 2, 0], value: 1 },
    Listed { index: [2, 0, 1], value: 0 },
  ]
  _ = expand_listed([Rule { order: :bca, negates: false }], listed) catch conflicts {
    expect conflicts.found == [
      Conflict { first: 0, second: 1, route: [Step { symmetry: 0, direction: :forward }] },
      Conflict { first: 0, second: 3, route: [Step { symmetry: 0, direction: :backward }] },
    ]
    return
  }

  panic("these entries conflict")
}

fn Listed.number(self) -> Int { @index[0] * 9 + @index[1] * 3 + @index[2] }

fn reported_pairs(rules: [Rule], listed: [Listed]) -> List<(Size, Size)> {
  _ = expand_listed(rules, listed) catch conflicts {
    return conflicts.found.map(conflict => (conflict.first, conflict.second))
  }

  []
}

// Without signs, a 1 spreads to the whole of a family and nothing can conflict.
fn family(rules: [Rule], entry: Listed) -> List<Int> {
  unsigned = rules.map(rule => Rule { ..rule, negates: false })
  model(unsigned, [Listed { ..entry, value: 1 }]) else panic("nothing conflicts")
}

test "every entry that disagrees is reported, and just once" (
  rules: List<Rule>,
  listed: List<Listed>,
) {
  some_rules = rules.first_items(each(1, 2, rules.size))
  reported = reported_pairs(some_rules, listed)
  for position, entry in listed {
    members = family(some_rules, entry)
    first =
      listed.find_where(other => members[other.number()] == 1) else panic("it's in its family")
    found = reported.filter(pair => pair.1 == position).map(pair => pair.0)
    if model(some_rules, [listed[first]]) is some(values) {
      expect found == if values[entry.number()] == entry.value { [] } else { [first] }
    } else {
      // The first entry equals its own negative. The others differ from it, or else do so too.
      expect found == [first]
        or (found == [position] and entry.value.abs() == listed[first].value.abs())
      if entry == listed[first] { expect found == [position] }
    }
  }
}

test "deleting the reported entries leaves no conflict" (rules: List<Rule>, listed: List<Listed>) {
  some_rules = rules.first_items(each(1, 2, rules.size))
  reported = reported_pairs(some_rules, listed).map(pair => pair.1)
  var kept = List<Listed>()
  for position, entry in listed {
    if not reported.has(position) { kept.push(entry) }
  }

  expect model(some_rules, kept) is not none
}

test "symmetry in one pair and antisymmetry in an overlapping pair leave only zero" (
  index: [Axis; 3],
) {
  rules = [Rule { order: :bac, negates: false }, Rule { order: :acb, negates: true }]
  expect expand_listed(rules, [Listed { index, value: 1 }]) fails Conflicts {
    found: [Conflict { first: 0, second: 0, .. }],
  }

  expect expand_listed(rules, [Listed { index, value: 0 }]).cells
    .all((_, cell) => cell.value.is_zero())
}

// Four of these fit in the 52 letters.
type CycleLength = Size where 1 <= it <= 13

const bytes_per_component = 8192

// The symmetry turns each cycle by one slot, so all the components lie on one long ring of swaps.
test "memory is in proportion to the components, however far apart they are" (
  cycles: [CycleLength; 4],
  negates: Bool,
) {
  var letters = List<u8>(), word = List<u8>(), index = List<Size>(), count = 1
  for length in cycles {
    start = letters.size
    for slot in 0..length {
      letters.push(u8(start + slot))
      word.push(u8(start + (slot + 1) % length))
      index.push(slot)
    }

    count = count * length / count.gcd(length)
  }

  symmetry = Swap.between(letters, word, negates) else panic("this is a reordering")
  entry = Component { index, value: whole(1) }
  bytes = sim.bytes_allocated(() => {
    if negates and count % 2 == 1 {
      expect expand([symmetry], [entry]) fails Conflicts { .. }
    } else {
      expect expand([symmetry], [entry]).cells.size == count
    }
  })

  expect bytes <= bytes_per_component * count
}
