// Reads a sum, such as "R[^c,a,c,b] - 1/2 S[] g[a,b]", or an equation between two sums.
import ./fraction { Fraction }

const alphabet = "abcdefghijklmnopqrstuvwxyzABCDEFGHIJKLMNOPQRSTUVWXYZ"
pub const written_count = 52

// A position in `alphabet`, so letters sort in the order of a result's slots.
pub type WrittenLetter = Int where 0 <= it < written_count

pub type Height = lower | upper

pub data Slot { letter: WrittenLetter, height: Height }
pub data Factor { tensor: Text, slots: List<Slot> }

// The coefficient includes the term's sign.
pub data Term { coefficient: Fraction, factors: List<Factor>, summed: List<WrittenLetter> }

pub type Sum { pub readonly free: List<Slot>, pub readonly terms: List<Term> }
  claim are_in_order(@free)
  claim every term in @terms { are_sorted_out(slots_of(term.factors), @free, term.summed) }

pub type Equation { pub readonly left: Sum, pub readonly right: Sum }
  claim @left.free == @right.free

spec fn are_in_order(slots: [Slot]) -> Bool {
  every later in 0..slots.size {
    every at in 0..later { slots[at].letter < slots[later].letter }
  }
}

// No letter appears twice at one height. Those that appear at both are summed, and the rest are
// free.
pub spec fn are_sorted_out(slots: [Slot], free: [Slot], summed: [WrittenLetter]) -> Bool {
  summed.all_distinct(letter => letter)
    and every letter: WrittenLetter { is_sorted_out(letter, slots, free, summed) }
}

pub spec fn is_sorted_out(
  letter: WrittenLetter,
  slots: [Slot],
  free: [Slot],
  summed: [WrittenLetter],
) -> Bool {
  (below, above) = (Slot { letter, height: :lower }, Slot { letter, height: :upper })
  slots.count(slot => slot == below) <= 1
    and slots.count(slot => slot == above) <= 1
    and summed.has(letter) == (slots.has(below) and slots.has(above))
    and free.has(below) == (slots.has(below) and not slots.has(above))
    and free.has(above) == (slots.has(above) and not slots.has(below))
}

pub spec fn slots_of(factors: [Factor]) -> [Slot] { factors.flat_map(factor => factor.slots) }

// Says what's wrong with a sum, an equation or an option.
pub data Refusal { message: Text }

pub fn Refusal.about(self, subject: Str) -> Refusal { Refusal { message: "{subject}: {@message}" } }

pub Slot is Shown {
  fn text(self) -> Text {
    "{if @height is :upper { "^" } else { "" }}{Char(alphabet[@letter])}"
  }
}

pub fn letters(slots: [Slot]) -> List<WrittenLetter> {
  claim result == letters_of(slots)

  slots.map(slot => slot.letter)
}

pub spec fn letters_of(slots: [Slot]) -> [WrittenLetter] { slots.map(slot => slot.letter) }

pub fn Sum.factors(self) -> List<Factor> { @terms.flat_map(term => term.factors) }

pub fn Equation.factors(self) -> List<Factor> { @left.factors() + @right.factors() }

pub fn Sum.parse(text: Str) -> Sum { parse_sum(text.words().list()) }

pub fn Equation.parse(text: Str) -> Equation {
  words = text.words().list()
  [before, after] = words.split_where(word => word == "=")
    else fail Refusal { message: "an equation has one `=`, with a space on each side" }

  left = parse_sum(before)
  right = if after is ["0"] { Sum { free: left.free, terms: [] } } else { parse_sum(after) }
  if right.free != left.free { fail different_letters("sides", left.free, right.free) }
  Equation { left, right }
}

pub fn Factor.parse(word: Str) -> Factor {
  (tensor, rest) = word.cut('[')
  inside = rest?.strip_suffix("]") else fail bad_factor(word)
  if tensor.is_empty() { fail bad_factor(word) }
  if inside.is_empty() { return Factor { tensor, slots: [] } }

  Factor {
    tensor,
    slots: inside.split(',').map(text => parse_slot(text) else fail bad_factor(word)),
  }
}

fn parse_slot(text: Str) -> Slot? {
  [character] = text.trim_prefix("^").bytes else return none
  letter = try WrittenLetter.of(try alphabet.bytes.find(character))
  Slot { letter, height: if text.starts_with("^") { :upper } else { :lower } }
}

fn parse_sum(words: [Str]) -> Sum {
  var negates = words.first() == "-"
  var rest = if negates { words[1..] } else { words }
  var terms = List<Term>(), first_free = List<Slot>()
  loop {
    end = rest.find_where(word => word is "+" | "-") else rest.size
    (term, free) = parse_term(rest[..end], negates)
    if terms.is_empty() { first_free = free }
    if free != first_free { fail different_letters("terms", first_free, free) }
    terms.push(term)
    if end == rest.size { return Sum { free, terms } }

    negates = rest[end] == "-"
    rest = rest[end + 1..]
  }
}

// Returns the term and its free slots.
fn parse_term(words: [Str], negates: Bool) -> (Term, List<Slot>) {
  claim if succeeds {
    are_in_order(result.1) and are_sorted_out(slots_of(result.0.factors), result.1, result.0.summed)
  }

  first = words.first() else fail Refusal { message: "a term is missing" }
  number = Fraction.parse(first)
  factors = (if number is none { words } else { words[1..] }).map(word => Factor.parse(word))
  (free, summed) = sort_letters(factors.flat_map(factor => factor.slots))
  (Term { coefficient: (number else Fraction.one()).negated_if(negates), factors, summed }, free)
}

// Returns a term's free slots and its summed letters, each in the alphabet's order.
fn sort_letters(slots: [Slot]) -> (List<Slot>, List<WrittenLetter>) {
  claim if succeeds {
    are_in_order(result.0) and are_sorted_out(slots, result.0, result.1)
  }

  var free = List<Slot>(), summed = List<WrittenLetter>()
  for letter in 0..written_count {
    invariant are_in_order(free) and every slot in free { slot.letter < letter }
    invariant summed.all_distinct(done => done) and every done in summed { done < letter }
    invariant every done: WrittenLetter {
      done >= letter or is_sorted_out(done, slots, free, summed)
    }

    (below, above) = (Slot { letter, height: :lower }, Slot { letter, height: :upper })
    match (slots.count(slot => slot == below), slots.count(slot => slot == above)) {
      (0, 0) => {}
      (1, 0) => free.push(below)
      (0, 1) => free.push(above)
      (1, 1) => summed.push(letter)
      else => fail Refusal {
        message: "in a term, the letter {below} has to appear once, or once upper and once lower",
      }
    }
  }

  (free, summed)
}

fn bad_factor(word: Str) -> Refusal {
  Refusal { message: "expected a factor, such as `R[^a,b]` or `S[]`, but found `{word}`" }
}

fn different_letters(parts: Str, first: [Slot], second: [Slot]) -> Refusal {
  Refusal { message: "the {parts} have different free letters: {shown(first)} and {shown(second)}" }
}

fn shown(slots: [Slot]) -> Text { "[{slots.map(slot => "{slot}").join(",")}]" }
