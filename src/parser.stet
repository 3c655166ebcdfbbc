// Reads the text of a component file. README.md describes the format.
import ./comments
import ./fraction { Fraction }
import ./listing { Entry, Identity, Listing, Symmetry, Tensor, is_name }
import ./swap { Component, Swap }

pub data Malformed { line: Int, message: Text }

type Line { number: Int, text: Str }

// Holds the lines that haven't been read yet, without blank ones and comments.
type Reader { lines: Deque<Line>, last_number: Int }

// Maps each coordinate's name to its number.
type Coordinates = Map<Text, Size>

spec fn are_numbered(coordinates: Coordinates) -> Bool {
  every _, number in coordinates { number < coordinates.size }
}

pub fn parse(text: Str) -> Listing {
  claim if succeeds { result.is_well_formed() }

  var reader = Reader.new(text)
  version = reader.required("curvature-components")
  if version.text != "1" { fail version.error("only version 1 of the format is known") }

  title = reader.required("spacetime")
  if title.text.is_empty() { fail title.error("the spacetime needs a title") }

  coordinates = parse_coordinates(reader.required("coordinates"))
  points = reader.points(coordinates.size)

  var tensors = List<Tensor>(), names = Set<Text>()
  while reader.optional("tensor") is some(line) {
    invariant tensors.all_distinct(done => done.name)
    invariant every done in tensors {
      names.has(done.name) and done.is_well_formed(coordinates.size)
    }

    var tensor = reader.header(line)
    if not names.add(tensor.name) {
      fail line.error("the tensor {tensor.name} is declared twice")
    }

    while reader.optional("at") is some(point) {
      invariant tensor.is_well_formed(coordinates.size)

      if not points.has(point.text) { fail point.error("no point is named `{point.text}`") }
      if tensor.entries.has(point.text) {
        fail point.error("{tensor.name} already has a table at {point.text}")
      }

      tensor.entries[point.text] = reader.entries(coordinates, tensor.letters.size)
    }

    tensors.push(tensor)
  }

  reader.finish()
  Listing {
    title: title.text,
    title_line: title.number,
    coordinates: coordinates.keys(),
    points,
    tensors,
  }
}

fn Line.error(self, message: Str) -> Malformed { Malformed { line: @number, message } }

fn Reader.new(text: Str) -> Reader {
  var lines = Deque<Line>()
  all_lines = text.lines()
  uncommented = comments.remove(all_lines.map(line => line.trim()))
  for position, whole in all_lines {
    line = Line { number: position + 1, text: uncommented[position].trim() }
    for character in whole.chars {
      if character != '\t' and Int(character) is 0..=0x1f | 0x7f..=0x9f {
        fail line.error("the line has a control character")
      }
    }

    if not line.text.is_empty() { lines.push_back(line) }
  }

  Reader { lines, last_number: max(all_lines.size, 1) }
}

// If the next line starts with this keyword, reads it and returns the rest of it.
fn Reader.optional(edit self, keyword: Str) -> Line? {
  if @lines.first()?.text.words().first() != keyword { return none }
  line = try @lines.pop_front()
  Line { number: line.number, text: line.text.trim_prefix(keyword).trim() }
}

fn Reader.required(edit self, keyword: Str) -> Line {
  @optional(keyword) else fail @unexpected("`{keyword}`")
}

fn Reader.unexpected(self, wanted: Str) -> Malformed {
  match @lines.first() {
    some(line) => line.error("`{line.text}` doesn't belong here, before {wanted}")
    none => Malformed { line: @last_number, message: "the file stops before {wanted}" }
  }
}

// What isn't listed is zero, so without `end` a file that was cut short would pass for a whole one.
fn Reader.finish(edit self) {
  end = @required("end")
  if not end.text.is_empty() { fail end.error("nothing may follow `end`") }
  if @lines.first() is some(extra) { fail extra.error("nothing may follow `end`") }
}

fn Reader.points(edit self, dimension: Size) -> Map<Text, List<Fraction>> {
  var points = Map<Text, List<Fraction>>()
  while @optional("point") is some(line) {
    words = line.text.words().list()
    if words.size != dimension + 1 {
      fail line.error("a point needs a name and {dimension.with_noun("value", "values")}")
    }

    name = parse_name(line, words[0])
    if points.has(name) { fail line.error("the point {name} is declared twice") }
    points[name] = words[1..].map(word => parse_value(line, word))
  }

  points
}

// Reads the symmetries and identities that follow a line such as "tensor Riemann abcd".
fn Reader.header(edit self, first: Line) -> Tensor {
  claim if succeeds { result.is_well_formed(0) and result.entries.is_empty() }

  (name, letters) = match first.text.words().list() {
    [only] => (only, "")
    [before, after] => (before, after)
    else => fail first.error("expected a name and index letters, as in `tensor Riemann abcd`")
  }

  if not letters.bytes.all(letter => letter.is_letter())
      or Set.of(letters.bytes).size < letters.size {
    fail first.error("each index needs a letter of its own, from a to z or A to Z")
  }

  var tensor = Tensor { name: parse_name(first, name), letters }
  loop {
    if @optional("symmetry") is some(line) {
      tensor.symmetries.push(parse_symmetry(line, letters))
    } else if @optional("identity") is some(line) {
      tensor.identities.push(parse_identity(line, letters))
    } else {
      return tensor
    }
  }
}

fn Reader.entries(edit self, coordinates: Coordinates, rank: Size) -> List<Entry> {
  proved require are_numbered(coordinates)
  claim if succeeds {
    every entry in result { entry.fits(rank, coordinates.size) }
  }

  var entries = List<Entry>()
  while @lines.first() is some(line) and line.text.starts_with("[") {
    entries.push(parse_entry(line, coordinates, rank))
    _ = @lines.pop_front()
  }

  entries
}

fn parse_name(line: Line, word: Str) -> Text {
  if not is_name(word) {
    fail line.error("a name can't have a comma or a square bracket, as `{word}` does")
  }

  word
}

fn parse_value(line: Line, word: Str) -> Fraction {
  Fraction.parse(word) else fail line.error("`{word}` isn't an exact fraction, such as 3 or -2/27")
}

fn parse_coordinates(line: Line) -> Coordinates {
  claim if succeeds { are_numbered(result) and result.size > 0 }

  var coordinates = Coordinates()
  for word in line.text.words() {
    if coordinates.has(word) { fail line.error("the coordinate {word} is declared twice") }
    coordinates.put(parse_name(line, word), coordinates.size)
  }

  if coordinates.is_empty() { fail line.error("a spacetime needs at least one coordinate") }
  coordinates
}

fn parse_symmetry(line: Line, letters: Str) -> Symmetry {
  if line.text.cut('=') is (left, some(right))
      and left.trim() == letters
      and parse_terms(line, right, letters) is [only] {
    return Symmetry { line: line.number, equation: line.text, swap: only }
  }

  fail line.error("a symmetry has the tensor's letters, `=` and one reordering of them")
}

fn parse_identity(line: Line, letters: Str) -> Identity {
  (left, right) = line.text.cut('=')
  if right?.trim() != "0" { fail line.error("an identity ends with `= 0`") }
  Identity { line: line.number, equation: line.text, terms: parse_terms(line, left, letters) }
}

// Reads a sum such as "-abc + bca - cab".
fn parse_terms(line: Line, sum: Str, letters: Str) -> List<Swap> {
  claim if succeeds {
    every term in result { term.rank() == letters.size }
  }

  signed = sum.trim().replace("-", "+-")
  signed.trim_prefix("+").split('+').map(term => parse_term(line, term, letters))
}

fn parse_term(line: Line, term: Str, letters: Str) -> Swap {
  claim if succeeds { result.spells(letters, term.trim_prefix("-").trim()) }
  claim if succeeds { result.negates == term.starts_with("-") }

  word = term.trim_prefix("-").trim()
  if word.is_empty() { fail line.error("a term is missing") }
  Swap.between(letters, word, negates: term.starts_with("-"))
    else fail line.error("`{word}` isn't a reordering of `{letters}`")
}

fn parse_entry(line: Line, coordinates: Coordinates, rank: Size) -> Entry {
  proved require are_numbered(coordinates)
  claim if succeeds { result.fits(rank, coordinates.size) }

  (inside, after) = line.text.trim_prefix("[").cut(']')
  value =
    after?.trim().strip_prefix("=") else fail line.error("expected an entry, as in `[t,r] = -2/27`")

  // A coordinate's name may look blank, as a no-break space does.
  has_no_index = inside.is_blank() and not coordinates.has(inside.trim())
  names = if has_no_index { [] } else { inside.split(',').map(name => name.trim()) }
  if names.size != rank {
    fail line.error("expected {rank.with_noun("index", "indices")}, but found {names.size}")
  }

  index =
    names.map(name => coordinates.get(name) else fail line.error("no coordinate is named `{name}`"))
  Entry {
    line: line.number,
    component: Component { index, value: parse_value(line, value.trim()) },
  }
}
