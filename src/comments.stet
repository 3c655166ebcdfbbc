// Finds the comments in a component file. The old writer lets a name start with `#`, and a title
// hold one anywhere, so not every `#` after a space is a comment. README.md lists the cases.
import ./listing

spec fn is_mark(line: [u8], at: Int) -> Bool {
  0 <= at < line.size and line[at] == '#' and (at == 0 or line[at - 1] is ' ' | '\t')
}

spec fn loses_only_a_comment(line: [u8], kept: [u8]) -> Bool {
  line.starts_with(kept) and (kept.size == line.size or is_mark(line, kept.size))
}

spec fn has_no_comment(line: [u8]) -> Bool {
  every at in 0..line.size { not is_mark(line, at) }
}

// There's a tab among the blanks just before this position.
spec fn is_after_tab(line: [u8], at: Int) -> Bool {
  at <= line.size and any tab in 0..at {
    line[tab] == '\t' and every between in tab + 1..at { line[between] == ' ' }
  }
}

spec fn is_tabbed_mark(line: [u8], at: Int) -> Bool { is_mark(line, at) and is_after_tab(line, at) }

spec fn ends_at_first_tabbed_mark(line: [u8], kept: [u8]) -> Bool {
  (kept.size == line.size or is_tabbed_mark(line, kept.size))
    and every at in 0..kept.size { not is_tabbed_mark(line, at) }
}

spec fn is_title(line: [u8]) -> Bool {
  line.starts_with("spacetime ") or line.starts_with("spacetime\t")
}

spec fn may_hold_marks(line: [u8]) -> Bool {
  is_title(line)
    or line.starts_with("coordinates ")
    or line.starts_with("coordinates\t")
    or line.starts_with("point ")
    or line.starts_with("tensor ")
    or line.starts_with("at ")
}

// Takes a file's trimmed lines, and returns each without its comment.
pub fn remove(lines: [Str]) -> List<Str> {
  claim result.size == lines.size
  claim every at, line in lines { loses_only_a_comment(line, result[at]) }
  claim every at, line in lines { may_hold_marks(line) or has_no_comment(result[at]) }
  claim every at, line in lines {
    if is_title(line) { ends_at_first_tabbed_mark(line, result[at]) }
  }

  dimension = lines.first_where(line => keyword(line) == "point").map(count_values)
  lines.map(line => kept_part(line, dimension))
}

fn kept_part(line: Str, dimension: Int?) -> Str {
  claim loses_only_a_comment(line, result)
  claim may_hold_marks(line) or has_no_comment(result)
  claim if is_title(line) { ends_at_first_tabbed_mark(line, result) }

  match keyword(line) {
    "spacetime" => before_tabbed_comment(line)
    "coordinates" => match dimension {
      some(count) => counted_coordinates(line, count)
      none => uncounted_coordinates(line)
    }
    "point" | "tensor" | "at" => before_comment_after_name(line)
    else => before_comment(line)
  }
}

// A keyword ends at the first space or tab.
fn keyword(line: Str) -> Str {
  line[..line.bytes.find_where(byte => byte is ' ' | '\t') else line.size]
}

fn before_comment(line: Str) -> Str { line[..comment_start(line, 0)] }

// The old writer puts a point's or a tensor's name one space after the keyword, so a `#` just there
// starts the name. After a tab or a second space, it starts a comment.
fn before_comment_after_name(line: Str) -> Str {
  rest = line[keyword(line).size..].strip_prefix(" #") else return before_comment(line)
  line[..comment_start(line, line.size - rest.size)]
}

fn before_tabbed_comment(line: Str) -> Str {
  claim loses_only_a_comment(line, result) and ends_at_first_tabbed_mark(line, result)

  var follows_tab = false
  for at, byte in line.bytes {
    if byte == '#' and follows_tab { return line[..at] }
    if byte != ' ' { follows_tab = byte == '\t' }
  }

  line
}

// A point's values are all its words but the keyword and the name.
fn count_values(point: Str) -> Int { before_comment_after_name(point).words().count() - 2 }

// A point has a value for each coordinate, which shows where the names end.
fn counted_coordinates(line: Str, count: Int) -> Str {
  claim loses_only_a_comment(line, result)

  words = line.words().list()
  if count < 1 or count >= words.size { return before_comment(line) }

  names = words[1..count + 1]
  written = "coordinates {names.join(" ")}"
  kept = line[..comment_start(line, written.size)]
  if kept.trim() == written and are_names(names) { kept } else { before_comment(line) }
}

// With no point, all the words are names if the old writer could have listed them so.
fn uncounted_coordinates(line: Str) -> Str {
  claim loses_only_a_comment(line, result)

  kept = before_tabbed_comment(line)
  listed = kept.trim_prefix("coordinates").trim()
  names = listed.words().list()
  if listed == names.join(" ") and are_names(names) { kept } else { before_comment(line) }
}

fn are_names(words: [Str]) -> Bool {
  words.all(listing.is_name) and Set.of(words).size == words.size
}

// Returns where the first comment at or after `from` starts, or else the line's size.
fn comment_start(line: [u8], from: Size) -> Size {
  for at in from..line.size {
    if line[at] == '#' and (at == 0 or line[at - 1] is ' ' | '\t') { return at }
  }

  line.size
}
