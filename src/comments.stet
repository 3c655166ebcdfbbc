// Finds the comments in a component file. The old writer lets a name start with `#`, and a title
// hold one anywhere, so not every `#` after a space is a comment. README.md lists the cases.

// Takes a file's trimmed lines, and returns each without its comment.
pub fn remove(lines: [Str]) -> List<Str> {
  lines.map(line => {
    if line.starts_with("spacetime ") or line.starts_with("coordinates ") {
      line
    } else {
      before_comment(line)
    }
  })
}

fn before_comment(line: Str) -> Str {
  // The old writer puts a point's or a tensor's name one space after the keyword.
  (keyword, _) = line.cut(' ')
  from = if keyword is "point" | "tensor" | "at" { keyword.size + 2 } else { 0 }
  line[..comment_start(line, from)]
}

// Returns where the first comment at or after `from` starts, or else the line's size.
fn comment_start(line: [u8], from: Size) -> Size {
  for at in from..line.size {
    if line[at] == '#' and (at == 0 or line[at - 1] is ' ' | '\t') { return at }
  }

  line.size
}
