// These tests run the real main on a simulated machine.
import server/scenarios { CommandResult, check_all_or_nothing, read_file, run_command, write_file }

// This is just what the old writer would write.
const field = """
  curvature-components 1
  spacetime A field
  coordinates t x
  point p 0 1/2

  tensor F ab
  symmetry ab = -ba
  at p
    [t,x] = 1/2

  tensor R
  at p
    [] = -3

  end

  """

// The second of its tensors, for tests to leave out.
const scalar = "tensor R\nat p\n  [] = -3\n\n"

// What every command says of the file `bad`.
const conflict = """
  bad:10: F at p: two entries conflict
    line 9 says F[t,x] = 1/2
    so F[x,t] = -1/2, by ab = -ba on line 7
    but line 10 says F[x,t] = 7

  """

// The file `good` holds `field`, and `bad` has an entry added to it.
fn with_tool(scene: fn()) {
  bad = field.replace("[t,x] = 1/2", "[t,x] = 1/2\n[x,t] = 7")
  scenarios.run(main, autostart: false, files: [("good", field), ("bad", bad)], scene)
}

test "check goes through every file, and exits with the worst code" with scenarios {
  with_tool(() => {
    stdout = "good: no contradictions in 2 tables\n"
    expect run_command("check good") == CommandResult { stdout }
    expect run_command("check bad good") == CommandResult { exit_code: 1, stdout, stderr: conflict }
    expect run_command("check gone bad")
      == CommandResult { exit_code: 2, stderr: "gone: no such file or folder\n{conflict}" }
  })
}

test "a bad command line exits with 2" with scenarios {
  with_tool(() => {
    result = run_command(each("check", "expand good bad", "mend good"))
    expect result.exit_code == 2 and result.stdout == ""
  })
}

test "a malformed file is named with its line" with scenarios {
  with_tool(() => {
    write_file("cut", field.trim_suffix("end\n"))
    expect run_command("check cut")
      == CommandResult { exit_code: 2, stderr: "cut:14: the file stops before `end`\n" }
  })
}

test "expand prints every component, or none if any conflict" with scenarios {
  with_tool(() => {
    pair = "p: F[t,x] = 1/2\np: F[x,t] = -1/2\n"
    expect run_command("expand good")
      == CommandResult { stdout: "p: F[t,t] = 0\n{pair}p: F[x,x] = 0\np: R[] = -3\n" }
    expect run_command("expand good --nonzero") == CommandResult { stdout: "{pair}p: R[] = -3\n" }
    expect run_command("expand bad") == CommandResult { exit_code: 1, stderr: conflict }
  })
}

test "compare asks the real old reader" with scenarios {
  with_tool(() => {
    expect run_command("compare good")
      == CommandResult { stdout: "good: both readers agree on every component (3 nonzero)\n" }
    expect run_command("compare bad") == CommandResult { exit_code: 1, stderr: conflict }

    write_file("tight", field.replace("[] = -3", "[]=-3"))
    stderr = "tight: the old reader refuses it: ValueError: bad line: []=-3\n"
    expect run_command("compare tight") == CommandResult { exit_code: 1, stderr }
  })
}

test "compare names a component that differs, and doesn't say that they agree" with scenarios {
  with_tool(() => {
    OldPython.read_file.answer_next(OldPython.read_file(field.replace("-3", "3")))
    stderr = "good: p: R[] = -3, but the old reader has 3\n"
    expect run_command("compare good") == CommandResult { exit_code: 1, stderr }
  })
}

test "rewrite neither prints nor saves what a faulty writer wrote" with scenarios {
  with_tool(() => {
    OldPython.write_file.answer_next(field.replace("-3", "3"))
    stderr = "good: what the old writer wrote doesn't read back the same\n"
    expect run_command(each("rewrite good", "rewrite good -o copy"))
      == CommandResult { exit_code: 3, stderr }
    expect read_file("copy") is none
  })
}

test "rewrite reproduces the old writer's file, and tidies one that was edited" with scenarios {
  with_tool(() => {
    expect run_command("rewrite good") == CommandResult { stdout: field }

    write_file("edited", field.replace("[t,x] = 1/2", "# By hand\n[x,t] = -2/4\n[t,t] = 0"))
    expect run_command("rewrite edited --out copy") == CommandResult {}
    expect read_file("copy") == field
  })
}

test "rewrite saves nothing from a contradictory file, or over its input" with scenarios {
  with_tool(() => {
    expect run_command("rewrite bad -o good") == CommandResult { exit_code: 1, stderr: conflict }
    expect read_file("good") == field

    stderr = "good: --out can't be the file that's being read\n"
    expect run_command("rewrite good -o ./good") == CommandResult { exit_code: 3, stderr }
  })
}

test "whatever fails, the output is the old file or the whole new one" with scenarios {
  with_tool(() => check_all_or_nothing("rewrite good -o bad"))
}

const kerr: Str = embed "../samples/kerr.curv"

const sphere = """
  curvature-components 1
  spacetime A sphere of radius 2
  coordinates x phi
  point north 1/2 0
  point equator 0 0
  point south -1/2 0

  tensor g ab
  symmetry ab = ba
  at equator
    [x,x] = 4
    [phi,phi] = 4
  at north
    [x,x] = 16/3
    [phi,phi] = 3

  tensor R abcd
  symmetry abcd = -bacd
  symmetry abcd = cdab
  at south
    [x,phi,x,phi] = 4
  at equator
    [x,phi,x,phi] = 4
  at north
    [x,phi,x,phi] = 4

  tensor S
  at north
    [] = 1/2

  end
  """

const mixed = """
  curvature-components 1
  spacetime A sphere of radius 2, with Riemann's first index up
  coordinates x phi
  point north 1/2 0

  tensor h ab
  symmetry ab = ba
  at north
    [x,x] = 16/3
    [phi,phi] = 3

  tensor R abcd
  symmetry abcd = -abdc
  at north
    [x,phi,x,phi] = 3/4
    [phi,x,x,phi] = -4/3

  end
  """

const null_plane = """
  curvature-components 1
  spacetime Null coordinates
  coordinates u v
  point p 0 0
  point edge 1 0

  tensor g ab
  symmetry ab = ba
  at p
    [u,v] = -1/2
  at edge
    [u,v] = -1

  tensor T ab
  at p
    [u,u] = 3
    [u,v] = 5
  at edge

  end
  """

// Adds some files that have a metric.
fn with_catalog(scene: fn()) {
  with_tool(() => {
    write_file("kerr", kerr)
    write_file("typo", kerr.replace("-1952/195", "1952/195"))
    write_file("sphere", sphere)
    write_file("mixed", mixed)
    write_file("null", null_plane)
    write_file("flat", null_plane.replace("[u,v] = -1\n", "[u,u] = 1\n[u,v] = 2\n[v,v] = 4\n"))
    scene()
  })
}

test "contract gives Kerr's Kretschmann scalar" with scenarios {
  with_catalog(() => {
    expect run_command("contract kerr 'R[a,b,c,d] R[^a,^b,^c,^d]'")
      == CommandResult { stdout: "equator: [] = 16/243\nnorth: [] = 39648559104/75418890625\n" }
  })
}

test "contract follows the order of the point lines, and names those that it skips" with scenarios {
  with_catalog(() => {
    stdout = """
      north: [x,x] = 4/3
      north: [x,phi] = 0
      north: [phi,x] = 0
      north: [phi,phi] = 3/4
      equator: [x,x] = 1
      equator: [x,phi] = 0
      equator: [phi,x] = 0
      equator: [phi,phi] = 1

      """
    expect run_command("contract sphere 'R[^a,b,a,d]'")
      == CommandResult { stdout, stderr: "sphere: skipped south, where g has no table\n" }
  })
}

test "contract lowers a stored upper index by the metric that's named" with scenarios {
  with_catalog(() => {
    stdout = """
      north: [x,phi,x,phi] = -4
      north: [x,phi,phi,x] = 4
      north: [phi,x,x,phi] = 4
      north: [phi,x,phi,x] = -4

      """
    expect run_command("contract mixed 'R[b,a,c,d]' --metric h --stored 'R[^a,b,c,d]' --nonzero")
      == CommandResult { stdout }
  })
}

test "contract adds terms whose letters are in different orders" with scenarios {
  with_catalog(() => {
    expect run_command("contract null 'T[^b,a] - 1/2 T[c,^c] g[a,^b]' --nonzero")
      == CommandResult { stdout: "p: [u,u] = 5\np: [u,v] = -6\np: [v,v] = -5\n" }
  })
}

test "a sum that starts with a minus sign isn't taken for an option" with scenarios {
  with_catalog(() => {
    expect run_command("contract null '{each("- g[a,^a]", "-2", "-1 g[a,^a]")}'")
      == CommandResult { stdout: "p: [] = -2\nedge: [] = -2\n" }
  })
}

test "contract prints nothing if a needed metric is flawed at any point" with scenarios {
  with_catalog(() => {
    expect run_command("contract flat {each("'T[^a,a]'", "'T[a,b]' --stored 'T[^a,b]'")}")
      == CommandResult { exit_code: 1, stderr: "flat: the metric g has no inverse at edge\n" }

    stderr = "null: the metric T is unsymmetric at p\nnull: the metric T has no inverse at edge\n"
    expect run_command("contract null 'g[^a,a]' --metric T")
      == CommandResult { exit_code: 1, stderr }
    expect run_command("contract flat 'T[a,b]' --nonzero")
      == CommandResult { stdout: "p: [u,u] = 3\np: [u,v] = 5\n" }
  })
}

test "nothing in a contradictory file is contracted" with scenarios {
  with_catalog(() => {
    expect run_command("contract bad 'R[]'") == CommandResult { exit_code: 1, stderr: conflict }
  })
}

test "contract says why it refuses a sum" with scenarios {
  with_catalog(() => {
    write_file("bare", field.replace("at p\n  [] = -3", ""))
    (arguments, message) = each(
      (
        "sphere 'R[a,b,a,d]'",
        "curvature: in a term, the letter a has to appear once, or once upper and once lower (see --help)",
      ),
      (
        "gone 1 --stored 'S[]' --stored 'S[]'",
        "curvature: --stored: S is given twice (see --help)",
      ),
      ("sphere '-S[]'", "sphere: no tensor is named `-S`"),
      ("sphere 'R[a,b]'", "sphere: R has 4 indices, and not 2"),
      ("sphere 'S[]' --stored 'r[^a]'", "sphere: --stored: no tensor is named `r`"),
      ("mixed 'R[^a,b,a,d]'", "mixed: a metric is needed: no tensor is named `g`"),
      ("bare 'R[]'", "bare: skipped p, where R has no table\nbare: there's no point to work at"),
    )
    expect run_command("contract {arguments}")
      == CommandResult { exit_code: 2, stderr: "{message}\n" }
  })
}

test "check says at how many points each equation holds" with scenarios {
  with_catalog(() => {
    equations = [
      "R[^a,b,a,d] = 1/2 S[] g[b,d]",
      "R[^a,^b,a,b] = 1/2",
      "R[a,b,c,d] + R[a,b,d,c] = 0",
    ]
    stdout = """
      sphere: no contradictions in 6 tables
      sphere: equation 1 holds at 1 of 3 points
      sphere: equation 2 holds at 2 of 3 points
      sphere: equation 3 holds at 3 of 3 points

      """
    stderr = """
      sphere: equation 1: skipped equator, where S has no table
      sphere: equation 1: skipped south, where S has no table
      sphere: equation 2: skipped south, where g has no table

      """
    expect run_command("check sphere {equations.map(text => "--equation '{text}'").join(" ")}")
      == CommandResult { stdout, stderr }
  })
}

test "check takes the metric and the stored heights as contract does" with scenarios {
  with_catalog(() => {
    stdout = "mixed: no contradictions in 2 tables\nmixed: equation 1 holds at 1 of 1 point\n"
    options = "--metric h --stored 'R[^a,b,c,d]'"
    expect run_command("check mixed {options} --equation '- R[^a,^b,a,b] = -1/2'")
      == CommandResult { stdout }
    expect run_command("check kerr {options}")
      == CommandResult { exit_code: 2, stderr: "kerr: --metric: no tensor is named `h`\n" }
  })
}

const vacuum = "--equation 'R[^a,b,a,d] = 0'"
const kerr_passes = "kerr: no contradictions in 4 tables\nkerr: equation 1 holds at 2 of 2 points\n"

test "a file that fails prints nothing, and later files are still checked" with scenarios {
  with_catalog(() => {
    stderr = "typo: equation 1: fails at north: 2 components differ, first at [r,r], "
      + "where the left is 15616/4225 and the right is 0\n"
    expect run_command("check typo kerr {vacuum}")
      == CommandResult { exit_code: 1, stdout: kerr_passes, stderr }
    expect run_command("check bad kerr {vacuum}")
      == CommandResult { exit_code: 1, stdout: kerr_passes, stderr: conflict }
    expect run_command("check null kerr {vacuum}") == CommandResult {
      exit_code: 2,
      stdout: kerr_passes,
      stderr: "null: equation 1: no tensor is named `R`\n",
    }
  })
}

test "the vacuum equation catches a wrong sign in any of Kerr's 31 entries" with scenarios {
  with_catalog(() => {
    lines = kerr.lines()
    var caught = 0
    for at, line in lines {
      (index, some(value)) = line.cut_text("] = ") else continue
      flipped = "{index}] = {"-{value}".trim_prefix("--")}"
      write_file("edited", "{lines[..at].join("\n")}\n{flipped}\n{lines[at + 1..].join("\n")}")
      if run_command("check edited {vacuum}").exit_code == 1 { caught += 1 }
    }

    expect caught == 31
  })
}

test "every equation and point that fails is named, whatever else is wrong" with scenarios {
  with_catalog(() => {
    command = "check flat --equation 'T[^a,a] = 1' --equation '1 = 1' --equation 'T[a,b] = g[b,a]'"
    stderr = """
      flat: equation 1: the metric g has no inverse at edge
      flat: equation 1: fails at p: 1 component differs, first at [], where the left is -10 and the right is 1
      flat: equation 3: fails at p: 3 components differ, first at [u,u], where the left is 3 and the right is 0
      flat: equation 3: fails at edge: 4 components differ, first at [u,u], where the left is 0 and the right is 1

      """
    expect run_command(command) == CommandResult { exit_code: 1, stderr }

    refused = run_command(command.replace("1 = 1", "S[] = 1"))
    expect refused.exit_code == 2 and refused.stdout == ""
    expect refused.stderr.cut_text("flat: equation 2: no tensor is named `S`\n")
        is (before, some(after))
      and before + after == stderr
  })
}

test "a malformed equation is refused before any file is read" with scenarios {
  with_catalog(() => {
    stderr =
      "curvature: equation 2: the sides have different free letters: [a,b] and [] (see --help)\n"
    expect run_command("check gone kerr {vacuum} --equation 'g[a,b] = 1'")
      == CommandResult { exit_code: 2, stderr }
  })
}

const commented_sphere = """
  curvature-components 1
  spacetime A sphere of radius 2
  coordinates x phi
  point north 1/2 0  # 60 degrees from the pole

  tensor g ab  # the metric
  symmetry ab = ba\t# as always
  at north # the only point
    [x,x] = 16/3  # was [x,x] = 4 # see the erratum
    [phi,phi] = 3 #

  tensor R abcd
  symmetry abcd = -bacd  # first pair - not the second
  symmetry abcd = cdab
  identity abcd + acdb + adbc = 0  # Bianchi, sum = 0
  at north
    [x,phi,x,phi] = 4\t#checked by hand

  tensor S  # Ricci scalar
  at north
    [] = 1/2 # end

  end  # of the sphere

  """

test "comments change no component, and no equation's verdict" with scenarios {
  with_tool(() => {
    write_file("sphere", commented_sphere)
    stdout = """
      north: g[x,x] = 16/3
      north: g[phi,phi] = 3
      north: R[x,phi,x,phi] = 4
      north: R[x,phi,phi,x] = -4
      north: R[phi,x,x,phi] = -4
      north: R[phi,x,phi,x] = 4
      north: S[] = 1/2

      """
    expect run_command("expand sphere --nonzero") == CommandResult { stdout }
    expect run_command("check sphere --equation 'R[^a,^b,a,b] = S[]'") == CommandResult {
      stdout: "sphere: no contradictions in 3 tables\nsphere: equation 1 holds at 1 of 1 point\n",
    }
  })
}

// Returns `field` with comments in its header, and this text in place of F's entry.
fn commented_field(entries: Str) -> Text {
  field
    .replace(" 1\n", " 1  # the version\n")
    .replace("-ba", "-ba  # Maxwell")
    .replace("[t,x] = 1/2", entries)
}

test "rewrite drops comments" with scenarios {
  with_tool(() => {
    write_file("field", commented_field("[x,t] = -2/4  # from table 3"))
    expect run_command("rewrite field") == CommandResult { stdout: field }
  })
}

test "an explanation keeps the line numbers, and cites no comment" with scenarios {
  with_tool(() => {
    text = commented_field("[t,x] = 3  # from table 3\n  [x,t] = 3  # should this be = -3")
    write_file("field", text)
    stderr = """
      field:10: F at p: two entries conflict
        line 9 says F[t,x] = 3
        so F[x,t] = -3, by ab = -ba on line 7
        but line 10 says F[x,t] = 3

      """
    expect run_command("check field") == CommandResult { exit_code: 1, stderr }

    write_file("field", text.replace("symmetry ab = -ba", "identity ab + ba = 0"))
    broken = run_command("check field")
    expect broken.exit_code == 1
    expect broken.stderr.starts_with("field:7: F at p: the identity ab + ba = 0 is broken\n")
  })
}

test "a `#` that touches a value is refused, and so is what a comment leaves incomplete"
    with scenarios {
  with_tool(() => {
    inexact = "isn't an exact fraction, such as 3 or -2/27"
    (text, message) = each(
      (field.replace("= 1/2", "= 4#checked"), "`4#checked` {inexact}"),
      (commented_field("[t,x] =  # 3, but not sure"), "`` {inexact}"),
      (
        commented_field("[t,x] = 3  # end").replace("\n{scalar}end\n", ""),
        "the file stops before `end`",
      ),
    )
    write_file("field", text)
    expect run_command(each("check field", "expand field"))
      == CommandResult { exit_code: 2, stderr: "field:9: {message}\n" }
  })
}

test "compare gives the old reader the comments too" with scenarios {
  with_tool(() => {
    write_file("field", field.replace("= 1/2", "= 3  # from table 3"))
    stderr = "field: the old reader refuses it: ValueError: bad line: [t,x] = 3  # from table 3\n"
    expect run_command("compare field") == CommandResult { exit_code: 1, stderr }

    write_file("field", field.replace("tensor R", "tensor R  # a scalar"))
    expect run_command("compare field") == CommandResult {
      exit_code: 1,
      stderr: "field: the old reader has different tensor headers\n",
    }
  })
}

test "a sum or an equation has no comments" with scenarios {
  with_tool(() => {
    result =
      run_command(each("contract good 'R[] # a note'", "check good --equation 'R[] = -3 # a note'"))
    expect result.exit_code == 2 and result.stdout == ""
  })
}

const marked = """
  curvature-components 1
  spacetime Run #3  # of 4
  coordinates t #x #
  point #1 0 0 0

  tensor # ab
  symmetry ab = -ba
  at #1
    [t,#x] = 1

  end

  """

test "the old writer's file is reproduced, though its title and names have `#` after a space"
    with scenarios {
  with_tool(() => {
    write_file("marked", marked)
    expect run_command("rewrite marked") == CommandResult { stdout: marked }
    expect run_command("compare marked")
      == CommandResult { stdout: "marked: both readers agree on every component (2 nonzero)\n" }

    write_file("marked", marked.replace("\n", "\t# a note\n"))
    expect run_command("rewrite marked") == CommandResult { stdout: marked }

    write_file("marked", marked.replace("\n", "  # a note\n"))
    expect run_command("rewrite marked")
      == CommandResult { stdout: marked.replace("of 4", "of 4  # a note") }
  })
}

test "a title stays whole when another line has a comment" with scenarios {
  with_tool(() => {
    stdout = field.replace("A field", "Run # 3")
    write_file(
      "field",
      each(
        stdout.replace("point", "# sampled by hand\npoint"),
        stdout
          .replace("# 3", "# 3\t # from Visser")
          .replace("  [t,x] = 1/2", "\t[x,t] = -1/2  # checked"),
      ),
    )
    expect run_command("rewrite field") == CommandResult { stdout }
  })
}

test "a title stays whole when a tab follows its keyword, or is on another line" with scenarios {
  with_tool(() => {
    write_file("a", field.replace(" A field", "\tRun #3"))
    write_file("b", field.replace("field", "field  # from Visser").replace("  [t,x] ", "\t[t,x]\t"))
    verdict = "both readers agree on every component (3 nonzero)"
    expect run_command("compare a b") == CommandResult { stdout: "a: {verdict}\nb: {verdict}\n" }
  })
}

test "a file with no point keeps its coordinates when another line has a comment" with scenarios {
  with_tool(() => {
    stdout = "curvature-components 1\nspacetime # 3\ncoordinates t #x\n\ntensor F ab\n\nend\n"
    write_file("empty", stdout.replace("tensor", "# not sampled yet\ntensor"))
    expect run_command("rewrite empty") == CommandResult { stdout }
  })
}

test "rewrite names the line of a title with a tab, which the other commands accept"
    with scenarios {
  with_tool(() => {
    write_file("field", field.replace("spacetime A field", "# edited\nspacetime A field,\tE = 3"))
    stderr = "field:3: a title with a tab can't be written\n"
    expect run_command(each("rewrite field", "rewrite field -o copy", "rewrite field -o good"))
      == CommandResult { exit_code: 3, stderr }
    expect read_file("copy") is none and read_file("good") == field

    for command in ["check field", "expand field", "compare field", "contract field 'F[a,b]'"] {
      expect run_command(command).exit_code == 0
    }
  })
}

test "an escape or a newline in a file's name isn't printed raw" with scenarios {
  with_tool(() => {
    write_file("a\u{1b}[2Jb.curv", field.replace(scalar, ""))
    expect run_command("check 'a\u{1b}[2Jb.curv'")
      == CommandResult { stdout: "a\\x1b[2Jb.curv: no contradictions in 1 table\n" }

    write_file("very\nbad", read_file("bad") else panic("the scene has this file"))
    expect run_command("check 'very\nbad'")
      == CommandResult { exit_code: 1, stderr: "very\\x0a{conflict}" }
  })
}

// Between them, these give every message that has the name of a file that was read.
const commands_on_a_file: List<Text> = [
  "check FILE --equation '1 = 1'",
  "check FILE --equation '1 = 2' --equation 'X[] = 0'",
  "check FILE --metric h",
  "expand FILE",
  "contract FILE 'F[^a,a]' --metric F",
  "contract FILE 'R[]'",
  "compare FILE",
  "rewrite FILE -o FILE",
]

test "a file's name changes nothing in any message but the name, whose control characters are escaped"
    with scenarios {
  text = each(
    field,
    "malformed",
    field.replace("[t,x] = 1/2", "[t,t] = 1"),
    field.replace("[] = -3", "[]=-3"),
    field.replace("at p\n  [] = -3", ""),
    field.replace("A field", "A\tfield"),
  )

  // The name has some harmless characters, a color code, and then every control character.
  var name = "\{\"θ \\\u{1b}[31m", shown = "\{\"θ \\\\x1b[31m"
  for code in 1..=0x9f {
    if code is 0x20..=0x7e { continue }
    character = "{Char(u8(code))}"
    name.add(character)
    for byte in character.bytes { shown.add("\\x{byte.hex(2)}") }
  }

  with_tool(() => {
    write_file("FILE", text)
    write_file(name, text)
    for command in commands_on_a_file {
      plain = run_command(command)
      expect run_command(command.replace("FILE", "'./{name}'")) == CommandResult {
        exit_code: plain.exit_code,
        stdout: plain.stdout.replace("FILE", "./{shown}"),
        stderr: plain.stderr.replace("FILE", "./{shown}"),
      }
    }

    for command in ["check 'gone{name}'", "rewrite good -o 'gone/{name}'"] {
      message = run_command(command).stderr.trim_suffix("\n")
      expect message.starts_with("gone")
        and not message.chars.any(character => character.is_unsafe_to_print())
    }
  })
}
