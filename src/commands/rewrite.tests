// Tests `rewrite`.
import server/scenarios { CommandResult, check_all_or_nothing, read_file, run_command, write_file }
import ../main { commented_field, conflict, field, scalar, with_tool }
import ../old_python { OldPython }

test "rewrite reproduces the old writer's file, and tidies one that was edited" with scenarios {
  with_tool(() => {
    expect run_command("rewrite good") == CommandResult { stdout: field }

    write_file("edited", field.replace("[t,x] = 1/2", "# By hand\n[x,t] = -2/4\n[t,t] = 0"))
    expect run_command("rewrite edited --out copy") == CommandResult {}
    expect read_file("copy") == field
  })
}

test "rewrite tidies a file that the old reader refuses into one that it accepts" with scenarios {
  with_tool(() => {
    tidy = field.replace(scalar, "")
    edited = tidy
      .replace("0 1/2", "0 4/8")
      .replace("[t,x] = 1/2", "[x,t]=-2/4\n  [t,t] = 0\n  [t,x] = 3/6")
      .replace("\n", "\r\n")
    write_file("edited", "\u{feff}{edited}")
    expect run_command("rewrite edited -o copy") == CommandResult {}
    expect read_file("copy") == tidy

    compared = run_command("compare edited copy")
    expect compared.exit_code == 1
    expect compared.stdout == "copy: both readers agree on every component (2 nonzero)\n"
    expect compared.stderr.starts_with("edited: the old reader refuses it")
  })
}

test "rewrite drops comments" with scenarios {
  with_tool(() => {
    write_file("field", commented_field("[x,t] = -2/4  # from table 3"))
    expect run_command("rewrite field") == CommandResult { stdout: field }
  })
}

const marked = """
  curvature-components 1
  spacetime Run #3  # of 4
  coordinates t #x #
  point #1 0 0 0

  tensor # ab
  symmetry ab = -ba
  at #1
    [t,#x] = 1

  end

  """

test "the old writer's file is reproduced, though its title and names have `#` after a space"
    with scenarios {
  with_tool(() => {
    write_file("marked", marked)
    expect run_command("rewrite marked") == CommandResult { stdout: marked }
    expect run_command("compare marked")
      == CommandResult { stdout: "marked: both readers agree on every component (2 nonzero)\n" }

    write_file("marked", marked.replace("\n", "\t# a note\n"))
    expect run_command("rewrite marked") == CommandResult { stdout: marked }

    write_file("marked", marked.replace("\n", "  # a note\n"))
    expect run_command("rewrite marked")
      == CommandResult { stdout: marked.replace("of 4", "of 4  # a note") }
  })
}

test "a title stays whole when another line has a comment" with scenarios {
  with_tool(() => {
    stdout = field.replace("A field", "Run # 3")
    write_file(
      "field",
      each(
        stdout.replace("point", "# sampled by hand\npoint"),
        stdout
          .replace("# 3", "# 3\t # from Visser")
          .replace("  [t,x] = 1/2", "\t[x,t] = -1/2  # checked"),
      ),
    )
    expect run_command("rewrite field") == CommandResult { stdout }
  })
}

test "a file with no point keeps its coordinates when another line has a comment" with scenarios {
  with_tool(() => {
    stdout = "curvature-components 1\nspacetime # 3\ncoordinates t #x\n\ntensor F ab\n\nend\n"
    write_file("empty", stdout.replace("tensor", "# not sampled yet\ntensor"))
    expect run_command("rewrite empty") == CommandResult { stdout }
  })
}

test "rewrite saves nothing from a contradictory file, or over its input" with scenarios {
  with_tool(() => {
    expect run_command("rewrite bad -o good") == CommandResult { exit_code: 1, stderr: conflict }
    expect read_file("good") == field

    stderr = "good: --out can't be the file that's being read\n"
    expect run_command("rewrite good -o ./good") == CommandResult { exit_code: 3, stderr }
    expect read_file("good") == field
  })
}

test "rewrite names the line of a title with a tab, which the other commands accept"
    with scenarios {
  with_tool(() => {
    write_file("field", field.replace("spacetime A field", "# edited\nspacetime A field,\tE = 3"))
    stderr = "field:3: a title with a tab can't be written\n"
    expect run_command(each("rewrite field", "rewrite field -o copy", "rewrite field -o good"))
      == CommandResult { exit_code: 3, stderr }
    expect read_file("copy") is none and read_file("good") == field

    for command in ["check field", "expand field", "compare field", "contract field 'F[a,b]'"] {
      expect run_command(command).exit_code == 0
    }
  })
}

test "rewrite neither prints nor saves what a faulty writer wrote" with scenarios {
  with_tool(() => {
    OldPython.write_file.answer_next(field.replace("-3", "3"))
    stderr = "good: what the old writer wrote doesn't read back the same\n"
    expect run_command(each("rewrite good", "rewrite good -o copy"))
      == CommandResult { exit_code: 3, stderr }
    expect read_file("copy") is none
  })
}

test "whatever fails, the output is the old file or the whole new one" with scenarios {
  with_tool(() => check_all_or_nothing("rewrite good -o bad"))
}
