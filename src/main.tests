// These tests run the real main on a simulated machine.
import server/scenarios { CommandResult, check_all_or_nothing, read_file, run_command, write_file }

// This is just what the old writer would write.
const field = """
  curvature-components 1
  spacetime A plane
  coordinates t x
  point p 0 1/2

  tensor F ab
  symmetry ab = -ba
  at p
    [t,x] = 1/2

  tensor R
  at p
    [] = -3

  end

  """

const conflict = """
  bad:10: F at p: two entries conflict
    line 9 says F[t,x] = 1/2
    so F[x,t] = -1/2, by ab = -ba on line 7
    but line 10 says F[x,t] = 7

  """

fn with_tool(scene: fn()) {
  bad = field.replace("[t,x] = 1/2", "[t,x] = 1/2\n[x,t] = 7")
  scenarios.run(main, autostart: false, files: [("good", field), ("bad", bad)], scene)
}

test "check goes through every file, and exits with the worst code" with scenarios {
  with_tool(() => {
    stdout = "good: no contradictions in 2 tables\n"
    expect run_command("check good") == CommandResult { stdout }
    expect run_command("check bad good") == CommandResult { exit_code: 1, stdout, stderr: conflict }
    expect run_command("check gone bad")
      == CommandResult { exit_code: 2, stderr: "gone: no such file or folder\n{conflict}" }
  })
}

test "a bad command line exits with 2" with scenarios {
  with_tool(() => {
    result = run_command(each("check", "expand good bad", "mend good"))
    expect result.exit_code == 2 and result.stdout == ""
  })
}

test "a malformed file is named with its line" with scenarios {
  with_tool(() => {
    write_file("cut", field.trim_suffix("end\n"))
    expect run_command("check cut")
      == CommandResult { exit_code: 2, stderr: "cut:14: the file stops before `end`\n" }
  })
}

test "expand prints every component, or none if any conflict" with scenarios {
  with_tool(() => {
    pair = "p: F[t,x] = 1/2\np: F[x,t] = -1/2\n"
    expect run_command("expand good")
      == CommandResult { stdout: "p: F[t,t] = 0\n{pair}p: F[x,x] = 0\np: R[] = -3\n" }
    expect run_command("expand good --nonzero") == CommandResult { stdout: "{pair}p: R[] = -3\n" }
    expect run_command("expand bad") == CommandResult { exit_code: 1, stderr: conflict }
  })
}

test "compare asks the real old reader" with scenarios {
  with_tool(() => {
    expect run_command("compare good")
      == CommandResult { stdout: "good: both readers agree on every component (3 nonzero)\n" }
    expect run_command("compare bad") == CommandResult { exit_code: 1, stderr: conflict }

    write_file("tight", field.replace("[] = -3", "[]=-3"))
    stderr = "tight: the old reader refuses it: ValueError: bad line: []=-3\n"
    expect run_command("compare tight") == CommandResult { exit_code: 1, stderr }
  })
}

test "compare names a component that differs, and doesn't say that they agree" with scenarios {
  with_tool(() => {
    OldPython.read_file.answer_next(OldPython.read_file(field.replace("-3", "3")))
    stderr = "good: p: R[] = -3, but the old reader has 3\n"
    expect run_command("compare good") == CommandResult { exit_code: 1, stderr }
  })
}

test "rewrite neither prints nor saves what a faulty writer wrote" with scenarios {
  with_tool(() => {
    OldPython.write_file.answer_next(field.replace("-3", "3"))
    stderr = "good: what the old writer wrote doesn't read back the same\n"
    expect run_command(each("rewrite good", "rewrite good -o copy"))
      == CommandResult { exit_code: 3, stderr }
    expect read_file("copy") is none
  })
}

test "rewrite reproduces the old writer's file, and tidies one that was edited" with scenarios {
  with_tool(() => {
    expect run_command("rewrite good") == CommandResult { stdout: field }

    write_file("edited", field.replace("[t,x] = 1/2", "# By hand\n[x,t] = -2/4\n[t,t] = 0"))
    expect run_command("rewrite edited --out copy") == CommandResult {}
    expect read_file("copy") == field
  })
}

test "rewrite saves nothing from a contradictory file, or over its input" with scenarios {
  with_tool(() => {
    expect run_command("rewrite bad -o good") == CommandResult { exit_code: 1, stderr: conflict }
    expect read_file("good") == field

    stderr = "good: --out can't be the file that's being read\n"
    expect run_command("rewrite good -o ./good") == CommandResult { exit_code: 3, stderr }
  })
}

test "whatever fails, the output is the old file or the whole new one" with scenarios {
  with_tool(() => check_all_or_nothing("rewrite good -o bad"))
}
