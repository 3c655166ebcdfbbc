// Tests `compare`.
import server/scenarios { CommandResult, read_file, run_command, write_file }
import ../main { conflict, field, with_tool }
import ../old_python { OldPython }

test "compare asks the real old reader" with scenarios {
  with_tool(() => {
    expect run_command("compare good")
      == CommandResult { stdout: "good: both readers agree on every component (3 nonzero)\n" }
    expect run_command("compare bad") == CommandResult { exit_code: 1, stderr: conflict }

    write_file("tight", field.replace("[] = -3", "[]=-3"))
    stderr = "tight: the old reader refuses it: ValueError: bad line: []=-3\n"
    expect run_command("compare tight") == CommandResult { exit_code: 1, stderr }
  })
}

test "compare names a component that differs, and doesn't say that they agree" with scenarios {
  with_tool(() => {
    OldPython.read_file.answer_next(OldPython.read_file(field.replace("-3", "3")))
    stderr = "good: p: R[] = -3, but the old reader has 3\n"
    expect run_command("compare good") == CommandResult { exit_code: 1, stderr }
  })
}

test "compare gives the old reader the comments too" with scenarios {
  with_tool(() => {
    write_file("field", field.replace("= 1/2", "= 3  # from table 3"))
    stderr = "field: the old reader refuses it: ValueError: bad line: [t,x] = 3  # from table 3\n"
    expect run_command("compare field") == CommandResult { exit_code: 1, stderr }

    write_file("field", field.replace("tensor R", "tensor R  # a scalar"))
    expect run_command("compare field") == CommandResult {
      exit_code: 1,
      stderr: "field: the old reader has different tensor headers\n",
    }
  })
}

test "a title stays whole when a tab follows its keyword, or is on another line" with scenarios {
  with_tool(() => {
    write_file("a", field.replace(" A field", "\tRun #3"))
    write_file("b", field.replace("field", "field  # from Visser").replace("  [t,x] ", "\t[t,x]\t"))
    verdict = "both readers agree on every component (3 nonzero)"
    expect run_command("compare a b") == CommandResult { stdout: "a: {verdict}\nb: {verdict}\n" }
  })
}
