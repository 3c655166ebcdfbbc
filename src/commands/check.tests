// Tests `check`, with no equation.
import server/scenarios { CommandResult, run_command, write_file }
import ../main { conflict, field, with_tool }

test "check goes through every file, and exits with the worst code" with scenarios {
  with_tool(() => {
    stdout = "good: no contradictions in 2 tables\n"
    expect run_command("check good") == CommandResult { stdout }
    expect run_command("check bad good") == CommandResult { exit_code: 1, stdout, stderr: conflict }
    expect run_command("check gone bad")
      == CommandResult { exit_code: 2, stderr: "gone: no such file or folder\n{conflict}" }
  })
}

test "a malformed file is named with its line" with scenarios {
  with_tool(() => {
    write_file("cut", field.trim_suffix("end\n"))
    expect run_command("check cut")
      == CommandResult { exit_code: 2, stderr: "cut:14: the file stops before `end`\n" }
  })
}
