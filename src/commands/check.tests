// Tests `check`, with no equation.
import server/scenarios { CommandResult, run_command, write_file }
import ../main { conflict, field, with_tool }

test "check goes through every file, and exits with the worst code" with scenarios {
  with_tool(() => {
    stdout = "good: no contradictions in 2 tables\n"
    expect run_command("check good") == CommandResult { stdout }
    expect run_command("check bad good") == CommandResult { exit_code: 1, stdout, stderr: conflict }
    expect run_command("check gone bad")
      == CommandResult { exit_code: 2, stderr: "gone: no such file or folder\n{conflict}" }
  })
}

test "a malformed file is named with its line" with scenarios {
  with_tool(() => {
    write_file("cut", field.trim_suffix("end\n"))
    expect run_command("check cut")
      == CommandResult { exit_code: 2, stderr: "cut:14: the file stops before `end`\n" }
  })
}

test "check says what a broken identity adds up to" with scenarios {
  with_tool(() => {
    write_file(
      "bianchi",
      """
        curvature-components 1
        spacetime A broken identity
        coordinates t x y z
        point p 0 0 0 0

        tensor R abcd
        symmetry abcd = -bacd
        symmetry abcd = cdab
        identity abcd + acdb + adbc = 0
        at p
          [t,x,y,z] = 1/2
          [t,y,z,x] = 1/3

        end

        """,
    )
    result = run_command("check bianchi")
    expect result.exit_code == 1 and result.stdout == ""
    expect result.stderr.ends_with("and these add up to 5/6\n")
  })
}
