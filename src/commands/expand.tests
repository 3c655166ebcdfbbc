// Tests `expand`.
import server/scenarios { CommandResult, run_command, write_file }
import ../main { conflict, with_tool }

test "expand prints every component, or none if any conflict" with scenarios {
  with_tool(() => {
    pair = "p: F[t,x] = 1/2\np: F[x,t] = -1/2\n"
    expect run_command("expand good")
      == CommandResult { stdout: "p: F[t,t] = 0\n{pair}p: F[x,x] = 0\np: R[] = -3\n" }
    expect run_command("expand good --nonzero") == CommandResult { stdout: "{pair}p: R[] = -3\n" }
    expect run_command("expand bad") == CommandResult { exit_code: 1, stderr: conflict }
  })
}

test "expand follows a cycle, and prints a table just where there's an `at` line" with scenarios {
  with_tool(() => {
    write_file(
      "cycle",
      """
        curvature-components 1
        spacetime A cycle
        coordinates t x
        point p 0 0
        point q 1 0

        tensor T abc
        symmetry abc = bca
        at p
          [t,x,t] = 2/4

        tensor v a
        at q

        end

        """,
    )
    stdout = """
      p: T[t,t,t] = 0
      p: T[t,t,x] = 1/2
      p: T[t,x,t] = 1/2
      p: T[t,x,x] = 0
      p: T[x,t,t] = 1/2
      p: T[x,t,x] = 0
      p: T[x,x,t] = 0
      p: T[x,x,x] = 0
      q: v[t] = 0
      q: v[x] = 0

      """
    expect run_command("expand cycle") == CommandResult { stdout }
  })
}

test "expand refuses an entry that two symmetries make its own negative" with scenarios {
  with_tool(() => {
    write_file(
      "zero",
      """
        curvature-components 1
        spacetime A forced zero
        coordinates t x y
        point p 0 0 0

        tensor T abc
        symmetry abc = bac
        symmetry abc = -acb
        at p
          [t,x,y] = 1

        end

        """,
    )
    result = run_command("expand zero")
    expect result.exit_code == 1 and result.stdout == ""
    expect result.stderr.starts_with("zero:10: T at p: an entry equals its own negative")
  })
}
