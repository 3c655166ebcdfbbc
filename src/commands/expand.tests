// Tests `expand`.
import server/scenarios { CommandResult, run_command }
import ../main { conflict, with_tool }

test "expand prints every component, or none if any conflict" with scenarios {
  with_tool(() => {
    pair = "p: F[t,x] = 1/2\np: F[x,t] = -1/2\n"
    expect run_command("expand good")
      == CommandResult { stdout: "p: F[t,t] = 0\n{pair}p: F[x,x] = 0\np: R[] = -3\n" }
    expect run_command("expand good --nonzero") == CommandResult { stdout: "{pair}p: R[] = -3\n" }
    expect run_command("expand bad") == CommandResult { exit_code: 1, stderr: conflict }
  })
}
