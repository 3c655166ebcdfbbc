// Tests `check --equation`.
import server/scenarios { CommandResult, run_command, write_file }
import ../main { conflict, kerr, with_catalog }

const vacuum = "--equation 'R[^a,b,a,d] = 0'"
const kerr_passes = "kerr: no contradictions in 4 tables\nkerr: equation 1 holds at 2 of 2 points\n"

test "check says at how many points each equation holds" with scenarios {
  with_catalog(() => {
    equations = [
      "R[^a,b,a,d] = 1/2 S[] g[b,d]",
      "R[^a,^b,a,b] = 1/2",
      "R[a,b,c,d] + R[a,b,d,c] = 0",
    ]
    stdout = """
      sphere: no contradictions in 6 tables
      sphere: equation 1 holds at 1 of 3 points
      sphere: equation 2 holds at 2 of 3 points
      sphere: equation 3 holds at 3 of 3 points

      """
    stderr = """
      sphere: equation 1: skipped equator, where S has no table
      sphere: equation 1: skipped south, where S has no table
      sphere: equation 2: skipped south, where g has no table

      """
    expect run_command("check sphere {equations.map(text => "--equation '{text}'").join(" ")}")
      == CommandResult { stdout, stderr }
  })
}

test "check takes the metric and the stored heights as contract does" with scenarios {
  with_catalog(() => {
    stdout = "mixed: no contradictions in 2 tables\nmixed: equation 1 holds at 1 of 1 point\n"
    options = "--metric h --stored 'R[^a,b,c,d]'"
    expect run_command("check mixed {options} --equation '- R[^a,^b,a,b] = -1/2'")
      == CommandResult { stdout }
    expect run_command("check kerr {options}")
      == CommandResult { exit_code: 2, stderr: "kerr: --metric: no tensor is named `h`\n" }
  })
}

test "a file that fails prints nothing, and later files are still checked" with scenarios {
  with_catalog(() => {
    stderr = "typo: equation 1: fails at north: 2 components differ, first at [r,r], "
      + "where the left is 15616/4225 and the right is 0\n"
    expect run_command("check typo kerr {vacuum}")
      == CommandResult { exit_code: 1, stdout: kerr_passes, stderr }
    expect run_command("check bad kerr {vacuum}")
      == CommandResult { exit_code: 1, stdout: kerr_passes, stderr: conflict }
    expect run_command("check null kerr {vacuum}") == CommandResult {
      exit_code: 2,
      stdout: kerr_passes,
      stderr: "null: equation 1: no tensor is named `R`\n",
    }
  })
}

test "the vacuum equation catches a wrong sign in any of Kerr's 31 entries" with scenarios {
  with_catalog(() => {
    lines = kerr.lines()
    var caught = 0
    for at, line in lines {
      (index, some(value)) = line.cut_text("] = ") else continue
      flipped = "{index}] = {"-{value}".trim_prefix("--")}"
      write_file("edited", "{lines[..at].join("\n")}\n{flipped}\n{lines[at + 1..].join("\n")}")
      if run_command("check edited {vacuum}").exit_code == 1 { caught += 1 }
    }

    expect caught == 31
  })
}

test "every equation and point that fails is named, whatever else is wrong" with scenarios {
  with_catalog(() => {
    command = "check flat --equation 'T[^a,a] = 1' --equation '1 = 1' --equation 'T[a,b] = g[b,a]'"
    stderr = """
      flat: equation 1: the metric g has no inverse at edge
      flat: equation 1: fails at p: 1 component differs, first at [], where the left is -10 and the right is 1
      flat: equation 3: fails at p: 3 components differ, first at [u,u], where the left is 3 and the right is 0
      flat: equation 3: fails at edge: 4 components differ, first at [u,u], where the left is 0 and the right is 1

      """
    expect run_command(command) == CommandResult { exit_code: 1, stderr }

    refused = run_command(command.replace("1 = 1", "S[] = 1"))
    expect refused.exit_code == 2 and refused.stdout == ""
    expect refused.stderr.cut_text("flat: equation 2: no tensor is named `S`\n")
        is (before, some(after))
      and before + after == stderr
  })
}

test "a malformed equation is refused before any file is read" with scenarios {
  with_catalog(() => {
    stderr =
      "curvature: equation 2: the sides have different free letters: [a,b] and [] (see --help)\n"
    expect run_command("check gone kerr {vacuum} --equation 'g[a,b] = 1'")
      == CommandResult { exit_code: 2, stderr }
  })
}
