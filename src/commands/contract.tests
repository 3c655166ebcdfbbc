// Tests `contract`.
import server/scenarios { CommandResult, run_command, write_file }
import ../main { conflict, field, with_catalog, with_tool }

test "contract gives Kerr's Kretschmann scalar" with scenarios {
  with_catalog(() => {
    expect run_command("contract kerr 'R[a,b,c,d] R[^a,^b,^c,^d]'")
      == CommandResult { stdout: "equator: [] = 16/243\nnorth: [] = 39648559104/75418890625\n" }
  })
}

test "contract follows the order of the point lines, and names those that it skips" with scenarios {
  with_catalog(() => {
    stdout = """
      north: [x,x] = 4/3
      north: [x,phi] = 0
      north: [phi,x] = 0
      north: [phi,phi] = 3/4
      equator: [x,x] = 1
      equator: [x,phi] = 0
      equator: [phi,x] = 0
      equator: [phi,phi] = 1

      """
    expect run_command("contract sphere 'R[^a,b,a,d]'")
      == CommandResult { stdout, stderr: "sphere: skipped south, where g has no table\n" }
  })
}

test "contract lowers a stored upper index by the metric that's named" with scenarios {
  with_catalog(() => {
    stdout = """
      north: [x,phi,x,phi] = -4
      north: [x,phi,phi,x] = 4
      north: [phi,x,x,phi] = 4
      north: [phi,x,phi,x] = -4

      """
    expect run_command("contract mixed 'R[b,a,c,d]' --metric h --stored 'R[^a,b,c,d]' --nonzero")
      == CommandResult { stdout }
  })
}

test "contract adds terms whose letters are in different orders" with scenarios {
  with_catalog(() => {
    expect run_command("contract null 'T[^b,a] - 1/2 T[c,^c] g[a,^b]' --nonzero")
      == CommandResult { stdout: "p: [u,u] = 5\np: [u,v] = -6\np: [v,v] = -5\n" }
  })
}

test "a sum that starts with a minus sign isn't taken for an option" with scenarios {
  with_catalog(() => {
    expect run_command("contract null '{each("- g[a,^a]", "-2", "-1 g[a,^a]")}'")
      == CommandResult { stdout: "p: [] = -2\nedge: [] = -2\n" }
  })
}

test "contract prints nothing if a needed metric is flawed at any point" with scenarios {
  with_catalog(() => {
    expect run_command("contract flat {each("'T[^a,a]'", "'T[a,b]' --stored 'T[^a,b]'")}")
      == CommandResult { exit_code: 1, stderr: "flat: the metric g has no inverse at edge\n" }

    stderr = "null: the metric T is unsymmetric at p\nnull: the metric T has no inverse at edge\n"
    expect run_command("contract null 'g[^a,a]' --metric T")
      == CommandResult { exit_code: 1, stderr }
    expect run_command("contract flat 'T[a,b]' --nonzero")
      == CommandResult { stdout: "p: [u,u] = 3\np: [u,v] = 5\n" }
  })
}

test "nothing in a contradictory file is contracted" with scenarios {
  with_catalog(() => {
    expect run_command("contract bad 'R[]'") == CommandResult { exit_code: 1, stderr: conflict }
  })
}

test "contract says why it refuses a sum" with scenarios {
  with_catalog(() => {
    write_file("bare", field.replace("at p\n  [] = -3", ""))
    (arguments, message) = each(
      (
        "sphere 'R[a,b,a,d]'",
        "curvature: in a term, the letter a has to appear once, or once upper and once lower (see --help)",
      ),
      (
        "gone 1 --stored 'S[]' --stored 'S[]'",
        "curvature: --stored: S is given twice (see --help)",
      ),
      ("sphere '-S[]'", "sphere: no tensor is named `-S`"),
      ("sphere 'R[a,b]'", "sphere: R has 4 indices, and not 2"),
      ("sphere 'S[]' --stored 'r[^a]'", "sphere: --stored: no tensor is named `r`"),
      ("mixed 'R[^a,b,a,d]'", "mixed: a metric is needed: no tensor is named `g`"),
      ("bare 'R[]'", "bare: skipped p, where R has no table\nbare: there's no point to work at"),
    )
    expect run_command("contract {arguments}")
      == CommandResult { exit_code: 2, stderr: "{message}\n" }
  })
}

test "a metric is symmetric if its values are, and small letters come before capitals"
    with scenarios {
  with_tool(() => {
    plane = """
      curvature-components 1
      spacetime A plane
      coordinates u v
      point p 0 0

      tensor g ab
      at p
        [u,u] = 1
        [u,v] = 2
        [v,u] = 2
        [v,v] = 3

      tensor T ab
      at p
        [u,u] = 1
        [u,v] = 2/7
        [v,v] = 5

      end

      """
    command = "contract plane 'g[A,c] T[^c,z]'"
    write_file("plane", plane)
    expect run_command(command)
      == CommandResult { stdout: "p: [u,u] = 1\np: [u,v] = 0\np: [v,u] = 2/7\np: [v,v] = 5\n" }

    write_file("plane", plane.replace("[v,u] = 2", "[v,u] = -2"))
    expect run_command(command)
      == CommandResult { exit_code: 1, stderr: "plane: the metric g is unsymmetric at p\n" }
  })
}
