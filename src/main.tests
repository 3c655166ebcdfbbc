// Runs the real main on a simulated machine. Each command's tests are in commands/, and share these
// files.
import server/scenarios { run_command, write_file }

// This is just what the old writer would write.
pub const field = """
  curvature-components 1
  spacetime A field
  coordinates t x
  point p 0 1/2

  tensor F ab
  symmetry ab = -ba
  at p
    [t,x] = 1/2

  tensor R
  at p
    [] = -3

  end

  """

// The second of its tensors, for tests to leave out.
pub const scalar = "tensor R\nat p\n  [] = -3\n\n"

// Returns `field` with comments in its header, and this text in place of F's entry.
pub fn commented_field(entries: Str) -> Text {
  field
    .replace(" 1\n", " 1  # the version\n")
    .replace("-ba", "-ba  # Maxwell")
    .replace("[t,x] = 1/2", entries)
}

// What every command says of the file `bad`.
pub const conflict = """
  bad:10: F at p: two entries conflict
    line 9 says F[t,x] = 1/2
    so F[x,t] = -1/2, by ab = -ba on line 7
    but line 10 says F[x,t] = 7

  """

// The file `good` holds `field`, and `bad` has an entry added to it.
pub fn with_tool(scene: fn()) {
  bad = field.replace("[t,x] = 1/2", "[t,x] = 1/2\n[x,t] = 7")
  scenarios.run(main, autostart: false, files: [("good", field), ("bad", bad)], scene)
}

pub const kerr: Str = embed "../samples/kerr.curv"

const sphere = """
  curvature-components 1
  spacetime A sphere of radius 2
  coordinates x phi
  point north 1/2 0
  point equator 0 0
  point south -1/2 0

  tensor g ab
  symmetry ab = ba
  at equator
    [x,x] = 4
    [phi,phi] = 4
  at north
    [x,x] = 16/3
    [phi,phi] = 3

  tensor R abcd
  symmetry abcd = -bacd
  symmetry abcd = cdab
  at south
    [x,phi,x,phi] = 4
  at equator
    [x,phi,x,phi] = 4
  at north
    [x,phi,x,phi] = 4

  tensor S
  at north
    [] = 1/2

  end
  """

const mixed = """
  curvature-components 1
  spacetime A sphere of radius 2, with Riemann's first index up
  coordinates x phi
  point north 1/2 0

  tensor h ab
  symmetry ab = ba
  at north
    [x,x] = 16/3
    [phi,phi] = 3

  tensor R abcd
  symmetry abcd = -abdc
  at north
    [x,phi,x,phi] = 3/4
    [phi,x,x,phi] = -4/3

  end
  """

const null_plane = """
  curvature-components 1
  spacetime Null coordinates
  coordinates u v
  point p 0 0
  point edge 1 0

  tensor g ab
  symmetry ab = ba
  at p
    [u,v] = -1/2
  at edge
    [u,v] = -1

  tensor T ab
  at p
    [u,u] = 3
    [u,v] = 5
  at edge

  end
  """

// Adds some files that have a metric.
pub fn with_catalog(scene: fn()) {
  with_tool(() => {
    write_file("kerr", kerr)
    write_file("typo", kerr.replace("-1952/195", "1952/195"))
    write_file("sphere", sphere)
    write_file("mixed", mixed)
    write_file("null", null_plane)
    write_file("flat", null_plane.replace("[u,v] = -1\n", "[u,u] = 1\n[u,v] = 2\n[v,v] = 4\n"))
    scene()
  })
}

test "a bad command line exits with 2" with scenarios {
  with_tool(() => {
    result = run_command(each("check", "expand good bad", "mend good"))
    expect result.exit_code == 2 and result.stdout == ""
  })
}
