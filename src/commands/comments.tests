// Tests the comments that every command has to ignore.
import server/scenarios { CommandResult, run_command, write_file }
import ../main { commented_field, conflict, field, scalar, with_tool }

const commented_sphere = """
  curvature-components 1
  spacetime A sphere of radius 2
  coordinates x phi
  point north 1/2 0  # 60 degrees from the pole

  tensor g ab  # the metric
  symmetry ab = ba\t# as always
  at north # the only point
    [x,x] = 16/3  # was [x,x] = 4 # see the erratum
    [phi,phi] = 3 #

  tensor R abcd
  symmetry abcd = -bacd  # first pair - not the second
  symmetry abcd = cdab
  identity abcd + acdb + adbc = 0  # Bianchi, sum = 0
  at north
    [x,phi,x,phi] = 4\t#checked by hand

  tensor S  # Ricci scalar
  at north
    [] = 1/2 # end

  end  # of the sphere

  """

test "comments change no component, and no equation's verdict" with scenarios {
  with_tool(() => {
    write_file("sphere", commented_sphere)
    stdout = """
      north: g[x,x] = 16/3
      north: g[phi,phi] = 3
      north: R[x,phi,x,phi] = 4
      north: R[x,phi,phi,x] = -4
      north: R[phi,x,x,phi] = -4
      north: R[phi,x,phi,x] = 4
      north: S[] = 1/2

      """
    expect run_command("expand sphere --nonzero") == CommandResult { stdout }
    expect run_command("check sphere --equation 'R[^a,^b,a,b] = S[]'") == CommandResult {
      stdout: "sphere: no contradictions in 3 tables\nsphere: equation 1 holds at 1 of 1 point\n",
    }
  })
}

test "an explanation keeps the line numbers, and cites no comment" with scenarios {
  with_tool(() => {
    text = commented_field("[t,x] = 3  # from table 3\n  [x,t] = 3  # should this be = -3")
    write_file("field", text)
    stderr = """
      field:10: F at p: two entries conflict
        line 9 says F[t,x] = 3
        so F[x,t] = -3, by ab = -ba on line 7
        but line 10 says F[x,t] = 3

      """
    expect run_command("check field") == CommandResult { exit_code: 1, stderr }

    write_file("field", text.replace("symmetry ab = -ba", "identity ab + ba = 0"))
    broken = run_command("check field")
    expect broken.exit_code == 1
    expect broken.stderr.starts_with("field:7: F at p: the identity ab + ba = 0 is broken\n")
  })
}

test "a `#` that touches a value is refused, and so is what a comment leaves incomplete"
    with scenarios {
  with_tool(() => {
    inexact = "isn't an exact fraction, such as 3 or -2/27"
    (text, message) = each(
      (field.replace("= 1/2", "= 4#checked"), "`4#checked` {inexact}"),
      (commented_field("[t,x] =  # 3, but not sure"), "`` {inexact}"),
      (
        commented_field("[t,x] = 3  # end").replace("\n{scalar}end\n", ""),
        "the file stops before `end`",
      ),
    )
    write_file("field", text)
    expect run_command(each("check field", "expand field"))
      == CommandResult { exit_code: 2, stderr: "field:9: {message}\n" }
  })
}

test "a sum or an equation has no comments" with scenarios {
  with_tool(() => {
    result =
      run_command(each("contract good 'R[] # a note'", "check good --equation 'R[] = -3 # a note'"))
    expect result.exit_code == 2 and result.stdout == ""
  })
}
