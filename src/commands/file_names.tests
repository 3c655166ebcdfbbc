// Tests how every command prints a file's name.
import server/scenarios { CommandResult, read_file, run_command, write_file }
import ../main { conflict, field, scalar, with_tool }

test "an escape or a newline in a file's name isn't printed raw" with scenarios {
  with_tool(() => {
    write_file("a\u{1b}[2Jb.curv", field.replace(scalar, ""))
    expect run_command("check 'a\u{1b}[2Jb.curv'")
      == CommandResult { stdout: "a\\x1b[2Jb.curv: no contradictions in 1 table\n" }

    write_file("very\nbad", read_file("bad") else panic("the scene has this file"))
    expect run_command("check 'very\nbad'")
      == CommandResult { exit_code: 1, stderr: "very\\x0a{conflict}" }
  })
}

// Between them, these give every message that has the name of a file that was read.
const commands_on_a_file: List<Text> = [
  "check FILE --equation '1 = 1'",
  "check FILE --equation '1 = 2' --equation 'X[] = 0'",
  "check FILE --metric h",
  "expand FILE",
  "contract FILE 'F[^a,a]' --metric F",
  "contract FILE 'R[]'",
  "compare FILE",
  "rewrite FILE -o FILE",
]

test "a file's name changes nothing in any message but the name, whose control characters are escaped"
    with scenarios {
  text = each(
    field,
    "malformed",
    field.replace("[t,x] = 1/2", "[t,t] = 1"),
    field.replace("[] = -3", "[]=-3"),
    field.replace("at p\n  [] = -3", ""),
    field.replace("A field", "A\tfield"),
  )

  // The name has some harmless characters, a color code, and then every control character.
  var name = "\{\"θ \\\u{1b}[31m", shown = "\{\"θ \\\\x1b[31m"
  for code in 1..=0x9f {
    if code is 0x20..=0x7e { continue }
    character = "{Char(u8(code))}"
    name.add(character)
    for byte in character.bytes { shown.add("\\x{byte.hex(2)}") }
  }

  with_tool(() => {
    write_file("FILE", text)
    write_file(name, text)
    for command in commands_on_a_file {
      plain = run_command(command)
      expect run_command(command.replace("FILE", "'./{name}'")) == CommandResult {
        exit_code: plain.exit_code,
        stdout: plain.stdout.replace("FILE", "./{shown}"),
        stderr: plain.stderr.replace("FILE", "./{shown}"),
      }
    }

    for command in ["check 'gone{name}'", "rewrite good -o 'gone/{name}'"] {
      message = run_command(command).stderr.trim_suffix("\n")
      expect message.starts_with("gone")
        and not message.chars.any(character => character.is_unsafe_to_print())
    }
  })
}
