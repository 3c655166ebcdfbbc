// The command line, and all the reading and writing of files.
import cli
import io
import system
import ./contents
import ./explain { Contradiction }
import ./old_python { OldPython }
import ./parser
import ./printing
import ./rewriting
import ./spacetime { Spacetime, derive }

// Reads curvature component files, and restores what their symmetries leave out.
type Command =
  | check(files: Files)               // explain any entries that contradict one another
  | expand(file: cli.File, Expand)    // print the full tables
  | compare(files: Files)             // compare every component with the old Python reader's
  | rewrite(file: cli.File, Rewrite)  // write the full tables back with the old Python writer

data Expand {
  nonzero: Bool,  // leave out the components that are zero
}

data Rewrite {
  out: cli.File?,  // save to this file, in place of printing
}

type Files = List<cli.File> where it.size > 0

Command is cli.Cli
Expand is cli.Cli
Rewrite is cli.Cli { out as "-o --out FILE" }

type Failure =
  | contradictory(List<Contradiction>)
  | different(List<Text>)
  | unreadable(Text)
  | unwritten(Text)

fn read_text(file: cli.File) -> Text {
  io.read_text(file.path()) catch e { fail Failure.unreadable("{e.unquoted()}") }
}

fn load(file: cli.File) -> Spacetime { interpret(file, read_text(file)) }

fn interpret(file: cli.File, text: Str) -> Spacetime {
  // The tables are derived from all that the parser read in this text.
  claim if succeeds {
    any parser.parse(source) returned parsed {
      source == text and identical(result.listing, parsed)
    }
  }

  listing = parser.parse(text) catch e {
    fail Failure.unreadable("{file.text()}:{e.line}: {e.message}")
  }

  derive(listing) catch e { fail Failure.contradictory(e.found) }
}

fn check_file(file: cli.File) {
  count = load(file).listing.tensors.sum(tensor => tensor.entries.size)
  Console.print("{file.text()}: no contradictions in {count.with_noun("table", "tables")}")
}

fn expand_file(file: cli.File, options: Expand) {
  printing.each_line(load(file), options.nonzero, line => Console.print(line))
}

fn compare_file(file: cli.File) {
  // It says that the readers agree only if they made the same of the same text.
  claim before Console.print(_) {
    any interpret(_, our_text) returned loaded {
      any OldPython.read_file(their_text) returned old_reading {
        our_text == their_text and contents.of(loaded) == old_reading
      }
    }
  }

  text = read_text(file)
  ours = contents.of(interpret(file, text))
  theirs = OldPython.read_file(text) catch e {
    fail Failure.different(["the old reader refuses it: {e.message}"])
  }

  differences = contents.differences(ours, theirs)
  if not differences.is_empty() { fail Failure.different(differences) }

  count = ours.tables.sum(full => full.nonzero.size)
  Console.print("{file.text()}: both readers agree on every component ({count} nonzero)")
}

fn rewrite_file(file: cli.File, out: Path?) {
  // Only the text that passed the read-back is saved, and never over the input.
  claim before save(_, saved) {
    any load returned original {
      any rewriting.write(given) returned checked {
        identical(given, original) and saved == checked
      }
    }
  }

  claim before save(target, _) {
    if target is some(path) { io.is_same_file(file.path(), path) returned false }
  }

  loaded = load(file)
  text = rewriting.write(loaded) catch e { fail Failure.unwritten("{file.text()}: {e.message}") }

  {
    // The old writer has no comments, so replacing the input would lose those for good.
    if out is some(path) and io.is_same_file(file.path(), path) {
      fail Failure.unwritten("{file.text()}: --out can't be the file that's being read")
    }

    save(out, text)
  } catch io.Error(e) {
    fail Failure.unwritten("{e.unquoted()}")
  }
}

fn save(out: Path?, text: Str) { io.save_or_print(out, add => add(text)) }

// Runs a command on one file, reports any failure on standard error, and returns the exit code.
fn run(file: cli.File, command: fn() fails Failure) -> u8 {
  command() catch failure {
    return match failure {
      :contradictory(found) => {
        for contradiction in found { io.print_error(contradiction.report(file.text())) }
        1
      }
      :different(differences) => {
        for difference in differences { io.print_error("{file.text()}: {difference}") }
        1
      }
      :unreadable(message) => io.report(2, system.unquoted_line(message))
      :unwritten(message) => io.report(3, system.unquoted_line(message))
    }
  }

  0
}

// Carries on past a bad file, so that one run can go through a whole catalog.
fn run_each(files: Files, command: fn(cli.File) fails Failure) -> u8 {
  var worst: u8 = 0
  for file in files { worst = max(worst, run(file, () => command(file))) }
  worst
}

fn main() -> u8 {
  command = cli.read<Command>("curvature") catch e { return cli.report(e) }
  match command {
    :check(files) => run_each(files, check_file)
    :expand(file, options) => run(file, () => expand_file(file, options))
    :compare(files) => run_each(files, compare_file)
    :rewrite(file, options) => run(file, () => rewrite_file(file, options.out?.path()))
  }
}
