// The command line, and all the reading and writing of files.
import cli
import io
import system
import ./contents
import ./conventions { Conventions }
import ./explain { explain_flaws, explain_mismatch }
import ./failure { Failure }
import ./formula { Equation, Factor, Refusal, Sum }
import ./old_python { OldPython }
import ./parser
import ./printing
import ./rewriting
import ./site { Survey }
import ./spacetime { Spacetime, derive }

// Reads curvature component files, and restores what their symmetries leave out.
type Command =
  | check(files: Files, Check)  // explain any contradictions, and check equations
  | expand(file: cli.File, Expand)  // print the full tables
  | contract(file: cli.File, sum: cli.AnyText, Contract)  // print a sum, such as 'R[^c,a,c,b]'
  | compare(files: Files)  // compare every component with the old Python reader's
  | rewrite(file: cli.File, Rewrite)  // write the full tables back with the old Python writer

data Check {
  equations: List<cli.AnyText>,  // one that has to hold, such as 'R[^c,a,c,b] = 1/2 S[] g[a,b]'
  metric: Text?,                 // the tensor that raises and lowers indices, if it isn't g
  stored: List<Text>,            // a tensor whose tables have upper indices, as in 'R[^a,b,c,d]'
}

data Expand {
  nonzero: Bool,  // leave out the components that are zero
}

data Contract {
  metric: Text?,       // the tensor that raises and lowers indices, if it isn't g
  stored: List<Text>,  // a tensor whose tables have upper indices, as in 'R[^a,b,c,d]'
  nonzero: Bool,       // leave out the components that are zero
}

data Rewrite {
  out: cli.File?,  // save to this file, in place of printing
}

type Files = List<cli.File> where it.size > 0

Command is cli.Cli

Check is cli.Cli {
  equations as "--equation EQUATION", metric as "--metric NAME", stored as "--stored FACTOR"
}

Expand is cli.Cli
Contract is cli.Cli { metric as "--metric NAME", stored as "--stored FACTOR" }
Rewrite is cli.Cli { out as "-o --out FILE" }

fn read_text(file: cli.File) -> Text {
  io.read_text(file.path()) catch e { fail Failure.bad_input(:from_system(e)) }
}

fn load(file: cli.File) -> Spacetime { interpret(read_text(file)) }

fn load_and_check_options(file: cli.File, conventions: Conventions) -> Spacetime {
  spacetime = load(file)
  conventions.check_options(spacetime.listing) catch e {
    fail Failure.bad_input(:in_file(e.message))
  }

  spacetime
}

fn interpret(text: Str) -> Spacetime {
  // The tables are derived from all that the parser read in this text.
  claim if succeeds {
    any parser.parse(source) returned parsed {
      source == text and identical(result.listing, parsed)
    }
  }

  listing = parser.parse(text) catch e { fail Failure.bad_input(:on_line(e.line, e.message)) }

  derive(listing) catch e { fail Failure.contradictory(e.found) }
}

fn check(files: Files, options: Check) -> u8 {
  var equations = List<Equation>()
  for at, text in options.equations {
    equation = Equation.parse(text.text()) catch e { fail e.about("equation {at + 1}") }
    equations.push(equation)
  }

  conventions = Conventions(options.metric, options.stored)
  worst_code(files, file => check_file(file, equations, conventions))
}

// It carries on past an equation that fails, so it reports its own failures, and returns the
// highest exit code.
fn check_file(file: cli.File, equations: [Equation], conventions: Conventions) -> u8 {
  claim before Console.print(_) {
    check_equation never failed and check_equation.calls.size == equations.size
  }

  name = shown_name(file)
  spacetime = load_and_check_options(file, conventions) catch e { return e.report(name) }
  var verdicts = List<Text>(), worst: u8 = 0
  for at, equation in equations {
    invariant check_equation.calls.size == at and (worst > 0 or check_equation never failed)

    subject = "{name}: equation {at + 1}"
    verdict = check_equation(subject, spacetime, conventions, equation) catch e {
      worst = max(worst, e.report(subject))
      continue
    }

    verdicts.push(verdict)
  }

  if worst > 0 { return worst }

  count = spacetime.listing.tensors.sum(tensor => tensor.entries.size)
  Console.print("{name}: no contradictions in {count.with_noun("table", "tables")}")
  for verdict in verdicts { Console.print(verdict) }
  0
}

// Returns the line that says that the equation holds.
fn check_equation(
  subject: Str,
  spacetime: Spacetime,
  conventions: Conventions,
  equation: Equation,
) -> Text {
  // It succeeds just when the equation holds, by a sound metric, at every point that isn't skipped.
  claim if succeeds { points_to_work returned _ }
  claim every points_to_work returned found {
    succeeds == (found.flawed.is_empty() and every place in found.sites { place.holds(equation) })
  }

  found = points_to_work(subject, spacetime, conventions, equation.factors())
  var problems = explain_flaws(found.flawed, conventions.metric())
  for at, place in found.sites {
    invariant problems.is_empty()
      == (found.flawed.is_empty() and every done in found.sites[..at] { done.holds(equation) })

    if place.mismatch(equation) is some(mismatch) {
      problems.push(explain_mismatch(mismatch, place.point, spacetime.listing.coordinates))
    }
  }

  if not problems.is_empty() { fail Failure.failed_checks(problems) }

  points = spacetime.listing.points.size.with_noun("point", "points")
  "{subject} holds at {found.sites.size.with_commas()} of {points}"
}

fn expand_file(file: cli.File, options: Expand) {
  printing.each_line(load(file), options.nonzero, line => Console.print(line))
}

fn contract(file: cli.File, text: Str, options: Contract) -> u8 {
  sum = Sum.parse(text)
  conventions = Conventions(options.metric, options.stored)
  run(file, name => contract_file(file, name, sum, conventions, options.nonzero))
}

fn contract_file(
  file: cli.File,
  name: Str,
  sum: Sum,
  conventions: Conventions,
  only_nonzero: Bool,
) {
  claim before Console.print(_) {
    any points_to_work returned found { found.flawed.is_empty() }
  }

  spacetime = load_and_check_options(file, conventions)
  found = points_to_work(name, spacetime, conventions, sum.factors())
  if not found.flawed.is_empty() {
    fail Failure.failed_checks(explain_flaws(found.flawed, conventions.metric()))
  }

  coordinates = spacetime.listing.coordinates
  for place in found.sites {
    table = place.evaluate(sum)
    printing.each_component(place.point, table, sum.free.size, coordinates, only_nonzero, line => {
      Console.print(line)
    })
  }
}

// Finds the points to work at, and names the others on standard error, after `subject`.
fn points_to_work(
  subject: Str,
  spacetime: Spacetime,
  conventions: Conventions,
  factors: [Factor],
) -> Survey {
  from spacetime, conventions
  claim if succeeds {
    any site.survey returned found { identical(result, found) }
  }

  conventions.check_factors(factors, spacetime.listing) catch e {
    fail Failure.bad_input(:in_file(e.message))
  }

  found = site.survey(spacetime, conventions, factors)
  for point, tensor in found.skipped {
    io.print_error("{subject}: skipped {point}, where {tensor} has no table")
  }

  if found.sites.is_empty() and found.flawed.is_empty() {
    fail Failure.bad_input(:in_file("there's no point to work at"))
  }

  found
}

fn compare_file(file: cli.File, name: Str) {
  // It says that the readers agree only if they made the same of the same text.
  claim before Console.print(_) {
    any interpret(our_text) returned loaded {
      any OldPython.read_file(their_text) returned old_reading {
        our_text == their_text and contents.of(loaded) == old_reading
      }
    }
  }

  text = read_text(file)
  ours = contents.of(interpret(text))
  theirs = OldPython.read_file(text) catch e {
    fail Failure.failed_checks(["the old reader refuses it: {e.message}"])
  }

  differences = contents.differences(ours, theirs)
  if not differences.is_empty() { fail Failure.failed_checks(differences) }

  count = ours.tables.sum(full => full.nonzero.size)
  Console.print("{name}: both readers agree on every component ({count} nonzero)")
}

fn rewrite_file(file: cli.File, out: Path?) {
  // Only the text that passed the read-back is saved, and never over the input.
  claim before save(_, saved) {
    any load returned original {
      any rewriting.write(given) returned checked {
        identical(given, original) and saved == checked
      }
    }
  }

  claim before save(target, _) {
    if target is some(path) { io.is_same_file(file.path(), path) returned false }
  }

  loaded = load(file)
  text = rewriting.write(loaded) catch e {
    fail Failure.unwritten(
      if e.line is some(line) { :on_line(line, e.message) } else { :in_file(e.message) }
    )
  }

  {
    // The old writer has no comments, so replacing the input would lose those for good.
    if out is some(path) and io.is_same_file(file.path(), path) {
      fail Failure.unwritten(:in_file("--out can't be the file that's being read"))
    }

    save(out, text)
  } catch io.Error(e) {
    fail Failure.unwritten(:from_system(e))
  }
}

fn save(out: Path?, text: Str) { io.save_or_print(out, add => add(text)) }

// Runs a command on one file, and returns the exit code. The command is given the file's name.
fn run(file: cli.File, command: fn(Str) fails Failure) -> u8 {
  name = shown_name(file)
  command(name) catch e { return e.report(name) }
  0
}

// Carries on past a bad file, so that one run can go through a whole catalog.
fn worst_code(files: Files, command: fn(cli.File) -> u8) -> u8 {
  var worst: u8 = 0
  for file in files { worst = max(worst, command(file)) }
  worst
}

// A file's name as it's printed, which can neither split a line nor command a terminal.
fn shown_name(file: cli.File) -> Text { file.text().char_list().map(shown_character).join("") }

fn shown_character(character: Char) -> Text {
  if not character.is_unsafe_to_print() { return "{character}" }

  // `unquoted_line` would leave a tab as it is.
  if character == '\t' { `\x09` } else { "{system.unquoted_line("{character}")}" }
}

// It fails only for a malformed sum, equation or option, and before any file is read.
fn carry_out(command: Command) -> u8 {
  match command {
    :check(files, options) => check(files, options)
    :expand(file, options) => run(file, _ => expand_file(file, options))
    :contract(file, sum, options) => contract(file, sum.text(), options)
    :compare(files) => worst_code(files, file => run(file, name => compare_file(file, name)))
    :rewrite(file, options) => run(file, _ => rewrite_file(file, options.out?.path()))
  }
}

fn main() -> u8 {
  command = cli.read<Command>("curvature") catch e { return cli.report(e) }
  carry_out(command) catch Refusal(refusal) {
    cli.report(cli.invalid("curvature", system.unquoted_line(refusal.message)))
  }
}
