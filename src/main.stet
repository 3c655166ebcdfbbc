// The command line, and all the reading and writing of files.
import cli
import io
import system
import ./contents
import ./conventions { Conventions }
import ./explain { Contradiction, explain_flaws, explain_mismatch }
import ./formula { Equation, Factor, Refusal, Sum }
import ./old_python { OldPython }
import ./parser
import ./printing
import ./rewriting
import ./site { Survey }
import ./spacetime { Spacetime, derive }

// Reads curvature component files, and restores what their symmetries leave out.
type Command =
  | check(files: Files, Check)  // explain any contradictions, and check equations
  | expand(file: cli.File, Expand)  // print the full tables
  | contract(file: cli.File, sum: cli.AnyText, Contract)  // print a sum, such as 'R[^c,a,c,b]'
  | compare(files: Files)  // compare every component with the old Python reader's
  | rewrite(file: cli.File, Rewrite)  // write the full tables back with the old Python writer

data Check {
  equations: List<cli.AnyText>,  // one that has to hold, such as 'R[^c,a,c,b] = 1/2 S[] g[a,b]'
  metric: Text?,                 // the tensor that raises and lowers indices, if it isn't g
  stored: List<Text>,            // a tensor whose tables have upper indices, as in 'R[^a,b,c,d]'
}

data Expand {
  nonzero: Bool,  // leave out the components that are zero
}

data Contract {
  metric: Text?,       // the tensor that raises and lowers indices, if it isn't g
  stored: List<Text>,  // a tensor whose tables have upper indices, as in 'R[^a,b,c,d]'
  nonzero: Bool,       // leave out the components that are zero
}

data Rewrite {
  out: cli.File?,  // save to this file, in place of printing
}

type Files = List<cli.File> where it.size > 0

Command is cli.Cli

Check is cli.Cli {
  equations as "--equation EQUATION", metric as "--metric NAME", stored as "--stored FACTOR"
}

Expand is cli.Cli
Contract is cli.Cli { metric as "--metric NAME", stored as "--stored FACTOR" }
Rewrite is cli.Cli { out as "-o --out FILE" }

type ErrorCode = u8 where it > 0

type Failure =
  | contradictory(List<Contradiction>)
  | different(List<Text>)
  | failed_points(subject: Text, problems: List<Text>)
  | refused(Text)
  | reported(ErrorCode)
  | unreadable(Text)
  | unwritten(Text)

// A file's name as it's printed, which can neither split a line nor command a terminal.
fn shown_name(file: cli.File) -> Text { file.text().char_list().map(shown_character).join("") }

fn shown_character(character: Char) -> Text {
  if not character.is_unsafe_to_print() { return "{character}" }

  // `unquoted_line` would leave a tab as it is.
  if character == '\t' { `\x09` } else { "{system.unquoted_line("{character}")}" }
}

fn read_text(file: cli.File) -> Text {
  io.read_text(file.path()) catch e { fail Failure.unreadable("{e.unquoted()}") }
}

fn load(file: cli.File) -> Spacetime { interpret(file, read_text(file)) }

fn interpret(file: cli.File, text: Str) -> Spacetime {
  // The tables are derived from all that the parser read in this text.
  claim if succeeds {
    any parser.parse(source) returned parsed {
      source == text and identical(result.listing, parsed)
    }
  }

  listing = parser.parse(text) catch e {
    fail Failure.unreadable("{shown_name(file)}:{e.line}: {e.message}")
  }

  derive(listing) catch e { fail Failure.contradictory(e.found) }
}

fn check(files: Files, options: Check) -> u8 {
  var equations = List<Equation>()
  for at, text in options.equations {
    equation = Equation.parse(text.text()) catch e { return refuse(e.about("equation {at + 1}")) }
    equations.push(equation)
  }

  conventions = Conventions(options.metric, options.stored) catch e { return refuse(e) }
  run_each(files, file => check_file(file, equations, conventions))
}

fn check_file(file: cli.File, equations: [Equation], conventions: Conventions) {
  claim before Console.print(_) {
    check_equation never failed and check_equation.calls.size == equations.size
  }

  spacetime = load_with(file, conventions)
  var verdicts = List<Text>(), worst: u8 = 0
  for at, equation in equations {
    invariant check_equation.calls.size == at and (worst > 0 or check_equation never failed)

    subject = "{shown_name(file)}: equation {at + 1}"
    code = run(file, () => verdicts.push(check_equation(subject, spacetime, conventions, equation)))
    worst = max(worst, code)
  }

  if worst > 0 { fail Failure.reported(worst) }

  count = spacetime.listing.tensors.sum(tensor => tensor.entries.size)
  Console.print("{shown_name(file)}: no contradictions in {count.with_noun("table", "tables")}")
  for verdict in verdicts { Console.print(verdict) }
}

// Returns the line that says that the equation holds.
fn check_equation(
  subject: Str,
  spacetime: Spacetime,
  conventions: Conventions,
  equation: Equation,
) -> Text {
  // It succeeds just when the equation holds, by a sound metric, at every point that isn't skipped.
  claim if succeeds { survey returned _ }
  claim every survey returned found {
    succeeds == (found.flawed.is_empty() and every place in found.sites { place.holds(equation) })
  }

  found = survey(subject, spacetime, conventions, equation.factors())
  var problems = explain_flaws(found.flawed, conventions.metric())
  for at, place in found.sites {
    invariant problems.is_empty()
      == (found.flawed.is_empty() and every done in found.sites[..at] { done.holds(equation) })

    if place.mismatch(equation) is some(mismatch) {
      problems.push(explain_mismatch(mismatch, place.point, spacetime.listing.coordinates))
    }
  }

  if not problems.is_empty() { fail Failure.failed_points(subject, problems) }

  points = spacetime.listing.points.size.with_noun("point", "points")
  "{subject} holds at {found.sites.size.with_commas()} of {points}"
}

fn expand_file(file: cli.File, options: Expand) {
  printing.each_line(load(file), options.nonzero, line => Console.print(line))
}

fn contract(file: cli.File, text: Str, options: Contract) -> u8 {
  sum = Sum.parse(text) catch e { return refuse(e) }
  conventions = Conventions(options.metric, options.stored) catch e { return refuse(e) }
  run(file, () => contract_file(file, sum, conventions, options.nonzero))
}

fn refuse(refusal: Refusal) -> u8 {
  cli.report(cli.invalid("curvature", system.unquoted_line(refusal.message)))
}

fn contract_file(file: cli.File, sum: Sum, conventions: Conventions, only_nonzero: Bool) {
  claim before Console.print(_) {
    any survey returned found { found.flawed.is_empty() }
  }

  spacetime = load_with(file, conventions)
  found = survey(shown_name(file), spacetime, conventions, sum.factors())
  if not found.flawed.is_empty() {
    fail Failure.failed_points(shown_name(file), explain_flaws(found.flawed, conventions.metric()))
  }

  coordinates = spacetime.listing.coordinates
  for place in found.sites {
    table = place.evaluate(sum)
    printing.each_component(place.point, table, sum.free.size, coordinates, only_nonzero, line => {
      Console.print(line)
    })
  }
}

fn load_with(file: cli.File, conventions: Conventions) -> Spacetime {
  spacetime = load(file)
  conventions.check_options(spacetime.listing) catch e {
    fail Failure.refused("{shown_name(file)}: {e.message}")
  }

  spacetime
}

// Finds the points to work at, and names the others on standard error, after `subject`.
fn survey(
  subject: Str,
  spacetime: Spacetime,
  conventions: Conventions,
  factors: [Factor],
) -> Survey {
  from spacetime, conventions
  claim if succeeds {
    any site.survey returned found { identical(result, found) }
  }

  conventions.check_factors(factors, spacetime.listing) catch e {
    fail Failure.refused("{subject}: {e.message}")
  }

  found = site.survey(spacetime, conventions, factors)
  for point, tensor in found.skipped {
    io.print_error("{subject}: skipped {point}, where {tensor} has no table")
  }

  if found.sites.is_empty() and found.flawed.is_empty() {
    fail Failure.refused("{subject}: there's no point to work at")
  }

  found
}

fn compare_file(file: cli.File) {
  // It says that the readers agree only if they made the same of the same text.
  claim before Console.print(_) {
    any interpret(_, our_text) returned loaded {
      any OldPython.read_file(their_text) returned old_reading {
        our_text == their_text and contents.of(loaded) == old_reading
      }
    }
  }

  text = read_text(file)
  ours = contents.of(interpret(file, text))
  theirs = OldPython.read_file(text) catch e {
    fail Failure.different(["the old reader refuses it: {e.message}"])
  }

  differences = contents.differences(ours, theirs)
  if not differences.is_empty() { fail Failure.different(differences) }

  count = ours.tables.sum(full => full.nonzero.size)
  Console.print("{shown_name(file)}: both readers agree on every component ({count} nonzero)")
}

fn rewrite_file(file: cli.File, out: Path?) {
  // Only the text that passed the read-back is saved, and never over the input.
  claim before save(_, saved) {
    any load returned original {
      any rewriting.write(given) returned checked {
        identical(given, original) and saved == checked
      }
    }
  }

  claim before save(target, _) {
    if target is some(path) { io.is_same_file(file.path(), path) returned false }
  }

  loaded = load(file)
  text = rewriting.write(loaded) catch e {
    line = if e.line is some(number) { ":{number}" } else { "" }
    fail Failure.unwritten("{shown_name(file)}{line}: {e.message}")
  }

  {
    // The old writer has no comments, so replacing the input would lose those for good.
    if out is some(path) and io.is_same_file(file.path(), path) {
      fail Failure.unwritten("{shown_name(file)}: --out can't be the file that's being read")
    }

    save(out, text)
  } catch io.Error(e) {
    fail Failure.unwritten("{e.unquoted()}")
  }
}

fn save(out: Path?, text: Str) { io.save_or_print(out, add => add(text)) }

// Runs a command on one file, reports any failure on standard error, and returns the exit code.
fn run(file: cli.File, command: fn() fails Failure) -> u8 {
  command() catch failure {
    return match failure {
      :contradictory(found) => {
        for contradiction in found { io.print_error(contradiction.report(shown_name(file))) }
        1
      }
      :different(differences) => {
        for difference in differences { io.print_error("{shown_name(file)}: {difference}") }
        1
      }
      :failed_points(subject, problems) => {
        for problem in problems { io.print_error("{subject}: {problem}") }
        1
      }
      :refused(message) | :unreadable(message) => io.report(2, system.unquoted_line(message))
      :reported(exit_code) => exit_code
      :unwritten(message) => io.report(3, system.unquoted_line(message))
    }
  }

  0
}

// Carries on past a bad file, so that one run can go through a whole catalog.
fn run_each(files: Files, command: fn(cli.File) fails Failure) -> u8 {
  var worst: u8 = 0
  for file in files { worst = max(worst, run(file, () => command(file))) }
  worst
}

fn main() -> u8 {
  command = cli.read<Command>("curvature") catch e { return cli.report(e) }
  match command {
    :check(files, options) => check(files, options)
    :expand(file, options) => run(file, () => expand_file(file, options))
    :contract(file, sum, options) => contract(file, sum.text(), options)
    :compare(files) => run_each(files, compare_file)
    :rewrite(file, options) => run(file, () => rewrite_file(file, options.out?.path()))
  }
}
