// How a command can fail on a file, and the message and exit code for each way. A failure doesn't
// hold the file's name, which `report` adds.
import io
import system
import ./explain { Contradiction }

pub type Failure =
  | contradictory(List<Contradiction>)
  | failed_checks(List<Text>)  // The readers differ, a metric is flawed or an equation fails.
  | bad_input(Problem)  // The file is unreadable, is malformed, or doesn't fit a sum or an option.
  | unwritten(Problem)

pub type Problem =
  | in_file(Text)
  | on_line(Int, Text)
  | from_system(io.Error)  // It names its own path, which may be the output's.

// Prints the failure on standard error, and returns the exit code. The subject is the file's name,
// perhaps with an equation's number.
pub fn Failure.report(self, subject: Str) -> u8 {
  claim result > 0

  match self {
    :contradictory(found) => {
      for contradiction in found { io.print_error(contradiction.report(subject)) }
      1
    }
    :failed_checks(messages) => {
      for message in messages { io.print_error("{subject}: {message}") }
      1
    }
    :bad_input(problem) => io.report(2, problem.message(subject))
    :unwritten(problem) => io.report(3, problem.message(subject))
  }
}

fn Problem.message(self, subject: Str) -> LogLine {
  system.unquoted_line(match self {
    :in_file(message) => "{subject}: {message}"
    :on_line(line, message) => "{subject}:{line}: {message}"
    :from_system(error) => error.unquoted()
  })
}
