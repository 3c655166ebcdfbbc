// Writes full tables back with the old writer, which stays the one authority on a file's layout.
import ./contents
import ./old_python { Contents, OldPython }
import ./parser
import ./spacetime { Spacetime, derive }

pub data WriterFault { message: Text }

pub fn write(spacetime: Spacetime) -> Text {
  original = contents.of(spacetime)
  text = OldPython.write_file(original) catch e {
    fail WriterFault { message: "the old writer failed: {e.message}" }
  }

  // Nothing is proved about the Python code, so its work is checked before anyone gets it.
  if read_back(text) != original {
    fail WriterFault { message: "what the old writer wrote doesn't read back the same" }
  }

  text
}

fn read_back(text: Str) -> Contents? {
  contents.of(derive(parser.parse(text))) catch _ { return none }
}
