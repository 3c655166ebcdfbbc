// Writes full tables back with the old writer, which stays the one authority on a file's layout.
import ./contents
import ./old_python { OldPython }
import ./parser
import ./spacetime { Spacetime, derive }

// `line` is the line of the input that's at fault, if one is.
pub data WriterFault { message: Text, line: Int? = none }

pub fn write(spacetime: Spacetime) -> Text {
  claim if succeeds {
    read_back(result) is some(again) and spacetime.is_kept_in(again) and again.is_kept_in(spacetime)
  }

  listing = spacetime.listing
  if listing.title.has('\t') {
    fail WriterFault { message: "a title with a tab can't be written", line: listing.title_line }
  }

  original = contents.of(spacetime)
  text = OldPython.write_file(original) catch e {
    fail WriterFault { message: "the old writer failed: {e.message}" }
  }

  // Nothing is proved about the Python code, so its work is checked before anyone gets it.
  if read_back(text) is some(again) {
    written = contents.of(again)
    if written == original {
      proof contents.equal_contents_keep_tables(spacetime, original, again, written)

      // The same the other way round shows that no table was added.
      proof contents.equal_contents_keep_tables(again, written, spacetime, original)
      return text
    }
  }

  fail WriterFault { message: "what the old writer wrote doesn't read back the same" }
}

fn read_back(text: Str) -> Spacetime? {
  claim if result is some(again) { identical(again.listing, parser.parse(text)) }

  derive(parser.parse(text)) catch _ { return none }
}
