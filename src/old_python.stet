// Calls the old Python code in legacy/curvfile.py. old_python.py answers the port.
import glue

// A file's full contents, in a form that both languages can hold. Fractions cross as text.
pub data Contents {
  title: Text,
  coordinates: List<Text>,
  points: List<(Text, List<Text>)>,
  headers: List<Header>,
  tables: List<FullTable>,
}

pub data Header { name: Text, letters: Text, symmetries: List<Term>, identities: List<List<Term>> }

pub data Term { negates: Bool, word: Text }

pub data FullTable { tensor: Text, point: Text, nonzero: Map<List<Size>, Text> }

pub port OldPython {
  read_file(text: Str) readonly -> Contents fails glue.LibraryError
  write_file(contents: Contents) readonly -> Text fails glue.LibraryError
}
