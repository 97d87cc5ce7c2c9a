// Reads and writes the rows of a CSV file, and says where a mistake is.
import csv
import io
import ./sources { File, Sources }

// Something wrong with a file, in words for the supervisor.
pub data Problem { message: Text }

pub fn problem(error: io.Error) -> Problem { Problem { message: "{error.unquoted()}" } }

// Something wrong with the row that's being read.
pub data BadRow { reason: Text }

// Passes `handle` each row of the file. It may lack the `optional` columns.
pub fn each_row<T: csv.Csv + Owned>(
  folder: Path,
  file: File,
  edit seen: Sources,
  optional: [Str] = [],
  handle: fn(T) fails BadRow,
) {
  text = io.read_text(file.path(folder)) catch e { fail problem(e) }
  seen.record_read(file, text.bytes)
  parse(text, optional, handle) catch e { fail Problem { message: "{file.name}: {e.message}" } }
}

// Whether the file has a sound header without this column. Its rows aren't looked at.
pub fn lacks_column(folder: Path, file: File, column: Str) -> Bool {
  text = io.read_text(file.path(folder)) catch e { fail problem(e) }
  reader = read_header(text) catch _ { return false }
  not reader.names.has(column)
}

fn read_header(text: Str) -> csv.Reader {
  var reader = csv.named_reader(text, ',')
  reader.rename_columns(column => column.trim().lower_ascii())
  reader
}

fn parse<T: csv.Csv + Owned>(text: Str, optional: [Str], handle: fn(T) fails BadRow) {
  {
    var reader = read_header(text)

    // Without this, a file that's empty or isn't CSV would pass for one with no rows.
    for column in csv.column_names<T>() {
      if not reader.names.has(column) and not optional.has(column) {
        fail Problem { message: "line {reader.line}: the header has no column called {column}" }
      }
    }

    while reader.next() {
      row = reader.decode<T>(csv.RecordOptions { trim_cells: true })
      handle(row) catch e { fail Problem { message: "line {reader.line}: {e.reason}" } }
    }
  } catch e {
    fail match e {
      Problem(found) => found
      csv.ParseError(error) => Problem { message: "{error}" }
      csv.RecordError(error) => Problem { message: "{error}" }
    }
  }
}

// Starts a file with its header. No row may have a value for one of the `unused` columns.
pub fn writer<T: csv.Csv>(unused: [Str]) -> csv.Writer {
  columns = csv.column_names<T>().filter(column => not unused.has(column))
  var out = csv.Writer.for_programs(',')
  out.write_row(columns)
  out.use_header(columns)
  out
}
