// What the two files have in common: their header, their quotes and their amounts.
import csv
import ../amounts { has_extra_places }

pub data BadInput { message: Text }

pub BadInput is Shown {
  fn text(self) -> Text { @message }
}

pub const trimming_cells = csv.RecordOptions { trim_cells: true }

// How many rows a file has after its header, by the CSV library's own definition.
pub spec fn row_count(text: Str) -> Int { csv.table_of(csv.without_bom(text, true), ',').size - 1 }

pub spec fn rows_left(reader: csv.Reader) -> Int { csv.table_of(reader.remaining(), ',').size }

// Returns the first line that has an odd number of quotes, and its number. A lone CR ends a line
// here, since CSV allows one inside quotes and editors show it as a line end. But it doesn't add to
// the number, which is the one that the CSV reader would give.
fn first_unpaired_line(text: Str) -> (Int, Str)? {
  for at, line in text.lines() {
    if line.split('\r').first_where(part => part.count("\"") % 2 == 1) is some(part) {
      return (at + 1, part)
    }
  }

  none
}

// Whether a line that starts outside quotes is valid CSV up to its end, and ends inside them.
fn ends_inside_quotes(line: Str) -> Bool {
  _ = csv.rows(line, ',') catch e { return e.kind is :unclosed_quote }
  false
}

// CSV takes all that's between two stray quotes, such as ditto marks, for one cell, which would
// hide the rows there. Only the first line with an unpaired quote has to be looked at:
// - The quotes in a valid cell come in pairs. So each line before that one ends outside quotes, or
//   else isn't valid, and the reader will refuse the file there.
// - If that line doesn't end inside quotes, it has a misplaced one. The reader will refuse the file
//   for that, in its own words, so no later line is ever read.
fn refuse_cells_over_lines(text: Str) {
  if first_unpaired_line(text) is some((number, line)) and ends_inside_quotes(line) {
    fail BadInput {
      message: "line {number}: a quote isn't closed on this line, "
        + "and a cell can't run over more than one, so look for a stray quotation mark",
    }
  }
}

// Returns a reader whose header has all of T's columns, in any order and any case.
pub fn open_table<T: csv.Csv>(text: Str) -> csv.Reader {
  claim if succeeds { result.separator_byte() == ',' and not result.is_exact() }
  claim if succeeds { rows_left(result) == max(row_count(text), 0) }

  refuse_cells_over_lines(text)
  var reader = csv.named_reader(text, ',')
  proof csv.table_splits_at_first_record(reader.names, csv.without_bom(text, true), ',')
  reader.rename_columns(name => name.trim().lower_ascii())
  for column in csv.column_names<T>() {
    if not reader.names.has(column) { fail BadInput { message: "there's no column \"{column}\"" } }
  }

  reader
}

pub fn refuse_extra_places(reader: csv.Reader, columns: [Str]) {
  for column in columns {
    if has_extra_places(reader.get(column) else panic("the row was just decoded")) {
      fail csv.RecordError {
        column,
        line: reader.line,
        message: "must be a number with at most 2 decimal places",
      }
    }
  }
}
