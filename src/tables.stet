// Reads the CSV files of a study, and says where they are wrong.
import csv

// A mistake in the input. `line` is none if no single line is at fault.
pub data Mistake { file: Text, line: Int?, message: Text }

pub Mistake is Shown {
  fn text(self) -> Text {
    if @line is some(line) { "{@file}:{line}: {@message}" } else { "{@file}: {@message}" }
  }
}

// These ranges are far beyond any real network's. They keep out infinities and NaN, and keep the
// conversion to per-unit values from overflowing.
pub type Signed = F64 where -1e9 <= it <= 1e9, "must be from -1e9 to 1e9"
pub type NotNegative = F64 where 0.0 <= it <= 1e9, "must be from 0 to 1e9"
pub type Positive = F64 where 1e-9 <= it <= 1e9, "must be from 1e-9 to 1e9"

// The range catches volts or a percentage that was given in place of a ratio.
pub type PerUnit = F64 where 0.5 <= it <= 1.5, "must be a ratio from 0.5 to 1.5"

// Names are compared by their bytes, so a no-break space at the end of one would make it another.
pub type NameOrEmpty = Text
  where not has_invisible_end(it), "starts or ends with an invisible character"

pub type Name = NameOrEmpty where not it.is_empty(), "can't be blank"

fn has_invisible_end(text: Str) -> Bool {
  (some(first), some(last)) = (text.chars.first(), text.chars.last()) else return false
  is_invisible(first) or is_invisible(last)
}

fn is_invisible(c: Char) -> Bool {
  c.is_space() or c is '\u{200b}'..='\u{200d}' | '\u{2060}' | '\u{feff}'
}

pub data Place { file: Str, line: Int }

pub fn Place.mistake(self, message: Str) -> Mistake {
  Mistake { file: @file, line: @line, message }
}

pub fn text_of(file: Str, take contents: List<u8>) -> Text {
  if contents.utf8() is none {
    broken = contents.split('\n').list().find_where(line => line.utf8() is none)
      else panic("no character has a line feed inside it")
    fail Mistake { file, line: broken + 1, message: "this isn't UTF-8 text" }
  }

  contents.into_text() else panic("it was checked")
}

// Calls `handle` on each row below the header, which has to have all of `columns`.
pub fn each_row(
  file: Str,
  text: Str,
  columns: [Text],
  handle: fn(Place, csv.Reader) fails Mistake,
) {
  check_quotes(file, text)
  var reader = csv.named_reader(text, ',') catch e { fail syntax_mistake(file, e) }
  reader.rename_columns(name => name.trim()) catch e { fail syntax_mistake(file, e) }
  if columns.first_where(column => not reader.names.has(column)) is some(missing) {
    fail Mistake { file, line: none, message: "there is no column called {missing}" }
  }

  while (reader.next() catch e { fail syntax_mistake(file, e) }) {
    handle(Place { file, line: reader.line }, reader)
  }
}

// CSV lets a quoted cell take in later lines, so two ditto marks would hide the rows between them.
fn check_quotes(file: Str, text: Str) {
  if not text.has('"') { return }
  for i, line in text.lines() {
    if leaves_quote_open(line) {
      message = "a quoted cell starts here, and runs past the end of the line"
      fail Mistake { file, line: i + 1, message }
    }
  }
}

// Any other stray quote is left for the reader of the whole file to explain.
fn leaves_quote_open(line: Str) -> Bool {
  if line.count("\"") % 2 == 0 { return false }
  _ = csv.rows(line, ',') catch e { return e.kind is :unclosed_quote }
  false
}

fn syntax_mistake(file: Str, error: csv.ParseError) -> Mistake {
  Mistake { file, line: error.line, message: "{error.kind.message()}" }
}

pub fn decode_row<T: csv.Csv + Owned>(place: Place, row: csv.Reader) -> T {
  row.decode<T>(csv.RecordOptions { trim_cells: true }) catch e {
    fail place.mistake("{e.column}: {e.message}")
  }
}

// Returns every row of a file whose columns are the fields of `T`. Other columns are ignored.
pub fn records<T: csv.Csv + Owned>(file: Str, text: Str) -> List<(Place, T)> {
  var found = List<(Place, T)>()
  each_row(file, text, csv.column_names<T>(), (place, row) => {
    found.push((Place { file, line: place.line }, decode_row<T>(place, row)))
  })

  found
}

// Adds a name to those that have been seen, and fails if it's there already.
pub fn add_new_name(edit seen: Set<Text>, name: Str, place: Place) {
  size = seen.size
  seen.add(name)
  if seen.size == size { fail listed_twice(name, place) }
}

pub fn listed_twice(name: Str, place: Place) -> Mistake { place.mistake("{name} is listed twice") }
