// Reads any run of the lines of hours.csv, so that a large file can be read in parts on all cores.
//
// It takes only lines that it's sure of, and explains nothing. If it gives up, the file goes to
// `Year.read`, which is plainer and says what's wrong.
import csv
import masks
import ./levels { Levels, Tail }
import ./tables { Name, NotNegative, PerUnit, Signed }
import ./year { Hour }

// A buffer has this many spare bytes before and after its lines, since they're read in wide loads.
pub const padding = 64

// Where each column is. `is_run` says that the levels are side by side and in order.
pub type Layout {
  width: Size,
  label: Size,
  sun: Size,
  source: Size,
  levels: List<Size>,
  is_run: Bool,
}

// `shapes` names the columns of the levels.
pub fn Layout.read(header: Str, shapes: [Text]) -> Layout? {
  var reader = csv.named_reader(header, ',') catch _ { return none }
  reader.rename_columns(name => name.trim()) catch _ { return none }

  var columns = Map<Text, Size>(), levels = List<Size>()
  for column, name in reader.names { columns[name] = column }
  for shape in shapes { levels.push(try columns.get(shape)) }
  Layout {
    width: reader.names.size,
    label: try columns.get("hour"),
    sun: try columns.get("sun"),
    source: try columns.get("source_pu"),
    is_run: every i in 1..levels.size { levels[i] == levels[i - 1] + 1 },
    levels,
  }
}

// The hours that have been read, and scratch space for one line.
pub type Reader {
  layout: read Layout,
  pub hours: List<Hour> = [],
  tails: List<Tail>,
  picked: List<Tail>,
  numbers: levels.Reader,
  starts: List<Size> = [],
}

pub fn Reader.new(layout: Layout) -> Reader {
  Reader {
    layout,
    tails: List.filled(layout.width + 64, 0),
    picked: List.filled(if layout.is_run { 0 } else { layout.levels.size }, 0),
    numbers: levels.Reader(),
  }
}

// Reads the line at `buffer[start..end]`, which is without its ending. Returns false to give up.
pub fn Reader.add_line(edit self, buffer: [u8], start: Size, end: Size) -> Bool {
  if start == end { return true }
  found = @alike_hour(buffer, start, end) else @plain_hour(buffer, start, end)
  hour = (found else @layout.any_hour(buffer[start..end])) else return false
  @hours.push(hour)
  true
}

// For a line whose levels come last, and all look alike.
fn Reader.alike_hour(edit self, buffer: [u8], start: Size, end: Size) -> Hour? {
  first = try @layout.levels.first()
  if not @layout.is_run
      or first <= @layout.last_named()
      or first + @layout.levels.size != @layout.width {
    return none
  }

  line = buffer[start..end]
  @find_starts(line, first)
  comma = @starts[first] - 1
  found = try levels.read_alike(buffer, start + comma, end, @layout.levels.size)
  if line[..comma].any(is_odd) { return none }
  @layout.hour(column => line[@starts[column]..@starts[column + 1] - 1], found)
}

fn Layout.last_named(self) -> Size { max(@label, max(@sun, @source)) }

// Finds where a line's first cells start, and where the next would. Any that the line lacks start
// just past its end.
fn Reader.find_starts(edit self, line: [u8], cells: Size) {
  var at: Size = 0
  @starts.clear()
  for _ in 0..cells {
    @starts.push(at)
    if at <= line.size { at += line[at..].find_or_end(',') + 1 }
  }

  @starts.push(at)
}

// Whether a byte needs the CSV reader.
inline fn is_odd(byte: u8) -> Bool { (byte == '"') | (byte == '\r') | (byte >= 128) }

// For a line that is ASCII with no quotes, and has only short decimals for levels.
fn Reader.plain_hour(edit self, buffer: [u8], start: Size, end: Size) -> Hour? {
  if find_tails(buffer, start, end, edit @tails) != @layout.width { return none }

  line = buffer[start..end]
  @find_starts(line, @layout.last_named() + 1)
  if @starts[1] <= 8 { @tails[0] = after_comma(@tails[0], @starts[1] - 1) }

  found = if @layout.is_run {
    first = @layout.levels.first() else 0
    @numbers.read(@tails[first..first + @layout.levels.size])
  } else {
    for i, column in @layout.levels { @picked[i] = @tails[column] }
    @numbers.read(@picked)
  }

  @layout.hour(column => line[@starts[column]..@starts[column + 1] - 1], try found)
}

// Puts a comma before a line's first cell, like the one that every other cell has.
fn after_comma(tail: Tail, cell_size: Int) -> Tail {
  unit = u64(1) << (8 * cell_size)
  (tail & (unit - 1)) | (unit * ',')
}

// Finds the tail of each of a line's cells, and returns how many there are. Returns none if they
// won't fit, or if the line has a quote, a CR or anything but ASCII.
simd fn find_tails(buffer: [u8], start: Size, end: Size, edit tails: [Tail]) -> Size? {
  require padding <= start <= end <= buffer.size - padding

  var count: Size = 0
  for at in start..end by 64 {
    // A tail starts 8 bytes before its comma, and a step with no comma left looks at byte 64.
    window = buffer[at - 8..at + 64]
    inside = if end - at < 64 { (u64(1) << (end - at)) - 1 } else { u64.max_value() }
    odd = masks.bitmask_x64(k => is_odd(window[k + 8]))
    if (odd & inside) != 0 or count + 64 >= tails.size { return none }
    var commas = masks.bitmask_x64(k => window[k + 8] == ',') & inside
    found = commas.count_ones()
    edit out = tails[count..count + 64]
    for batch in 0..16 {
      for k in 0..4 {
        out[4 * batch + k] = window.load_be64(masks.first_set_bit(commas))
        commas = masks.clear_first_set_bit(commas)
      }

      if commas == 0 { break }
    }

    count += found
  }

  if count >= tails.size { return none }
  tails[count] = buffer.load_be64(end - 8)
  count + 1
}

// For any other line that is a whole row.
fn Layout.any_hour(self, line: [u8]) -> Hour? {
  var reader = csv.reader_with_blank_lines(try line.utf8(), ',')
  _ = reader.next() catch _ { return none }
  if reader.row.size != @width { return none }

  var values = List<F64>()
  values.reserve(@levels.size)
  for column in @levels {
    values.push(try Signed.of(try reader.row[column].trim().to_float()))
  }

  @hour(column => reader.row[column].bytes, :full(values))
}

const blanks = ascii_set(" \t")

inline fn Layout.hour(self, cell: fn(Size) -> [u8], take found: Levels) -> Hour? {
  Hour {
    label: try Name.of(try cell(@label).trim_chars(blanks).utf8()),
    sun: try NotNegative.of(try cell(@sun).trim_chars(blanks).to_float()),
    source: try PerUnit.of(try cell(@source).trim_chars(blanks).to_float()),
    levels: found,
  }
}
