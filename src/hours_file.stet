// Reads hours.csv in parts, on all cores, without ever holding the whole file.
import cores
import io
import ./hour_lines { Layout, padding }
import ./year { Hour }

// A buffer of this size stays in a core's cache between the read and the parse.
const buffer_bytes = 128 << 10
const most_parts = 64

// From this size, huge pages save more time than they cost memory.
const huge_page_bytes = 32 << 20

// Returns none if there's anything unusual about the file, such as a mistake or a failed read.
// `shapes` names the columns of the levels. One core runs `meanwhile`, whose result is returned
// too.
pub fn read<T: Copy + Owned>(
  path: Path,
  shapes: [Text],
  meanwhile: pure fn() -> T,
) -> (List<Hour>, T)? {
  {
    // A named pipe can only be read once, so it isn't even opened.
    if not io.stat(path)?.kind is some(:file) { return none }
    file = io.open(path)
    file.fail_if_changed(() => read_parts(file, shapes, buffer_bytes, meanwhile))
  } catch _ {
    none
  }
}

type Piece<T> = lines(List<Hour>?) | other(T)

fn read_parts<T: Copy + Owned>(
  file: io.File,
  shapes: [Text],
  least_bytes: Size,
  meanwhile: pure fn() -> T,
) -> (List<Hour>, T)? {
  var header = List<u8>(), end: Size = 0
  while end == header.size {
    if not file.read_more(header.size, edit header) { return none }
    end += header[end..].find_or_end('\n')
  }

  layout = try Layout.read(try header[..end + 1].utf8(), shapes)
  size = file.size()
  if size >= huge_page_bytes { cores.use_huge_pages() }
  part_bytes = max(least_bytes, size.ceil_div(most_parts))
  jobs = List.filled_by(1 + (size - end).ceil_div(part_bytes), job => job)
  pieces = cores.map(jobs, job => {
    if job == 0 { return Piece<T>.other(meanwhile()) }
    start = end + 1 + (job - 1) * part_bytes
    :lines(read_part(file, layout, start, start + part_bytes, least_bytes))
  })

  var hours = List<Hour>(), other: T? = none
  hours.reserve(pieces.sum(piece => if piece is :lines(some(part)) { part.size } else { 0 }))
  for piece in take pieces {
    match take piece {
      :lines(part) => hours.append(try part)
      :other(result) => other = result
    }
  }

  (hours, try other)
}

// Reads the lines that start from offset `from` up to `to`.
fn read_part(file: io.File, layout: Layout, from: Int, to: Int, room: Size) -> List<Hour>? {
  var reader = hour_lines.Reader(layout), buffer = List<u8>.filled(room + 2 * padding, 0)

  // The line that has the byte before `from` belongs to an earlier part.
  var at = from - 1
  while at < to {
    limit = buffer.size - padding
    filled = padding + file.read_at(at, edit buffer[padding..limit])
    var start: Size = padding
    while start < filled and at < to {
      end = start + buffer[start..filled].find_or_end('\n')
      if end == limit { break }
      has_cr = start < end < filled and buffer[end - 1] == '\r'
      if at >= from and not reader.add_line(buffer, start, end - Int(has_cr)) { return none }
      at += end + 1 - start
      start = end + 1
    }

    if filled < limit { break }
    if start == padding { buffer.grow_by(buffer.size, 0) }
  }

  take reader.hours
}
