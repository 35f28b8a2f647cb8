// The value of each load shape in one hour, and a quick way to read them.
//
// Metered loads have thousands of these in every hour, nearly always short decimals such as 0.417.
// Those are read side by side in lanes, and kept in two bytes each.

// A short level is its count divided by `scale`, a power of ten. Both are exact and a division is
// correctly rounded, so that gives the very number that the text does.
pub type Levels = short(counts: List<i16>, scale: F64) | full(List<F64>)

pub fn Levels.size(self) -> Size {
  match self {
    :short(counts, _) => counts.size
    :full(values) => values.size
  }
}

// A level that the hour doesn't have counts as 0.
pub spec fn Levels.at(self, i: Int) -> F64 {
  match self {
    :short(counts, scale) => if 0 <= i < counts.size { F64(counts[i]) / scale } else { 0.0 }
    :full(values) => values.get(i) else 0.0
  }
}

pub fn Levels.list(self) -> List<F64> {
  claim result.size == @size() and every i, level in result { identical(level, @at(i)) }

  match self {
    :short(counts, scale) => counts.map(count => F64(count) / scale)
    :full(values) => values
  }
}

// Whether they have the same values to the last bit, and keep them in the same way.
pub fn Levels.is_copy_of(self, other: Levels) -> Bool {
  claim if result {
    every i: Int { identical(@at(i), other.at(i)) }
  }

  match (self, other) {
    (:short(counts, scale), :short(others, other_scale)) => {
      counts == others and scale.bits() == other_scale.bits()
    }
    (:full(values), :full(others)) => {
      values.size == others.size and every i, value in values { value.bits() == others[i].bits() }
    }
    else => false
  }
}

// An order that brings copies together, and has no other meaning.
pub fn Levels.is_before(self, other: Levels) -> Bool {
  match (self, other) {
    (:short(counts, scale), :short(others, other_scale)) => {
      if scale == other_scale { counts < others } else { scale < other_scale }
    }
    (:full(values), :full(others)) => values < others
    else => self is :short(..)
  }
}

// Widens the range of each level, so that it covers `other`'s.
pub simd fn widen(edit least: Levels, edit most: Levels, other: Levels) {
  if other is :short(counts, scale)
      and edit least is :short(lows, low_scale)
      and edit most is :short(highs, high_scale)
      and scale == low_scale
      and scale == high_scale {
    widen_items(edit lows, edit highs, counts)
  } else {
    if least is :short(..) { least = :full(least.list()) }
    if most is :short(..) { most = :full(most.list()) }
    if edit least is :full(lows) and edit most is :full(highs) {
      if other is :full(values) {
        widen_items(edit lows, edit highs, values)
      } else {
        widen_items(edit lows, edit highs, other.list())
      }
    }
  }
}

inline fn widen_items<T: Ordered + Plain>(edit lows: [T], edit highs: [T], values: [T]) {
  require lows.size == values.size, highs.size == values.size

  for i, value in values {
    lows[i] = if value < lows[i] { value } else { lows[i] }
    highs[i] = if value > highs[i] { value } else { highs[i] }
  }
}

// The eight bytes that end where a cell does, with the cell's last byte lowest.
pub type Tail = u64

// How many cells are read side by side.
const width = 16

type Words = [u64; width]
type Halves = [u32; width]

// Some cells' digits as whole numbers, and how many of them follow the point.
data Decimals { digits: [F32; width], places: Halves }

// Holds scratch space for one row.
pub type Reader { decimals: List<Decimals> }

pub fn Reader.new() -> Reader { Reader { decimals: [] } }

// Returns none unless every cell is a plain decimal of up to seven bytes, after a comma.
pub fn Reader.read(edit self, cells: [Tail]) -> Levels? {
  if not split_row(cells, edit @decimals) { return none }
  shortened(@decimals, cells.size) else :full(divided(@decimals, cells.size))
}

const each_byte: u64 = 0x0101_0101_0101_0101

// The tail of the cell "0", which fills spare lanes.
const zero_cell: Tail = 0x2c30

inline fn lowest_bit(bits: u64) -> u64 { bits & (0 -% bits) }

// Every byte that's 1 in `ones` becomes 0xff.
inline fn whole_bytes(ones: u64) -> u64 { (ones <<% 8) -% ones }

simd fn split_row(cells: [Tail], edit decimals: List<Decimals>) -> Bool {
  var faults: Words = [0; width]
  decimals.clear()
  for at in 0..cells.size by width {
    var tails: Words = [zero_cell; width]
    if at + width <= cells.size {
      for k in 0..width { tails[k] = cells[at + k] }
    } else {
      for k in 0..width { tails[k] = cells.get(at + k) else zero_cell }
    }

    decimals.push(split(tails, edit faults))
  }

  faults.all(fault => fault == 0)
}

// This is bit arithmetic on the bytes of a word, so it's meant to wrap. Once '0' is taken away by
// an exclusive or, a digit is its value, and a comma, a minus and a point are 0x1c, 0x1d and 0x1e.
inline fn split(tails: Words, edit faults: Words) -> Decimals {
  var singles: Words = [0; width], points: Words = [0; width]
  for k in 0..width {
    word = tails[k] ^ (each_byte * '0')
    marks = (word >> 4) & each_byte

    // The number stops at a comma, or at a minus that follows one.
    stop = lowest_bit(marks & ~(word >> 1))
    sign = word & stop
    comma = (stop ^ sign) | (sign <<% 8)
    point = lowest_bit(marks & (stop -% 1))
    punctuation = (word ^ (each_byte * 0x1c)) & whole_bytes(stop | comma | point)

    number = word & (stop -% 1)
    fraction = point -% 1
    digits = (number & fraction) | ((number >> 8) & ~fraction)
    not_digits = (digits | (digits +% (each_byte * 6))) & (each_byte * 0xf0)
    no_comma = (comma -% 1) >> 63
    no_digit = (stop | ((stop >> 8) & point)) & 1
    faults[k] |= (punctuation ^ (sign | (point <<% 1))) | not_digits | no_comma | no_digit

    // There are at most seven digits, so the top bit is free for the sign.
    singles[k] = digits | ((0 -% sign) & (1 << 63))
    points[k] = point
  }

  var digits = [F32(0); width], places: Halves = [0; width]
  for k in 0..width {
    (high, low) = (u32.wrap(singles[k] >> 32), u32.wrap(singles[k]))
    size = F32(i32.wrap(four_digits(high & 0xff_ffff) *% 10_000 +% four_digits(low)))
    digits[k] = if high >> 31 == 0 { size } else { -size }

    // The product's top byte is the position of the point's.
    (far, near) = (u32.wrap(points[k] >> 32), u32.wrap(points[k]))
    places[k] = (far *% 0x0405_0607 +% near *% 0x0001_0203) >> 24
  }

  Decimals { digits, places }
}

// Joins four digits that have a byte each, with the last one lowest.
inline fn four_digits(singles: u32) -> u32 {
  pairs = ((singles >> 8) *% 10 +% singles) & 0x00ff_00ff
  (pairs >> 16) *% 100 +% (pairs & 0xffff)
}

// Reads cells that all look alike, as they do when a program prints a fixed number of places. Each
// has a comma and up to five digits, with the point in the same place. They end at `buffer[end]`,
// and at least eight bytes come before them. Returns none for any other cells.
pub simd fn read_alike(buffer: [u8], start: Size, end: Size, cells: Size) -> Levels? {
  require 8 <= start <= end <= buffer.size

  if cells < width or (end - start) % cells != 0 { return none }
  stride = (end - start) / cells
  if not 3 <= stride <= 7 { return none }
  places = stride - 1 - (try buffer[start..start + stride].find('.'))
  if places == stride - 1 { return none }

  // What's left after an exclusive or with the pattern has to be 0 to 9 for a digit, and else 0.
  (comma, point) = (u64(1) << (8 * stride - 8), u64(1) << (8 * places))
  used = (comma << 8) - 1
  digit_bytes = (each_byte & used) - comma - point
  pattern = digit_bytes * '0' + comma * ',' + point * '.'
  headroom = digit_bytes * 6 + (comma + point) * 15

  var counts = List<i16>.filled(cells, 0), faults: Words = [0; width], largest: Halves = [0; width]
  for next in 0..cells by width {
    // The last cells may overlap the ones before, so that no lane is spare.
    first = min(next, cells - width)
    at = start + (first + 1) * stride - 8
    window = buffer[at..at + (width - 1) * stride + 8]
    var singles: Words = [0; width]
    for k in 0..width { singles[k] = window.load_be64(k * stride) }
    for k in 0..width {
      word = (singles[k] & used) ^ pattern
      faults[k] |= word | (word +% headroom)
      singles[k] = (word & (point - 1)) | ((word >> 8) & ~(point - 1))
    }

    edit out = counts[first..first + width]
    for k in 0..width {
      count = u32.wrap(singles[k] >> 32) *% 10_000 +% four_digits(u32.wrap(singles[k]))
      largest[k] = max(largest[k], count)
      out[k] = i16.wrap(count)
    }
  }

  var fault: u64 = 0
  for k in 0..width {
    fault |= (faults[k] & (each_byte * 0xf0)) | u64(largest[k] >> 15)
  }

  if fault == 0 { :short(counts, F64(powers_of_ten[places])) } else { none }
}

const powers_of_ten: [F32; 8] = [1.0, 1e1, 1e2, 1e3, 1e4, 1e5, 1e6, 1e7]

// Gives every number as many places as the one with the most, or returns none if one doesn't then
// fit in two bytes. A product that fits is exact.
simd fn shortened(decimals: [Decimals], size: Size) -> Levels? {
  var most_in_lane: Halves = [0; width]
  for some_cells in decimals {
    for k in 0..width { most_in_lane[k] = max(most_in_lane[k], some_cells.places[k]) }
  }

  var most: u32 = 0
  for k in 0..width { most = max(most, most_in_lane[k]) }

  var counts = List<i16>(), misfits: Halves = [0; width]
  counts.reserve(decimals.size * width)
  for some_cells in decimals {
    var row = [i16(0); width]
    for k in 0..width {
      count = some_cells.digits[k] * powers_of_ten[Int((most -% some_cells.places[k]) & 7)]
      misfits[k] |= if count.abs() <= 32767.0 { 0 } else { 1 }
      row[k] = i16(count.to_int_clamped(-32767, 32767))
    }

    counts.extend(row)
  }

  if misfits.any(misfit => misfit != 0) { return none }
  counts.truncate(size)
  :short(counts, F64(powers_of_ten[Int(most)]))
}

fn divided(decimals: [Decimals], size: Size) -> List<F64> {
  List.filled_by(size, i => {
    some_cells = decimals[i / width]
    F64(some_cells.digits[i % width]) / F64(powers_of_ten[Int(some_cells.places[i % width])])
  })
}
