import random

fn read(cells: [Text]) -> Levels? {
  tails = cells.map(cell => {
    line = "0.5,-1,7,{cell}".bytes
    line.load_be64(line.size - 8)
  })

  var reader = Reader()
  reader.read(tails)
}

test "short decimals share a scale, and take two bytes" {
  expect read(["0.417", "-2", "32.767", ".5", "3."]) == :short([417, -2000, 32767, 500, 3000], 1e3)
  expect read([]) == :short([], 1.0)
}

test "a row that doesn't fit in two bytes is kept in full" {
  expect read(["0.417", "32.768"]) == :full([0.417, 32.768])
  expect read(["9999999", "-.00001"]) == :full([9999999.0, -0.00001])
}

test "anything else is left to the plain reader" {
  cell = each("", ".", "-", "-.", "1.2.3", "1-2", "--1", "+1", " 1", "1e3", "1:", "1/", "12345678")
  expect read(["1", cell]) is none
  expect read(["1e-1234567"]) is none
}

test "whatever is read is what the text says" (seed: u64) {
  var rng = random.new(seed)
  for _ in 0..50 {
    var cells = List<Text>()
    for _ in 0..rng.between(1, 3) {
      var cell = ""
      for _ in 0..rng.below(9) {
        byte = if rng.chance(0.05) { rng.between(45, 127) } else { rng.between(45, 57) }
        cell.push_char(Char(u8(byte)))
      }

      cells.push(cell)
    }

    if read(cells) is some(found) {
      expect cells.map(cell => cell.to_float() else panic("it was read")) == found.list()
    } else {
      expect cells.any(
        cell => cell.size > 7 or cell.to_float() is none or cell.lower_ascii().has('e')
      )
    }
  }
}

fn read_line(cells: [Text]) -> Levels? {
  line = "12345678,{cells.join(",")}".bytes
  read_alike(line, 8, line.size, cells.size)
}

test "cells that look alike are read in one go, unless any byte is out of place" (seed: u64) {
  var rng = random.new(seed)
  places = rng.between(1, 4)
  cells = List.filled_by(rng.between(16, 40), _ => (3.2 * rng.float()).to_fixed(places))
  expect read_line(cells)?.list() == cells.map(cell => cell.to_float() else panic("it's a number"))

  var bytes = copy "12345678,{cells.join(",")}".bytes
  bytes[rng.between(8, bytes.size - 1)] =
    u8(if rng.chance(0.5) { rng.between(43, 58) } else { rng.below(256) })
  if read_alike(bytes, 8, bytes.size, cells.size) is some(found) {
    expect bytes[8] == ','
    expect bytes[9..].split(',').map(cell => cell.to_float() else panic("it was read"))
      == found.list()
  }
}

test "cells that look alike still have to be numbers that fit" {
  expect read_line(List<Text>.filled(16, "32.767")) == :short(List.filled(16, 32767), 1e3)
  expect read_line(List<Text>.filled(16, each("32.768", "98.304", ".", "", "1e.", "123.456")))
    is none
}
