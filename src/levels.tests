import random

fn read(cells: [Text]) -> Levels? {
  tails = cells.map(cell => {
    line = "0.5,-1,7,{cell}".bytes
    line.load_be64(line.size - 8)
  })

  var reader = Reader()
  reader.read(tails)
}

test "short decimals share a scale, and take two bytes" {
  expect read(["0.417", "-2", "32.767", ".5", "3."]) == :short([417, -2000, 32767, 500, 3000], 1e3)
  expect read([]) == :short([], 1.0)
}

test "a row that doesn't fit in two bytes is kept in full" {
  expect read(["0.417", "32.768"]) == :full([0.417, 32.768])
  expect read(["9999999", "-.00001"]) == :full([9999999.0, -0.00001])
}

test "anything else is left to the plain reader" {
  cell = each("", ".", "-", "-.", "1.2.3", "1-2", "--1", "+1", " 1", "1e3", "1:", "1/", "12345678")
  expect read(["1", cell]) is none
  expect read(["1e-1234567"]) is none
}

test "whatever is read is what the text says" (seed: u64) {
  var rng = random.new(seed)
  for _ in 0..50 {
    var cells = List<Text>()
    for _ in 0..rng.between(1, 3) {
      var cell = ""
      for _ in 0..rng.below(9) {
        byte = if rng.chance(0.05) { rng.between(45, 127) } else { rng.between(45, 57) }
        cell.push_char(Char(u8(byte)))
      }

      cells.push(cell)
    }

    if read(cells) is some(found) {
      expect cells.map(cell => cell.to_float() else panic("it was read")) == found.list()
    } else {
      expect cells.any(
        cell => cell.size > 7 or cell.to_float() is none or cell.lower_ascii().has('e')
      )
    }
  }
}
