import random
import system { FakeDisk }
import ./year

with Fs, Disk, FileInfo, FileControl = FakeDisk.new()

// What a caller can see of an hour, however its levels are kept.
fn facts(hours: [Hour]) -> List<(Text, F64, F64, List<F64>)> {
  hours.map(hour => (hour.label, hour.sun, hour.source, hour.levels.list()))
}

fn read_in_parts(text: Str, shapes: [Text], part_bytes: Size) -> List<Hour>? {
  io.save("hours.csv", text)
  (hours, other) = try read_parts(io.open("hours.csv"), shapes, part_bytes, () => 7)
  expect other == 7
  hours
}

test "the usual ways to write the file are read, wherever its parts end" {
  text = each(
    "hour,sun,source_pu,a,b\nnoon,1,1.02,0.25,-3\nnight,0,1,7,.5\n",
    "\u{feff}hour, sun, source_pu, a, b\r\n noon, 1, 1.02, 0.25, -3\r\n\r\nnight,0,1,7,.5",
    "b,note,a,source_pu,sun,hour\n-3,été,0.25,1.02,1e0,noon\n\n.5,,7,1,0,night\n\n",
    "\"hour\",sun,source_pu,a,b\n\"noon\",1,1.02,2.5e-1,-3\n\"night\",0,1,7,0.500000000\n",
  )

  hours = read_in_parts(text, ["a", "b"], each(1, 2, 7, 20, 1000)) else panic("it's valid")
  expect facts(hours) == [("noon", 1.0, 1.02, [0.25, -3.0]), ("night", 0.0, 1.0, [7.0, 0.5])]
}

test "a file that's missing is left to the plain reader" {
  expect read("nowhere.csv", [], () => 7) is none
}

const odd_cells = [
  "", " ", "x", "-", "1e10", "-1", " 1", "\"1\"", "\"1\n\"", "1\r", "1,1", "é", "\n",
]

test "whatever is read is what the plain reader finds" (seed: u64) {
  var rng = random.new(seed)
  shapes = List.filled_by(rng.below(30), i => "s{i}")
  var names: List<Text> = shapes + ["hour", "sun", "source_pu", "other"]
  if rng.chance(0.5) { rng.shuffle(edit names) }

  is_even = rng.chance(0.5)
  ending = if rng.chance(0.5) { "\n" } else { "\r\n" }
  var text = names.join(","), is_odd = false
  for row in 0..rng.between(1, 6) {
    var cells = List<Text>()
    for name in names {
      if rng.chance(0.005) {
        is_odd = true
        cells.push(odd_cells[rng.below(odd_cells.size)])
      } else if name == "hour" {
        cells.push("h{row}")
      } else if name == "sun" or name == "source_pu" {
        cells.push((0.6 + 0.8 * rng.float()).to_fixed(rng.below(5)))
      } else if is_even {
        cells.push((9.0 * rng.float()).to_fixed(2))
      } else {
        cells.push((40.0 * rng.float() - 5.0).to_fixed(rng.below(4)))
      }
    }

    text.add("{ending}{cells.join(",")}")
  }

  if rng.chance(0.5) { text.add(ending) }
  if read_in_parts(text, shapes, rng.between(1, 400)) is some(hours) {
    // The checks across rows come later, in `Year.of`.
    if year.Year.of([], hours) is not none {
      expect facts(hours) == facts(year.read_hours(text, shapes))
    }
  } else {
    expect is_odd
  }
}
