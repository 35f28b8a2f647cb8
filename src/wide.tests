import random
import ./levels { Levels }

test "each hour gets a lane with its own values, however its levels are kept" (seed: u64) {
  var rng = random.new(seed)
  shapes = rng.below(40)
  var hours = List<Hour>()
  for id in 0..rng.between(1, 40) {
    counts = List.filled_by(shapes, i => i16(100 * id - i))
    found: Levels = if rng.chance(0.8) {
      :short(counts, 4.0)
    } else {
      :full(counts.map(n => F64(n)))
    }

    hours.push(Hour { label: "", sun: F64(id), source: F64(-id), levels: found })
  }

  var ids = List<HourId>.filled_by(hours.size, id => id)
  rng.shuffle(edit ids)
  shape = rng.below(shapes + 1)
  seen = map(
    ids,
    () => Block(Year { loads: [], hours }),
    (edit block, some_hours) => {
      block.fill(hours, some_hours)
      var values = [(0.0, 0.0); width]
      for lane in 0..width {
        values[lane] = (block.source[lane], block.shapes[shape][lane])
      }

      values
    },
  )

  expect seen
    == ids.map(id => (hours[id].source, ([hours[id].sun] + hours[id].levels.list())[shape]))
}
