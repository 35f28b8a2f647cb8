// The hours that are modeled: sunshine, the substation's voltage and the loads.
import csv
import ./grid { Grid, NodeId }
import ./levels { Levels }
import ./tables { Mistake, Name, NotNegative, PerUnit, Place, Signed }

// How many hours are solved side by side. Eight F64s fill an AVX-512 register, or two of AVX2's.
pub const lanes = 8

pub type Lane = Int where 0 <= it < lanes

// One number for each lane.
pub type Row = [F64; lanes]

// A position in `Year.hours`.
pub type HourId = Size

// The hour that each lane solves.
pub type Group = [HourId; lanes]

// In each hour, a load draws its kW and kvar times that hour's value of its shape. Shape 0 is the
// sun, and shape n is the hour's level n - 1.
pub data Load { node: NodeId, kw: F64, kvar: F64, shape: Size }

// `sun` is the kW that each approved kW produces, and `source` is the substation's voltage.
pub data Hour { label: Text, sun: F64, source: F64, levels: Levels }

pub data Year { loads: List<Load>, hours: List<Hour> }

// The values of a group of hours, laid out for the solver.
pub data Block { sun: Row, source: Row, shapes: List<Row> }

data LoadRow { node: Name, kw: Signed, kvar: Signed, shape: Name }
LoadRow is csv.Csv

data HourRow { hour: Name, sun: NotNegative, source_pu: PerUnit }
HourRow is csv.Csv

// Reads the contents of loads.csv and hours.csv.
pub fn Year.read(network: Grid, loads_text: Str, hours_text: Str) -> Year {
  listed = LoadTable.read(loads_text)
  loads = listed.connect(network)
  Year { loads, hours: read_hours(hours_text, listed.shapes()) }
}

// Returns none unless the hours pass the checks that `read_hours` makes across rows.
pub fn Year.of(take loads: List<Load>, take hours: List<Hour>) -> Year? {
  is_rising = every i in 1..hours.size { hours[i - 1].label < hours[i].label }
  are_distinct = is_rising or Set.of(hours.map(hour => hour.label)).size == hours.size
  if are_distinct and hours.any(hour => hour.sun > 0.0) { Year { loads, hours } } else { none }
}

// The rows of loads.csv, which say what to read from hours.csv even before there's a network.
pub type LoadTable { rows: List<(Place, LoadRow)>, shape_of: List<Size>, names: List<Text> }

pub fn LoadTable.read(text: Str) -> LoadTable {
  rows = tables.records<LoadRow>("loads.csv", text)
  var shapes = Map<Text, Size>(), shape_of = List<Size>()
  shapes["sun"] = 0
  for (_, row) in rows {
    next_shape = shapes.size
    shape_of.push(shapes.get_or_insert(row.shape, next_shape))
  }

  LoadTable { rows, shape_of, names: shapes.keys() }
}

// The column of hours.csv for each level.
pub fn LoadTable.shapes(self) -> [Text] { @names[1..] }

pub fn LoadTable.connect(self, network: Grid) -> List<Load> {
  List.filled_by(@rows.size, i => {
    (place, row) = @rows[i]
    Load {
      node: network.connection(row.node, place),
      kw: row.kw,
      kvar: row.kvar,
      shape: @shape_of[i],
    }
  })
}

pub fn read_hours(text: Str, shapes: [Text]) -> List<Hour> {
  var hours = List<Hour>(), labels = Set<Text>(), columns = List<Int>()
  tables.each_row("hours.csv", text, csv.column_names<HourRow>() + shapes, (place, reader) => {
    // Metered loads can have thousands of shapes, so their columns are only looked for once.
    if hours.is_empty() {
      columns = shapes.map(shape => reader.names.find(shape) else panic("each_row checked it"))
    }

    row = tables.decode_row<HourRow>(place, reader)
    tables.add_new_name(edit labels, row.hour, place)
    values = columns.map(column => shape_value(reader.row[column], reader.names[column], place))
    hours.push(Hour { label: row.hour, sun: row.sun, source: row.source_pu, levels: :full(values) })
  })

  // Any amount of solar would pass a study that has no sunshine.
  if not hours.any(hour => hour.sun > 0.0) {
    fail Mistake { file: "hours.csv", line: none, message: "no hour has any sun" }
  }

  hours
}

fn shape_value(cell: Str, shape: Str, place: Place) -> F64 {
  if cell.trim().to_float() is some(number) and Signed.of(number) is some(value) { return value }
  fail place.mistake("{shape}: must be a number from -1e9 to 1e9")
}

// The hours that have sun, brightest first, since those are the likeliest to break a limit.
pub fn Year.sunny_hours(self) -> List<HourId> {
  claim every id in result { @is_sunny(id) }
  claim every id in 0..@hours.size { not @is_sunny(id) or result.has(id) }

  @hour_ids().filter(id => @hours[id].sun > 0.0).sorted_by(id => -@hours[id].sun)
}

// The other hours, in which new solar makes no difference.
pub fn Year.dark_hours(self) -> List<HourId> {
  claim every id in result { id < @hours.size and not @is_sunny(id) }
  claim every id in 0..@hours.size { @is_sunny(id) or result.has(id) }

  @hour_ids().filter(id => not @hours[id].sun > 0.0)
}

pub spec fn Year.is_sunny(self, id: Int) -> Bool { 0 <= id < @hours.size and @hours[id].sun > 0.0 }

// Leaves out the hours that repeat an earlier one's values, as in a year made of typical days.
// Returns the others brightest first.
pub fn Year.without_repeats(self, ids: [HourId]) -> List<HourId> {
  claim every id in ids { result.any(kept => @are_alike(kept, id)) }

  var in_order = copy ids, kept = List<HourId>()
  in_order.sort_with((id, other) => @hours[id].is_before(@hours[other]))
  for id in in_order {
    hour = @hours[id]
    if not (kept.last() is some(last) and hour.repeats(@hours[last])) { kept.push(id) }
  }

  kept
}

fn Hour.is_before(self, other: Hour) -> Bool {
  if @sun != other.sun { return @sun > other.sun }
  if @source != other.source { return @source < other.source }
  @levels.is_before(other.levels)
}

fn Hour.repeats(self, other: Hour) -> Bool {
  @sun.bits() == other.sun.bits()
    and @source.bits() == other.source.bits()
    and @levels.is_copy_of(other.levels)
}

// The two hours differ in nothing that the solver is given.
pub spec fn Year.are_alike(self, id: Int, other_id: Int) -> Bool {
  (some(hour), some(other)) = (@hours.get(id), @hours.get(other_id)) else return false
  identical(hour.sun, other.sun)
    and identical(hour.source, other.source)
    and every i: Int { identical(hour.levels.at(i), other.levels.at(i)) }
}

fn Year.hour_ids(self) -> List<HourId> { List<HourId>.filled_by(@hours.size, id => id) }

// Two made-up hours, with the least and the most of each value in some real ones.
pub fn Year.span(self, hours: [HourId]) -> (Hour, Hour) {
  var least = copy @hours[hours[0]], most = copy least
  for id in hours[1..] {
    hour = @hours[id]
    (least.sun, most.sun) = (min(least.sun, hour.sun), max(most.sun, hour.sun))
    (least.source, most.source) = (min(least.source, hour.source), max(most.source, hour.source))
    levels.widen(edit least.levels, edit most.levels, hour.levels)
  }

  (least, most)
}

pub fn groups(hours: [HourId]) -> List<Group> {
  claim are_grouped(hours, result)

  List.filled_by(hours.size.ceil_div(lanes), i => group(hours[i * lanes..].first_items(lanes)))
}

// Each of the hours has a lane, and no other hour does.
pub spec fn are_grouped(hours: [HourId], all: [Group]) -> Bool {
  (every id in hours { all.any(ids => ids.has(id)) }) and every ids in all {
    every id in ids { hours.has(id) }
  }
}

// If there are fewer hours than lanes, the last one is repeated in the spare lanes.
pub fn group(hours: [HourId]) -> Group {
  require 1 <= hours.size <= lanes
  claim every lane, id in result { id == hours[min(lane, hours.size - 1)] }

  var filled: Group = [hours[hours.size - 1]; lanes]
  for lane, id in hours { filled[lane] = id }
  filled
}

pub spec fn Hour.shape(self, shape: Size) -> F64 {
  if shape == 0 { @sun } else { @levels.at(shape - 1) }
}

// A lane has this hour's values, and no other's.
pub spec fn Block.holds(self, lane: Lane, hour: Hour) -> Bool {
  identical(@sun[lane], hour.sun)
    and identical(@source[lane], hour.source)
    and hour.levels.size() < @shapes.size
    and every shape, row in @shapes { identical(row[lane], hour.shape(shape)) }
}

pub fn Year.block(self, hours: Group) -> Block {
  claim every lane, id in hours { id < @hours.size and result.holds(lane, @hours[id]) }

  var sun: Row = [0.0; lanes], source: Row = [0.0; lanes]
  var shapes = List<Row>.filled(@hours[hours[0]].levels.size() + 1, sun)
  for lane, id in hours {
    invariant every shape in 1..shapes.size {
      every k in 0..lanes {
        identical(shapes[shape][k], if k < lane { @hours[hours[k]].shape(shape) } else { 0.0 })
      }
    }

    hour = @hours[id]
    (sun[lane], source[lane]) = (hour.sun, hour.source)
    spec before = shapes
    for i, level in hour.levels.list() {
      invariant i < shapes.size and shapes.size == before.size

      shapes[i + 1][lane] = level
    }
  }

  shapes[0] = sun
  Block { sun, source, shapes }
}
