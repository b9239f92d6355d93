import math { tau }
import random
import ./geometry { Point, point }
import ./samples { slab_of }

const unloaded = """
  corner 0 0 fixed  # The wall.
  corner 4 0 free
  corner 0 4 simple

  bottom 30 20
  top 15 0

  """

const loaded = unloaded + """
  uniform 2.5
  point 10 at 1 1.5
  line 3 from 0 1 to 2 1
  patch 4 from 2 0 to 1 2
  """

fn refusal(text: Str) -> Text {
  _ = parse(text) catch e { return "{e.line else 0}: {e.message}" }
  "accepted"
}

test "every kind of line is read" {
  slab = parse(each(loaded, "\u{FEFF}" + loaded.replace("\n", "\r\n")))
  expect slab.outline.corners() == [point(0.0, 0.0), point(4.0, 0.0), point(0.0, 4.0)]
  expect slab.outline.edges.map(edge => edge.support) == [:fixed, :free, :simple]
  expect slab.steel.bottom == Strength { x: 30.0, y: 20.0 }
  expect slab.steel.top == Strength { x: 15.0, y: 0.0 }
  expect slab.loads[1] is :point(force, at) and force == 10.0 and at.point() == point(1.0, 1.5)
  expect slab.loads.map(load => load.force(slab.outline)) == [20.0, 10.0, 6.0, 8.0]
  expect slab.total_load() == 44.0
}

fn refusal_of_line(line: Str) -> Text { refusal(unloaded + line) }

test refusal_of_line {
  "snow 1"                  => "7: \"snow\" isn't one of: corner, bottom, top, uniform, point, line, patch, column, wall"
  "point 1 2 3"             => "7: expected \"point P at X Y\""
  "uniform 1,5"             => "7: expected a number, but found \"1,5\""
  "uniform NaN"             => "7: expected a number, but found \"NaN\""
  "uniform -1"              => "7: a load acts downward, and must be from 1e-6 to 1e9"
  "top -1 1"                => "7: a bending strength must be 0, or from 1e-6 to 1e9"
  "top 1 1"                 => "7: \"top\" was already given"
  "corner 1e30 0 free"      => "7: a coordinate must be from -10000 to 10000 m"
  "corner -1 2 pinned"      => "7: a support is free, simple or fixed, and not \"pinned\""
  "corner 1 2 free"         => "7: the outline isn't convex here"
  "corner 0 0 free"         => "7: this corner was already given"
  "point 1 at 2 2.001415"   => "7: this load reaches off the slab"
  "patch 1 from 0 3 to 3 0" => "7: this load reaches off the slab"
  "patch 1 from 1 1 to 1 2" => "7: this patch has no area"
  "line 1 from 1 1 to 1 1"  => "7: this line load has no length"
  "point 1 at 4 0"          => "0: a slab needs a load that isn't standing on a support"
  "line 1 from 0 0 to 3 0"  => "0: a slab needs a load that isn't standing on a support"
  ""                        => "0: a slab needs a load that isn't standing on a support"
  "line 1 from 4 0 to 0 4"  => "accepted"
}

test "a slab that lacks a part is refused" {
  expect refusal("") == "0: a slab needs at least three corners"
  expect refusal(loaded.replace("top", "#")) == "0: a line \"top MX MY\" is missing"
  expect refusal(loaded.replace("fixed", "free").replace("simple", "free"))
    == "0: every edge is free, so nothing holds the slab up"
}

test "a damaged file is read or refused" (position: u16, new_byte: u8?) {
  var bytes = copy loaded.bytes
  index = Int(position) % bytes.size
  if new_byte is some(byte) { bytes[index] = byte } else { bytes.truncate(index) }
  expect not refusal(bytes.utf8_lossy()).is_empty()
}

// A triangle with one side at any slant, and at any place. Its corners are given to the micron.
data Wedge { from: Point, to: Point, apex: Point, is_clockwise: Bool }

fn any_wedge(seed: u32) -> Wedge {
  var rng = random.new(seed)
  from = point(rng.float(), rng.float()) * [1.0, 9000.0][rng.below(2)]
  angle = if rng.chance(0.2) { 0.0 } else { tau * rng.float() }
  span = point(angle.cos(), angle.sin()) * (4.0 + 20.0 * rng.float())
  [start, end, apex] = [from, from + span, from + span * 0.5 + span.perpendicular()].map(
    at => at.map(meters => meters.round_to(6))
  ) else panic("there are three corners")
  Wedge { from: start, to: end, apex, is_clockwise: rng.chance(0.5) }
}

// The place that's this fraction of the way along the side, and this many millimeters inside it.
fn Wedge.at(self, along: F64, inset: F64) -> Point {
  @from.mix(@to, along) + (@to - @from).perpendicular().normalize_or_zero() * (inset / 1000.0)
}

fn words_for(at: Point) -> Text { "{at.x.to_fixed(6)} {at.y.to_fixed(6)}" }

// The side starts as a wall, and changes between that and free at each of the `more` corners.
fn Wedge.text(self, more: [Point], loads: Str) -> Text {
  corners = [@from] + more + [@to, @apex]
  supports =
    List.filled_by(corners.size, i => if i <= more.size and i % 2 == 0 { "simple" } else { "free" })
  lines = List.filled_by(corners.size, i => if @is_clockwise {
    "corner {words_for(corners[(i + 1) % corners.size])} {supports[i]}"
  } else {
    "corner {words_for(corners[i])} {supports[i]}"
  })

  (if @is_clockwise { lines.reversed() } else { lines }).join("\n")
    + "\nbottom 1 1\ntop 1 1\nuniform 1\n{loads}"
}

type Inset = Int where -998 <= it <= 998

test "corners that dent any side by up to 1 mm lie exactly on it" (seed: u32, a: Inset, b: Inset) {
  wedge = any_wedge(seed)
  dents = [
    wedge.at(0.3, 0.002 + F64(a).abs() / 1001.0),
    wedge.at(0.6, 0.002 + F64(b).abs() / 1001.0),
  ]
  outline = parse(wedge.text(dents, "")).outline
  [first, second] = outline.walls() else panic("there are two walls")
  expect first.is_in_line_with(second)
  for at in [wedge.from, wedge.at(0.3, 0.0), wedge.at(0.6, 0.0), wedge.to] {
    expect outline.corners().any(corner => (corner - at).length() < 2e-5)
  }
}

test "a corner that bulges stays, and dents don't add up to over 1 mm" (seed: u32) {
  wedge = any_wedge(seed)
  bulge = wedge.at(0.4, -0.5)
  expect parse(wedge.text([bulge], "")).outline.corners().any(at => (at - bulge).length() < 1e-6)

  // Each of these is under 1 mm from the line between its neighbors.
  bowed = [wedge.at(0.25, 0.8), wedge.at(0.5, 1.2), wedge.at(0.75, 0.8)]
  expect refusal(wedge.text(bowed, "")).ends_with("the outline isn't convex here")
  expect refusal(wedge.text([wedge.at(0.5, 1.002)], "")).ends_with("the outline isn't convex here")
}

// How the wedge's other two sides are held, and where its list of corners starts.
data Writing { by_walls: Bool, first: u8 }

// The side is free, and has the `more` corners. Those that aren't `written` are left blank, so that
// the rest stay in the same order.
fn Wedge.with_free_side(self, more: [Point], written: Bool, writing: Writing) -> Text {
  corners = [@apex, @from] + more + [@to]
  held = if writing.by_walls { "free" } else { "simple" }
  lines = List.filled_by(corners.size, step => {
    i = (Int(writing.first) + if @is_clockwise { -step } else { step }).floor_mod(corners.size)
    is_held = i == 0 or i == if @is_clockwise { 1 } else { corners.size - 1 }
    line = "corner {words_for(corners[i])} {if is_held { held } else { "free" }}"
    if written or not more.has(corners[i]) { line } else { "" }
  })

  walls = [@from, @to].map(end => "wall from {words_for(end)} to {words_for(@apex)}")
  (lines + if writing.by_walls { walls } else { [] }).join("\n")
    + "\nbottom 1 1\ntop 1 1\nuniform 1\npoint 1 at {words_for(@at(0.5, -0.9))}"
}

test "any free side that bulges by up to 1 mm is read as if it were straight" (
  seed: u32,
  a: Inset,
  b: Inset,
  c: Inset,
  writing: Writing,
) {
  wedge = any_wedge(seed)

  // Walls only join an outline that's convex, to within 1 mm.
  most = if writing.by_walls { 0.495 } else { 0.998 }
  more = [
    wedge.at(0.2, most * F64(a) / 998.0),
    wedge.at(0.5, -max(most * F64(b).abs() / 998.0, 0.002)),
    wedge.at(0.7, most * F64(c) / 998.0),
  ]
  expect parse(wedge.with_free_side(more, true, writing))
    == parse(wedge.with_free_side(more, false, writing))
}

test "a free side keeps all its corners if one bulges further, or if none does" (
  seed: u32,
  writing: Writing,
) {
  wedge = any_wedge(seed)
  for (first, second) in [(-0.8, -1.002), (0.3, 0.9)] {
    more = [wedge.at(0.2, first), wedge.at(0.5, second)]
    expect parse(wedge.with_free_side(more, true, writing)).outline.edges.size == 5
  }
}

test "a load within 1 mm of any wall stands on it, and no other does" (
  seed: u32,
  a: Inset,
  b: Inset,
) {
  wedge = any_wedge(seed)
  (start, end) =
    (words_for(wedge.at(0.2, F64(a) / 1000.0)), words_for(wedge.at(0.7, F64(b) / 1000.0)))
  slab = parse(wedge.text([], "point 5 at {start}\nline 2 from {start} to {end}"))
  expect slab.loads == [:uniform(1.0)]
  expect slab.load_on_supports.total.is_near(5.0 + (wedge.to - wedge.from).length(), 1e-4)

  (inside, outside) = (words_for(wedge.at(0.5, 1.002)), words_for(wedge.at(0.5, -1.002)))
  for load in ["point 5 at", "line 2 from {start} to"] {
    expect parse(wedge.text([], "{load} {inside}")).loads.size == 2
    expect refusal(wedge.text([], "{load} {outside}")) == "7: this load reaches off the slab"
  }
}

test "a load that's up to 1 mm off any free edge ends at that edge" (seed: u32, a: Inset) {
  wedge = any_wedge(seed)
  place = words_for(wedge.at(0.6, F64(a) / 1000.0))
  slab = parse(
    wedge.text(
      [wedge.at(0.2, 0.5)],
      "point 5 at {place}\nline 2 from {place} to {words_for(wedge.apex)}",
    )
  )
  [_, :point(_, at), :line(_, from, _)] = slab.loads else panic("all three loads bend the slab")
  expect at == from and slab.outline.contains(at)
  expect (at.point() - wedge.at(0.6, max(F64(a), 0.0) / 1000.0)).length() < 2e-5
}

// The south side has a wall from 0 to 2 m, which changes from simple to fixed halfway.
const part_wall = "corner 0 0 simple\ncorner 1 0 fixed\ncorner 2 0 free\ncorner 4 0 free\n"
  + "corner 4 3 free\ncorner 0 3 simple\nbottom 1 1\ntop 1 1\n"

fn fate_of(load: Str) -> Text {
  slab = parse(part_wall + "uniform 1\n" + load) catch _ { return "refused" }
  if slab.loads.size > 1 {
    "bends"
  } else if slab.load_on_supports.total > 0.0 {
    "stands"
  } else {
    "gone"
  }
}

test fate_of {
  "point 1 at 0.5 0.001"               => "stands"
  "point 1 at 0.5 0.001001"            => "bends"
  "point 1 at 0.5 -0.001"              => "stands"
  "point 1 at 0.5 -0.001001"           => "refused"
  "point 1 at 2.001 0"                 => "stands"
  "point 1 at 2.0008 0.0008"           => "bends"
  "point 1 at 4.0007 3.0007"           => "bends"
  "point 1 at 4.0008 3.0008"           => "refused"
  "line 1 from 0 0.001 to 2 0.001"     => "stands"
  "line 1 from 0 0 to 2.001 0"         => "stands"
  "line 1 from 0 0 to 2.002 0"         => "bends"
  "line 1 from 2 0 to 0 2"             => "bends"
  "line 1 from 0.002 0 to 0 0.0019"    => "stands"
  "line 1 from 3 -0.001 to 4 -0.001"   => "bends"
  "line 1 from 3 -0.001 to 3 -0.0005"  => "gone"
  "patch 1 from 0 0 to 1 0.001"        => "bends"
  "patch 1 from 3 -0.001 to 4 -0.0005" => "gone"
  "patch 1 from 3 -0.001001 to 4 1"    => "refused"
}

test "only the part of a load that's on the slab counts in the total" {
  load = each("patch 1 from 3 2 to 4.001 3", "line 1 from 3 2 to 4.001 2")
  expect parse(part_wall + load).total_load().is_near(1.0, 1e-9)
}

test "a corner that dents a square side goes just where it would have been written" {
  dented = part_wall.replace("corner 2 0 ", "corner 2 {each(0.000001, 0.001)} ")
  expect parse(dented + "uniform 1") == parse(part_wall + "uniform 1")
}

test "a notch that's 1 mm deep is filled in, and keeps its support" {
  notch =
    "corner 3 0 free\ncorner 3 0.001 fixed\ncorner 3.5 0.001 free\ncorner 3.5 0 free\ncorner 4 0"
  walls = parse(part_wall.replace("corner 4 0", notch) + "uniform 1").outline.walls()
  expect walls.any(
    wall => (wall.from.point(), wall.to.point()) == (point(3.0, 0.0), point(3.5, 0.0))
  )
}

// No edge holds this slab up.
const floor =
  "corner 0 0 free\ncorner 6 0 free\ncorner 6 4 free\ncorner 0 4 free\nbottom 1 1\ntop 1 1\n"

fn props_of(lines: Str) -> List<Prop> { parse(part_wall + "uniform 1\n" + lines).props }

test "columns and walls are read, and may touch, cross or overlap" {
  props = props_of("column at 1 2\ncolumn 0.4 by 0.5 at 1 2\nwall from 3 1 to 1 2")
  expect props.map(prop => prop.footprint()) == [
    [point(1.0, 2.0)],
    [point(0.8, 1.75), point(1.2, 1.75), point(1.2, 2.25), point(0.8, 2.25)],
    [point(3.0, 1.0), point(1.0, 2.0)],
  ]
}

fn refusal_of_prop(line: Str) -> Text { refusal(floor + "uniform 1\n" + line) }

test refusal_of_prop {
  "column 0.4 by 0.4 at 3 2"      => "accepted"
  "column 0.4 at 3 2"             => "8: expected \"column [W by D] at X Y\""
  "wall 1 1 2 2"                  => "8: expected \"wall from X Y to X Y\""
  "column 0.4 by 0 at 5 2"        => "8: a column's size must be positive"
  "column -1e300 by 1 at 5 2"     => "8: a column's size must be positive"
  "column 1 by 1e308 at 5 2"      => "8: this column reaches over 10000 m from the origin"
  "wall from 5 2 to 5 2"          => "8: this wall has no length"
  "column 0.4 by 0.4 at 3 3.802"  => "8: this column reaches off the slab"
  "column at 6.001001 2"          => "8: this column reaches off the slab"
  "wall from 3 2 to 3 -0.001001"  => "8: this wall reaches off the slab"
  "wall from 3 4.001 to 3 4.0005" => "0: every edge is free, so nothing holds the slab up"
  "column 1 by 0.001 at 3 4.0005" => "0: every edge is free, so nothing holds the slab up"
}

test "there may be 100 columns and walls, and no more" {
  hundred = "column 1 by 1 at 3 2\nwall from 1 1 to 2 2\n".repeat(50)
  expect refusal_of_prop(hundred) == "accepted"
  expect refusal_of_prop(hundred + "column at 1 1")
    == "108: a slab can have at most 100 columns and walls"
}

test "a column or a wall that's up to 1 mm off the slab ends at its edge" {
  (off, on) = each(
    ("column at 4.001 2", "column at 4 2"),
    ("wall from 1 3.001 to 4.001 1", "wall from 1 3 to 4 1"),
    ("column 0.402 by 0.4 at 3.8 1", "column 0.401 by 0.4 at 3.7995 1"),
    ("column 0.4 by 0.4 at 0.1995 2.8005", "column 0.3995 by 0.3995 at 0.19975 2.80025"),
  )
  expect props_of(off) == props_of(on)
}

// `south` has the corners of the south side, but for its east end.
fn with_south(south: Str, props: Str) -> Slab {
  slab_of(
    "{south}; corner 6 0 free; corner 6 4 simple; corner 0 4 free; bottom 1 1; top 1 1; uniform 1; {props}"
  )
}

test "a wall beside a side joins it, and a point column on a support is left out" {
  (south, props, as_corners) = each(
    ("corner 0 0 free", "wall from 6 0.001 to 0 -0.001", "corner 0 0 simple"),
    ("corner 0 0 fixed", "wall from 1 0.001 to 5 0.001; column at 0.5 0.001", "corner 0 0 fixed"),
    (
      "corner 0 0 free",
      "column at 3.001 0; wall from 1 0 to 2 0; wall from 3 0 to 2 0; wall from 1.5 0 to 2.5 0",
      "corner 0 0 free; corner 1 0 simple; corner 3 0 free",
    ),
    (
      "corner 0 0 free; corner 2 0 fixed; corner 3 0 free; corner 4 0 free",
      "wall from 1 0 to 5 0",
      "corner 0 0 free; corner 1 0 simple; corner 2 0 fixed; corner 3 0 simple; corner 4 0 simple; corner 5 0 free",
    ),
    ("corner 0 0 free", "wall from 3 0 to 3 0.001", "corner 0 0 free"),
  )
  expect with_south(south, props) == with_south(as_corners, "")
}

test "what's any further from a side remains" {
  prop = each(
    "wall from 1 0 to 5 0.001001",
    "wall from 0 1 to 1 0",
    "column at 3 3.998999",
    "column at 3 0",
    "column 0.001 by 0.001 at 3 3.9995",
  )
  slab = with_south("corner 0 0 free", "column at 3 2; {prop}")
  expect slab.props.size == 2 and slab.outline.edges.size == 4
}

test "a wall joins any side just as its corners would" (seed: u32, a: Inset, b: Inset) {
  wedge = any_wedge(seed)
  (gap, start, end) = (
    wedge.at(0.2, 0.5),
    wedge.at(0.4, 0.002 + F64(a).abs() / 1001.0),
    wedge.at(0.7, 0.002 + F64(b).abs() / 1001.0),
  )
  expect parse(wedge.text([gap], "wall from {words_for(end)} to {words_for(start)}"))
    == parse(wedge.text([gap, start, end], ""))
}

fn tips(south: Str, props: Str) -> Bool {
  text = floor.replace("corner 0 0 free", "corner 0 0 {south}")
    + "uniform 1\n"
    + props.replace(";", "\n")
  refusal(text) == "0: the supports all lie on one line, so the slab would tip"
}

test tips {
  "free", "column at 3 2"                                      => true
  "free", "wall from 1 1 to 5 3; column at 3 2"                => true
  "free", "column at 0 2; wall from 2 2 to 4 2; column at 6 2.001" => true
  "free", "column at 0 2; column at 3 2.002; column at 6 2"    => true
  "free", "column at 0 2; column at 3 2.002001; column at 6 2" => false
  "free", "column 0.001 by 0.001 at 3 2"                       => false
  "simple", "column at 3 0.002"                                => true
  "simple", "column at 3 0.003"                                => false
  "fixed", "column at 3 0.002"                                 => false
  "free", "wall from 0 0 to 6 0"                               => false
}

fn fate_among_props(load: Str) -> Text {
  props = "column 0.4 by 0.6 at 1 2\ncolumn 0.4 by 0.6 at 1.4 2\ncolumn at 3 1\n"
    + "wall from 2 2 to 3 2\nwall from 3 2 to 3.5 2\ncolumn 1 by 1 at 3.5 0.5\n"
  fate_of(props + load)
}

test fate_among_props {
  "point 1 at 2.999 1"                   => "stands"
  "point 1 at 2.9992 1.0008"             => "bends"
  "point 1 at 1 2"                       => "stands"
  "point 1 at 0.799 2"                   => "stands"
  "point 1 at 2.5 2.001"                 => "stands"
  "point 1 at 2.5 2.001001"              => "bends"
  "line 1 from 2 2.001 to 3.501 2"       => "stands"
  "line 1 from 0.799 1.8 to 1.6 2.2"     => "stands"
  "line 1 from 1 2 to 3 2"               => "bends"
  "line 1 from 2.9995 1 to 3 1.0005"     => "stands"
  "patch 1 from 0.8 1.7 to 1.2 2.3"      => "stands"
  "patch 1 from 0.799 1.7 to 1.6 2.301"  => "stands"
  "patch 1 from 0.8 1.7 to 1.2 2.301001" => "bends"
  "patch 1 from 3 -0.001 to 4 1"         => "stands"
  "patch 1 from 2 1.9995 to 3 2.0005"    => "bends"
}

// The east side runs from (6, 0) to (6, 4), by way of `east`.
fn with_east(south: Str, east: Str, rest: Str) -> Text {
  lines = "corner 0 0 {south}; corner 6 0 free; {east}; corner 6 4 simple; corner 0 4 free;"
    + "bottom 1 1; top 1 1; uniform 1; {rest}"
  lines.replace(";", "\n")
}

test "walls, columns and loads meet a side that's been made straight" {
  rest =
    each("wall from 6 0 to 6 4", "wall from 6 0 to 6 1", "column at 6.001 2; point 1 at 6.001 2")
  expect parse(with_east("simple", "corner 6.001 2 free", rest))
    == parse(with_east("simple", "", rest))
  expect refusal(with_east("simple", "corner 6.001 2 free", "point 1 at 6.0015 2"))
    == "9: this load reaches off the slab"
}

test "a bulge stays unless the whole run of free edges is straight" {
  (south, east, rest, stays) = each(
    ("free", "corner 6.001 2 free", "", true),
    ("simple", "corner 6.001001 2 free", "", true),
    ("simple", "corner 6.001 2 simple", "", true),
    ("free", "corner 6.001 2 free", "wall from 6 0.5 to 6 1", false),
    ("simple", "corner 6.001 2 free", "wall from 3 2 to 6 2", false),
  )
  corners = parse(with_east(south, east, rest)).outline.corners()
  expect corners.any(at => at.x > 6.0009) == stays
}

test "nothing is left of a slab that's only a 1 mm bulge" {
  lines = floor.replace("6 4", "6 0.001").replace("0 4", "0 0.001") + "uniform 1\n"
  expect refusal(lines.replace("0 0 free", "0 0 fixed")) == "0: a slab needs at least three corners"
  expect refusal(lines + "wall from 0 0 to 6 0") == "0: the corners all lie on one line"
}
