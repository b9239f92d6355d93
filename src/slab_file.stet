// Reads the text in which an engineer describes a slab. README.md has the format.
import ./geometry { Rectangle }
import ./outline { Corner, Grains, Outline, Spot, Support, grains_per_micron, microns_per_meter }
import ./prop { Prop }
import ./slab { Load, Slab, Steel, Strength, resultant_of }
import ./snap {
  ended_at_edges, prop_on_slab, slight_bulges, stands_on_supports, with_props_joined, without_dents,
  would_tip,
}

// These keep every product of a load, a strength and some lengths well inside a float's range.
const least_amount = 1e-6
const greatest_amount = 1e9

const most_props = 100

// `line` is none if the fault is in the file as a whole.
pub data Mistake { line: Int?, message: Text }

data BadLine { message: Text }

table Keyword | form: Str {
  corner      | "corner X Y SUPPORT"
  bottom      | "bottom MX MY"
  top         | "top MX MY"
  uniform     | "uniform Q"
  point       | "point P at X Y"
  line        | "line W from X Y to X Y"
  patch       | "patch Q from X Y to X Y"
  column      | "column [W by D] at X Y"
  wall        | "wall from X Y to X Y"
}

type Statement =
  | corner(Corner)
  | bottom(Strength)
  | top(Strength)
  | load(Load, reach: List<Spot>)
  | prop(Prop)

fn number(word: Str) -> F64 {
  if word.to_float() is some(value) and value.is_finite() { return value }
  fail BadLine { message: "expected a number, but found \"{word}\"" }
}

fn coordinate(word: Str) -> Grains {
  if (number(word) * microns_per_meter).round().to_int() is some(microns)
      and microns.checked_mul(grains_per_micron) is some(whole)
      and Grains.of(whole) is some(grains) {
    return grains
  }

  fail BadLine { message: "a coordinate must be from -10000 to 10000 m" }
}

fn spot(x: Str, y: Str) -> Spot { Spot { x: coordinate(x), y: coordinate(y) } }

fn load_size(word: Str) -> F64 {
  size = number(word)
  if least_amount <= size <= greatest_amount { return size }
  fail BadLine { message: "a load acts downward, and must be from 1e-6 to 1e9" }
}

fn moment(word: Str) -> F64 {
  size = number(word)
  if size == 0.0 or least_amount <= size <= greatest_amount { return size }
  fail BadLine { message: "a bending strength must be 0, or from 1e-6 to 1e9" }
}

fn corner(at: Spot, support_name: Str) -> Statement {
  support = Support.from_name(support_name)
    else fail BadLine { message: "a support is free, simple or fixed, and not \"{support_name}\"" }

  :corner(Corner { at, support })
}

fn line_load(per_meter: F64, from: Spot, to: Spot) -> Statement {
  if from == to { fail BadLine { message: "this line load has no length" } }
  :load(:line(per_meter, from, to), [from, to])
}

fn patch_load(pressure: F64, from: Spot, to: Spot) -> Statement {
  if from.x == to.x or from.y == to.y { fail BadLine { message: "this patch has no area" } }
  area = Rectangle.around([from.point(), to.point()])
  :load(:patch(pressure, area), [from, to, Spot { ..from, x: to.x }, Spot { ..from, y: to.y }])
}

// The coordinates of a column's two faces.
fn faces(center: Grains, size_word: Str) -> (Grains, Grains) {
  microns = (number(size_word) * microns_per_meter).round()
  if microns <= 0.0 { fail BadLine { message: "a column's size must be positive" } }

  if microns.to_int(1, Int.max_value() / grains_per_micron) is some(whole)
      and Grains.of(center - whole * grains_per_micron / 2) is some(low)
      and Grains.of(center + whole * grains_per_micron / 2) is some(high) {
    return (low, high)
  }

  fail BadLine { message: "this column reaches over 10000 m from the origin" }
}

fn cast_column(width: Str, depth: Str, center: Spot) -> Statement {
  ((west, east), (south, north)) = (faces(center.x, width), faces(center.y, depth))
  :prop(:cast_column(Spot { x: west, y: south }, Spot { x: east, y: north }))
}

fn wall(from: Spot, to: Spot) -> Statement {
  if from == to { fail BadLine { message: "this wall has no length" } }
  :prop(:wall(from, to))
}

fn statement(words: [Str]) -> Statement {
  keyword = Keyword.from_name(words[0]) else {
    known = Keyword.all.map(each => each.name).join(", ")
    fail BadLine { message: "\"{words[0]}\" isn't one of: {known}" }
  }

  match (keyword, words[1..]) {
    (:corner, [x, y, support]) => corner(spot(x, y), support)
    (:bottom, [x, y]) => :bottom(Strength { x: moment(x), y: moment(y) })
    (:top, [x, y]) => :top(Strength { x: moment(x), y: moment(y) })
    (:uniform, [size]) => :load(:uniform(load_size(size)), [])
    (:point, [size, "at", x, y]) => :load(:point(load_size(size), spot(x, y)), [spot(x, y)])
    (:line, [size, "from", x1, y1, "to", x2, y2]) => {
      line_load(load_size(size), spot(x1, y1), spot(x2, y2))
    }
    (:patch, [size, "from", x1, y1, "to", x2, y2]) => {
      patch_load(load_size(size), spot(x1, y1), spot(x2, y2))
    }
    (:column, ["at", x, y]) => :prop(:point_column(spot(x, y)))
    (:column, [width, "by", depth, "at", x, y]) => cast_column(width, depth, spot(x, y))
    (:wall, ["from", x1, y1, "to", x2, y2]) => wall(spot(x1, y1), spot(x2, y2))
    else => fail BadLine { message: "expected \"{keyword.form}\"" }
  }
}

// Here and below, each thing that was read is paired with the number of its line.
fn statements(text: Str) -> List<(Int, Statement)> {
  var found = List<(Int, Statement)>()
  for index, line in text.trim_prefix("\u{FEFF}").lines() {
    words = line.cut('#').0.words().list()
    if words.is_empty() { continue }

    parsed = statement(words) catch e { fail Mistake { line: index + 1, message: e.message } }
    found.push((index + 1, parsed))
  }

  found
}

fn without<T: Copy>(items: [T], positions: [Int]) -> List<T> {
  List.filled_by(items.size, i => i).filter(i => not positions.has(i)).map(i => copy items[i])
}

// An edge that only ran into a dent has no length once that's gone, and is left out.
fn straightened(given: [(Int, Corner)]) -> List<(Int, Corner)> {
  moved = without_dents(given.map(numbered => numbered.1))
  var corners = List<(Int, Corner)>()
  for i, (line, corner) in given {
    next = (i + 1) % given.size
    if moved[i].at != moved[next].at or corner.at == given[next].1.at {
      corners.push((line, moved[i]))
    }
  }

  corners
}

fn outline_of(corners: [(Int, Corner)]) -> Outline {
  Outline(corners.map(numbered => numbered.1)) catch e {
    fail match e {
      :too_few_corners => Mistake { line: none, message: "a slab needs at least three corners" }
      :no_area => Mistake { line: none, message: "the corners all lie on one line" }
      :repeated(i) => Mistake { line: corners[i].0, message: "this corner was already given" }
      :not_convex(i) => Mistake { line: corners[i].0, message: "the outline isn't convex here" }
    }
  }
}

fn only_strength(keyword: Keyword, given: [(Int, Strength)]) -> Strength {
  match given {
    [] => fail Mistake { line: none, message: "a line \"{keyword.form}\" is missing" }
    [(_, strength)] => strength
    else => fail Mistake { line: given[1].0, message: "\"{keyword.name}\" was already given" }
  }
}

fn props_on(outline: Outline, given: [(Int, Prop)]) -> List<Prop> {
  if given.get(most_props) is some((line, _)) {
    fail Mistake { line, message: "a slab can have at most {most_props} columns and walls" }
  }

  var props = List<Prop>()
  for (line, written) in given {
    name = if written is :wall(_, _) { "wall" } else { "column" }
    prop = prop_on_slab(outline, written)
      else fail Mistake { line, message: "this {name} reaches off the slab" }

    if not prop.has_vanished() { props.push(prop) }
  }

  props
}

// The outline and the props that remain, once the 1 mm rule has no more to do.
fn outline_and_props(written: [(Int, Corner)], given: [(Int, Prop)]) -> (Outline, List<Prop>) {
  corners = straightened(without(written, slight_bulges(written.map(numbered => numbered.1))))
  var bare = outline_of(corners)

  // A wall that joins a side ends a run of free edges, and a run that's made straight can take one.
  loop {
    (outline, props) = with_props_joined(bare, props_on(bare, given))
    joined = outline.edges.map(edge => Corner { at: edge.from, support: edge.support })
    kept = without(joined, slight_bulges(joined))
    if kept.size == joined.size { return (outline, props) }

    // The search depends on which corner is first, so that's still the first that was written.
    first = corners
        .filter_map(((_, corner)) => kept.find_where(each => each.at == corner.at))
        .first()
      else 0
    bare = Outline(kept[first..] + kept[..first]) catch _ {
      fail Mistake { line: none, message: "the corners all lie on one line" }
    }
  }
}

pub fn parse(text: Str) -> Slab {
  var corners = List<(Int, Corner)>(), given_loads = List<(Int, Load, List<Spot>)>()
  var bottoms = List<(Int, Strength)>(), tops = List<(Int, Strength)>()
  var given_props = List<(Int, Prop)>()
  for (line, parsed) in statements(text) {
    match parsed {
      :corner(given) => corners.push((line, given))
      :bottom(strength) => bottoms.push((line, strength))
      :top(strength) => tops.push((line, strength))
      :load(load, reach) => given_loads.push((line, load, reach))
      :prop(prop) => given_props.push((line, prop))
    }
  }

  (outline, props) = outline_and_props(corners, given_props)
  steel = Steel { bottom: only_strength(:bottom, bottoms), top: only_strength(:top, tops) }
  var loads = List<Load>()
  for (line, given, reach) in given_loads {
    load = ended_at_edges(outline, given, reach)
      else fail Mistake { line, message: "this load reaches off the slab" }

    // Nothing is left of a tiny one that was all beyond an edge.
    if load.force(outline) > 0.0 { loads.push(load) }
  }

  if props.is_empty() and not outline.edges.any(edge => edge.is_supported()) {
    fail Mistake { line: none, message: "every edge is free, so nothing holds the slab up" }
  }

  if not props.is_empty() and would_tip(outline, props) {
    fail Mistake { line: none, message: "the supports all lie on one line, so the slab would tip" }
  }

  bending = loads.filter(load => not stands_on_supports(outline, props, load))
  if bending.is_empty() {
    fail Mistake { line: none, message: "a slab needs a load that isn't standing on a support" }
  }

  load_on_supports =
    resultant_of(loads.filter(load => stands_on_supports(outline, props, load)), outline)
  Slab { outline, props, steel, loads: bending, load_on_supports }
}
