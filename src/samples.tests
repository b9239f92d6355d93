// Slabs that the tests of several modules share.
import math { tau }
import random
import ./geometry { Plane, point }
import ./outline { Edge }
import ./relief { Dish, Relief }
import ./sketch { Tilt }
import ./slab { Slab }
import ./slab_file

// `supports` are those of the south, east, north and west edges. `rest` has ; between its lines.
pub fn rectangle(width: F64, depth: F64, supports: Str, rest: Str) -> Slab {
  [south, east, north, west] = supports.words().list() else panic("four supports are needed")
  slab_of(
    "corner 0 0 {south}; corner {width} 0 {east}; corner {width} {depth} {north};"
      + "corner 0 {depth} {west}; {rest}"
  )
}

pub fn slab_of(lines: Str) -> Slab {
  slab_file.parse(lines.replace(";", "\n")) catch e { panic("{e.message}") }
}

pub const all_simple = "simple simple simple simple"
pub const all_fixed = "fixed fixed fixed fixed"
pub const all_free = "free free free free"
pub const unit_steel_and_load = "bottom 1 1; top 1 1; uniform 1"

// A slab of three to six sides, with any supports, uneven steel and one to three kinds of load.
pub fn any_slab(seed: u32) -> Slab {
  var rng = random.new(seed), lines = List<Text>()
  (sides, width, depth) = (rng.between(3, 6), 4.0 + 4.0 * rng.float(), 4.0 + 2.0 * rng.float())
  for i in 0..sides {
    angle = tau * (F64(i) + 0.3 * rng.float()) / F64(sides)
    support = ["simple", "fixed", "free"][rng.below(if i == 0 { 2 } else { 3 })]
    lines.push("corner {width * angle.cos()} {depth * angle.sin()} {support}")
  }

  lines.push("bottom {rng.between(10, 50)} {rng.between(10, 50)}")
  lines.push("top {10 * rng.below(6)} {10 * rng.below(6)}")
  for _ in 0..rng.between(1, 3) {
    (from, to) = (near_middle(edit rng), near_middle(edit rng))
    lines.push(match rng.below(4) {
      0 => "uniform 2"
      1 => "point 80 at {from}"
      2 => "line 50 from {from} to {to}"
      else => "patch 200 from {from} to {to}"
    })
  }

  slab_of(lines.join(";"))
}

fn near_middle(edit rng: random.Rng) -> Text { "{rng.float() - 0.5} {rng.float() - 0.5}" }

// A four-sided slab, square or skew, whose supports change along its sides: whole walls, part
// walls, or pads at the corners. Half of them have no top bars.
pub fn any_slab_on_broken_walls(seed: u32) -> Slab {
  var rng = random.new(seed), lines = List<Text>()
  (width, depth, skew) = (rng.between(4, 8), rng.between(3, 6), rng.below(3))
  corners = [(0, 0), (width, 0), (width + skew, depth), (skew, depth)]
  for i, (x, y) in corners {
    (next_x, next_y) = corners[(i + 1) % 4]
    stretches: List<(F64, Text)> = match rng.below(if i == 0 { 3 } else { 6 }) {
      0 => [(0.0, "simple")]
      1 => [(0.0, "simple"), (F64(rng.between(1, 9)) / 10.0, "free")]
      2 => [(0.0, "simple"), (0.05, "free"), (0.95, "simple")]
      3 => [(0.0, "fixed"), (0.5, "simple")]
      else => [(0.0, "free")]
    }

    for (start, support) in stretches {
      (along_x, along_y) = (start * F64(next_x - x), start * F64(next_y - y))
      lines.push("corner {F64(x) + along_x} {F64(y) + along_y} {support}")
    }
  }

  top = 30 * rng.below(2)
  lines.push("bottom {rng.between(10, 50)} {rng.between(10, 50)}; top {top} {top}; uniform 10")
  if rng.chance(0.5) {
    lines.push("point 80 at {2.0 + 2.0 * rng.float()} {3.0 * rng.float()}")
  }

  slab_of(lines.join(";"))
}

// A rectangle whose loads stand on whole meters, so that they're often right on a hinge, an edge or
// a corner. Some layers of bars have no strength.
pub fn any_slab_on_a_grid(seed: u32) -> Slab {
  var rng = random.new(seed), lines = List<Text>()
  (width, depth) = (2 * rng.between(1, 3), 2 * rng.between(1, 2))
  supports =
    List.filled_by(4, i => ["simple", "fixed", "free"][rng.below(if i == 0 { 2 } else { 3 })])
  lines.push("bottom {10 * rng.between(1, 3)} {10 * rng.below(4)}")
  lines.push("top {10 * rng.below(3)} {10 * rng.below(3)}")
  for i in 0..rng.between(1, 3) {
    (x, y) = (rng.below(width), rng.below(depth))
    (far_x, far_y) = (rng.between(x + 1, width), rng.between(y + 1, depth))

    // The first load is never all on a support.
    lines.push(match rng.below(if i == 0 { 3 } else { 6 }) {
      0 => "patch 20 from {x} {y} to {far_x} {far_y}"
      1 => "line 50 from {x} {y} to {far_x} {far_y}"
      2 => "line 50 from {width / 2} 0 to {width / 2} {depth}"
      3 => "line 50 from {x} {far_y} to {far_x} {far_y}"
      4 => "point 80 at {far_x} {far_y}"
      else => "uniform 5"
    })
  }

  rectangle(F64(width), F64(depth), supports.join(" "), lines.join(";"))
}

// Three dishes that share a panel about each wall, and a fourth that holds the slab down on them.
// Their other planes drop by about 1 at the origin, which is near all the loads of `any_slab`.
pub fn any_relief(slab: Slab, seed: u32) -> Relief {
  var rng = random.stream(seed, 2), dishes = List<Dish>()
  walls = slab.outline.walls()
  var tilts =
    walls.map(wall => Tilt.about_wall(wall, (0.8 + 0.4 * rng.float()) / wall.inward().offset))
  for _ in 0..3 {
    dishes.push(List.filled_by(walls.size, i => i) + [tilts.size, tilts.size + 1])
    for _ in 0..2 {
      slope = point(rng.float() - 0.5, rng.float() - 0.5)
      tilts.push(:loose(Plane { slope, offset: 0.6 + 0.4 * rng.float() }))
    }
  }

  // A slab on just one wall can lift off it.
  dishes.push([tilts.size])
  tilts.push(if walls.size == 1 { :about_wall(walls[0], -0.02) } else { :still })
  Relief { tilts, dishes }
}

// The ends turn about the pads' inner ends, and the corners lift. It fails at 1.000 x its load.
pub const on_four_pads =
  "corner 0 0 simple; corner 0.2 0 free; corner 7.8 0 simple; corner 8 0 free;"
    + "corner 8 4 simple; corner 7.8 4 free; corner 0.2 4 simple; corner 0 4 free;"
    + "bottom 30 30; top 30 30; uniform 5"

pub fn lifting_between_pads(slab: Slab) -> Relief {
  edges = slab.outline.edges
  Relief {
    tilts: [
      :about_wall(Edge { ..edges[0], from: edges[6].from }, 0.25),
      :about_wall(Edge { ..edges[2], to: edges[4].to }, 0.25),
      :about_wall(edges[0], -0.25),
      :about_wall(edges[4], -0.25),
    ],
    dishes: [[0, 1], [2], [3]],
  }
}

// It turns about the wall and drops past the pier, and fails at 1.112 x its load, or a little less.
pub const on_a_wall_and_a_pier = "corner 0 0 simple; corner 10 0 free; corner 10 4 free;"
  + "corner 5.25 4 simple; corner 4.75 4 free; corner 0 4 free; bottom 30 30; top 30 30; uniform 8"

// A rectangle on three or four sides' piers and short walls, with uneven bars.
pub fn any_slab_on_piers(seed: u32) -> Slab {
  var rng = random.new(seed), lines = List<Text>()
  (width, depth) = (F64(rng.between(5, 12)), F64(rng.between(3, 7)))
  corners = [point(0.0, 0.0), point(width, 0.0), point(width, depth), point(0.0, depth)]
  for i, from in corners {
    to = corners[(i + 1) % 4]
    (start, support) = (F64(rng.between(1, 7)) / 10.0, ["simple", "fixed"][rng.below(2)])
    stretches: List<(F64, Text)> = match rng.below(if i == 3 { 6 } else { 3 }) {
      0 => [(0.0, support), (start, "free")]
      1 | 2 => [(0.0, "free"), (start, support), (start + 0.06, "free")]
      else => [(0.0, "free")]
    }

    for (along, name) in stretches {
      at = from.mix(to, along)
      lines.push("corner {at.x} {at.y} {name}")
    }
  }

  for layer in ["bottom", "top"] {
    lines.push("{layer} {rng.between(10, 50)} {rng.between(10, 50)}")
  }

  lines.push("uniform 5")
  if rng.chance(0.3) {
    lines.push("point 80 at {1.0 + 3.0 * rng.float()} {1.0 + rng.float()}")
  }

  slab_of(lines.join(";"))
}

// A rectangle with `bottom 30 30`, `top 30 30` and `uniform 10`.
pub fn floor_on(width: F64, depth: F64, supports: Str, props: Str) -> Slab {
  rectangle(width, depth, supports, "bottom 30 30; top 30 30; uniform 10; {props}")
}

// Rows of columns that are 5 m apart, from (first, first). `size` is as in "0.4 by 0.4", or blank.
pub fn columns(across: Int, up: Int, first: F64, size: Str) -> Text {
  List
    .filled_by(
      across * up,
      i => "column {size} at {first + 5.0 * F64(i % across)} {first + 5.0 * F64(i / across)}",
    )
    .join(";")
}

// A rectangle with any edges, on two to five columns and walls. They stand on whole meters, so they
// often touch, cross, overlap or line up.
pub fn any_slab_on_props(seed: u32) -> Slab {
  var rng = random.new(seed)
  (width, depth) = (rng.between(5, 9), rng.between(4, 7))
  supports = List.filled_by(4, _ => ["simple", "fixed", "free", "free"][rng.below(4)])

  // This one keeps it from tipping.
  var lines: List<Text> = [
    "column 0.4 by 0.6 at {rng.between(1, width - 1)} {rng.between(1, depth - 1)}",
  ]
  for _ in 0..rng.between(1, 4) {
    (x, y) = (rng.between(1, width - 1), rng.between(1, depth - 1))
    lines.push(match rng.below(4) {
      0 => "column at {rng.between(0, width)} {rng.between(0, depth)}"
      1 => "column {rng.between(1, 2)} by 0.5 at {x} {y}"
      2 => "wall from {x} {y} to {x} {rng.between(y + 1, depth)}"
      else => "wall from {x} {y} to {rng.below(x)} {rng.between(0, depth)}"
    })
  }

  lines.push("bottom {rng.between(10, 50)} {rng.between(10, 50)}")
  lines.push("top {10 * rng.below(6)} {10 * rng.between(1, 5)}; uniform 5")
  lines.push(
    ["", "point 80 at 2.5 1.5", "line 30 from 0 1 to 4 3", "patch 20 from 1 0 to 4 3"][rng.below(4)]
  )
  rectangle(F64(width), F64(depth), supports.join(" "), lines.join(";"))
}

// Adds a column near the origin, and a funnel of any shape around it.
pub fn with_any_funnel(slab: Slab, take relief: Relief, rng_seed: Int) -> (Slab, Relief) {
  var rng = random.new(rng_seed)
  size = ["", "0.3 by 0.2"][rng.below(2)]
  column = floor_on(
    4.0,
    4.0,
    all_fixed,
    "column {size} at {0.2 + rng.float()} {0.2 + 0.3 * rng.float()}",
  ).props[0]
  still = relief.tilts.find(:still) else relief.tilts.size
  relief.tilts.push_unique(:still)
  relief.funnels.push([still] + List.filled_by(5, i => relief.tilts.size + i))
  for i in 0..5 {
    angle = tau * (F64(i) + 0.5 * rng.float()) / 5.0
    relief.tilts.push(
      :against(column.corners(), point(angle.cos(), angle.sin()) * (1.0 + rng.float()))
    )
  }

  (Slab { ..slab, props: slab.props + [column] }, relief)
}

// A free slab with no top bars, that overhangs two walls or four columns. Its one load runs right
// up to the lines between them, and `beyond` meters past the east one.
pub fn any_slab_loaded_to_its_props(seed: u32, beyond: F64) -> Slab {
  var rng = random.new(seed)
  (origin, overhang) = ([0.0, -0.15, 100.0, 9000.0][rng.below(4)], 0.05 * F64(rng.between(2, 20)))
  (west, south) = (origin + overhang, origin + overhang)
  (east, north) = (west + F64(rng.between(3, 6)), south + F64(rng.between(3, 6)))
  (far_east, far_north) = (east + overhang, north + overhang)
  props = if rng.chance(0.5) {
    [west, east].map(x => "wall from {x} {south} to {x} {north}")
  } else {
    [west, east].map(x => "column at {x} {south}; column at {x} {north}")
  }

  load = [
    "patch 5 from {west} {south} to {east + beyond} {north}",
    "line 10 from {west} {north} to {east + beyond} {south}",
    "line 10 from {west} {south} to {east + beyond} {south}",
    "point 50 at {east - 1.0} {north}; line 1 from {west} {south} to {east + beyond} {south + 1.0}",
  ][rng.below(4)]
  slab_of(
    "corner {origin} {origin} free; corner {far_east} {origin} free;"
      + "corner {far_east} {far_north} free; corner {origin} {far_north} free;"
      + "bottom 30 30; top 0 0; {props.join(";")}; {load}"
  )
}
