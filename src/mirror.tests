// A slab's mirror image is just as strong. slow/mirror.sh compares what the search finds in each.
import ./geometry { Plane, Point, Rectangle, point }
import ./graze { has_graze }
import ./outline { Corner, Edge, Outline, Spot }
import ./pattern { Pattern }
import ./prop { Prop }
import ./reinforcement { Layer }
import ./relief { Relief }
import ./samples {
  all_free, all_simple, any_slab, any_slab_on_broken_walls, columns, floor_on, on_a_wall_and_a_pier,
  on_four_pads, slab_of,
}
import ./search { search }
import ./sketch { Tilt }
import ./slab { Load, Slab, Steel, Strength }

type Mirror = east_west | north_south | diagonal

fn Mirror.spot(self, at: Spot) -> Spot {
  match self {
    :east_west => Spot { x: -at.x, y: at.y }
    :north_south => Spot { x: at.x, y: -at.y }
    :diagonal => Spot { x: at.y, y: at.x }
  }
}

fn Mirror.vector(self, at: Point) -> Point {
  match self {
    :east_west => point(-at.x, at.y)
    :north_south => point(at.x, -at.y)
    :diagonal => point(at.y, at.x)
  }
}

fn Mirror.bars(self, bars: Strength) -> Strength {
  if self == :diagonal { Strength { x: bars.y, y: bars.x } } else { bars }
}

fn Mirror.load(self, load: Load) -> Load {
  match load {
    :uniform(_) => load
    :point(force, at) => :point(force, @spot(at))
    :line(per_meter, from, to) => :line(per_meter, @spot(from), @spot(to))
    :patch(pressure, area) =>
      :patch(pressure, Rectangle.around([@vector(area.low), @vector(area.high)]))
  }
}

fn Mirror.prop(self, prop: Prop) -> Prop {
  match prop {
    :point_column(at) => :point_column(@spot(at))
    :wall(from, to) => :wall(@spot(from), @spot(to))
    :cast_column(low, high) => {
      (a, b) = (@spot(low), @spot(high))
      :cast_column(
        Spot { x: min(a.x, b.x), y: min(a.y, b.y) },
        Spot { x: max(a.x, b.x), y: max(a.y, b.y) },
      )
    }
  }
}

// The corners now run clockwise.
fn Mirror.slab(self, slab: Slab) -> Slab {
  corners = slab.outline.edges.map(edge => Corner { at: @spot(edge.from), support: edge.support })
  Slab {
    ..slab,
    outline: Outline(corners),
    props: slab.props.map(prop => @prop(prop)),
    steel: Steel { bottom: @bars(slab.steel.bottom), top: @bars(slab.steel.top) },
    loads: slab.loads.map(load => @load(load)),
  }
}

// The slab has to stay on its left.
fn Mirror.wall(self, wall: Edge) -> Edge {
  Edge { ..wall, from: @spot(wall.to), to: @spot(wall.from) }
}

fn Mirror.tilt(self, tilt: Tilt) -> Tilt {
  match tilt {
    :about_wall(wall, slope) => :about_wall(@wall(wall), slope)
    :about_wall_end(wall, slope) => :about_wall_end(@wall(wall), @vector(slope))
    :about_spot(spot, slope) => :about_spot(@spot(spot), @vector(slope))
    :against(spots, slope) => :against(spots.map(spot => @spot(spot)), @vector(slope))
    :loose(plane) => :loose(Plane { ..plane, slope: @vector(plane.slope) })
    :level(_) | :still => tilt
  }
}

table Mirror.layer(self, layer: Layer) -> Layer {
  :diagonal | :bottom_x => :bottom_y
  :diagonal | :bottom_y => :bottom_x
  :diagonal | :top_x    => :top_y
  :diagonal | :top_y    => :top_x
  _         | _         => layer
}

test "each pattern's mirror image gives the same load, from the same bars" {
  set_time_limit(120s)
  seed = u32(each(0..10))
  slab = if each(true, false) { any_slab(seed) } else { any_slab_on_broken_walls(seed) }
  patterns = search(slab)
  for mirror in Mirror.all {
    image = mirror.slab(slab)
    expect image.total_load().is_near(slab.total_load(), 1e-9)
    for pattern in patterns {
      relief = Relief {
        ..pattern.relief,
        tilts: pattern.relief.tilts.map(tilt => mirror.tilt(tilt)),
      }

      twin = Pattern.from_relief(image, relief) else panic("the image has no such pattern")
      expect twin.load_factor.is_near(pattern.load_factor, 1e-9 * pattern.load_factor)
      expect twin.hinges().size == pattern.hinges().size
      expect has_graze(image, twin) == has_graze(slab, pattern)
      for layer in Layer.all {
        work = mirror.layer(layer).work_in(twin)
        expect work.is_near(layer.work_in(pattern), 1e-9 * pattern.absorbed_work())
      }
    }
  }
}

// Each has a load at which it's known to fail, with top cracks between moving panels.
const on_short_walls: List<(Text, F64)> = [
  (on_a_wall_and_a_pier, 1.112),
  (on_four_pads, 1.000),
  (
    "corner 0 0 free; corner 9 0 free; corner 9 4.5 simple; corner 8 5.5 simple; corner 0 5.5 free;"
      + "bottom 30 30; top 30 30; uniform 1",
    0.806,
  ),
  (
    "corner 0 0 simple; corner 1.5 0 free; corner 5.5 0 simple; corner 5.5 4 free; corner 0 4 free;"
      + "bottom 40 40; top 20 20; uniform 5; point 80 at 2.7 1.4",
    0.980,
  ),
]

test "slabs on piers and short walls come within 2% of their known loads, as do their images" {
  (lines, known) = on_short_walls[each(0..on_short_walls.size)]
  slab = if each(true, false) { each(Mirror.all).slab(slab_of(lines)) } else { slab_of(lines) }
  lowest = search(slab).map(pattern => pattern.load_factor).min() else panic("no pattern was found")
  expect lowest <= 1.02 * known
}

// These are the owner's own floors, each with a load at which it's known to fail.
fn on_props(index: Int) -> (Slab, F64) {
  corners = "column at 0 0; column at 6 0; column at 6 6; column at 0 6"
  thirty = columns(6, 5, 0.0, "")
  match index {
    0 => (floor_on(6.0, 6.0, all_free, corners), 0.6667)
    1 => (floor_on(10.0, 4.0, "free simple free simple", "wall from 5 0 to 5 4"), 1.399)
    2 => (floor_on(10.0, 8.0, all_simple, "wall from 5 0 to 5 4"), 2.188)
    3 => (floor_on(10.0, 10.0, all_simple, "column at 5 5"), 1.504)
    4 => (floor_on(6.0, 6.0, all_free, "column 0.4 by 0.4 at 3 3"), 0.7653)
    5 => (floor_on(16.0, 11.0, all_free, columns(4, 3, 0.5, "0.4 by 0.4")), 2.026)
    6 => (floor_on(25.0, 20.0, all_free, thirty), 1.399)
    else => (floor_on(25.0, 20.0, all_free, "{thirty}; patch 30 from 10 5 to 15 10"), 0.777)
  }
}

test "slabs on columns and walls come within 3% of their known loads, as do their images" {
  set_time_limit(480s)
  index = each(0..8)
  (given, known) = on_props(index)
  slab = if each(true, false) { Mirror.all[index % 3].slab(given) } else { given }
  lowest = search(slab).map(pattern => pattern.load_factor).min() else panic("no pattern was found")
  expect lowest <= 1.03 * known
}
