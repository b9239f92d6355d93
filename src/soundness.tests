// Checks what the search returns against plate theory, with none of the program's own arithmetic.
import ./geometry { Point, Rectangle, point }
import ./pattern { Pattern }
import ./ranking { weakest }
import ./reinforcement { Layer, governing }
import ./samples { any_slab, any_slab_on_a_grid, any_slab_on_broken_walls, rectangle, slab_of }
import ./search { search }
import ./seeds { seeds }
import ./slab { Load, Slab }
import ./support { supported_tiling }

fn surrounds(corners: [Point], at: Point) -> Bool {
  for i, from in corners {
    side = corners[(i + 1) % corners.size] - from
    if side.cross(at - from) < -1e-12 { return false }
  }

  // A panel that has shrunk to a point has no side that's long enough to shut anything out.
  bounds = Rectangle.around(corners)
  (at - at.max(bounds.low).min(bounds.high)).length() <= 1e-12
}

// This goes by the panels that are drawn. Which plane is lowest only matters within a hair of a
// hinge, where two of them seem to hold the point.
fn drop_at(pattern: Pattern, at: Point) -> F64 {
  var drop: F64? = none
  for facet in pattern.facets {
    if not surrounds(facet.corners, at) { continue }
    here = facet.plane.slope.dot(at) + facet.plane.offset
    drop = min(drop else here, here)
  }

  drop else 0.0
}

fn mean_over(steps: Int, value: fn(F64) -> F64) -> F64 {
  var sum = 0.0
  for i in 0..steps { sum += value((F64(i) + 0.5) / F64(steps)) }
  sum / F64(steps)
}

fn volume(pattern: Pattern, low: Point, high: Point) -> F64 {
  size = high - low
  size.x * size.y
    * mean_over(250, u => mean_over(250, v => drop_at(pattern, low + size.times(point(u, v)))))
}

fn sampled_work(load: Load, slab: Slab, pattern: Pattern) -> F64 {
  bounds = Rectangle.around(slab.outline.corners())
  match load {
    :uniform(pressure) => pressure * volume(pattern, bounds.low, bounds.high)
    :patch(pressure, area) => pressure * volume(pattern, area.low, area.high)
    :point(force, at) => force * drop_at(pattern, at.point())
    :line(per_meter, from, to) => {
      (start, span) = (from.point(), to.point() - from.point())
      per_meter * span.length() * mean_over(1000, t => drop_at(pattern, start + span * t))
    }
  }
}

fn expect_joined_and_supported(slab: Slab, pattern: Pattern) {
  for hinge in pattern.hinges() {
    for end in [hinge.course.from, hinge.course.to] {
      beyond = if hinge.kind is :sagging(i) { pattern.facets[i].plane.drop_at(end) } else { 0.0 }
      expect pattern.facets[hinge.course.panel].plane.drop_at(end).is_near(beyond, 1e-6)
    }
  }

  for edge in slab.outline.edges {
    if edge.support == :free { continue }
    expect mean_over(50, t => drop_at(pattern, edge.from.point().mix(edge.to.point(), t)).abs())
      < 1e-6
  }
}

// Every side of every moving panel is accounted for by one border, so no hinge is lost or doubled.
fn expect_one_border_for_each_side(pattern: Pattern) {
  for i, facet in pattern.facets {
    around = pattern.borders.filter(each => each.course.panel == i or each.kind == :sagging(i))
    expect around.size == facet.corners.size
    expect around.all(
      each => facet.corners.has(each.course.from) and facet.corners.has(each.course.to)
    )
  }
}

fn expect_johansen_work(slab: Slab, pattern: Pattern) {
  for border in pattern.borders {
    var kink = pattern.facets[border.course.panel].plane.slope, bars = slab.steel.top
    if border.kind is :sagging(other) {
      kink -= pattern.facets[other].plane.slope
      bars = slab.steel.bottom
    }

    angle = kink.y.atan2(kink.x)
    moment = bars.x * angle.cos().powi(2) + bars.y * angle.sin().powi(2)
    work = moment * (border.course.to - border.course.from).length() * kink.length()
    is_unrestrained = border.kind is :edge(:free) | :edge(:simple)
    expect border.work.total().is_near(if is_unrestrained { 0.0 } else { work }, 1e-4)
  }
}

test "the weakest patterns are true mechanisms, whose work balances" {
  seed = u32(each(0..12))
  slab = if each(true, false) { any_slab(seed) } else { any_slab_on_broken_walls(seed) }
  for pattern in weakest(search(slab), 2) {
    expect_joined_and_supported(slab, pattern)
    expect_one_border_for_each_side(pattern)
    expect_johansen_work(slab, pattern)
    done = pattern.load_factor * slab.loads.sum(load => sampled_work(load, slab, pattern))
    expect done.is_near(pattern.hinges().sum(hinge => hinge.work.total()), 0.01 * done)
  }
}

// The part of a polygon where `margin` isn't negative.
fn trimmed(corners: [Point], margin: fn(Point) -> F64) -> List<Point> {
  var kept = List<Point>()
  for i, from in corners {
    to = corners[(i + 1) % corners.size]
    if margin(from) >= 0.0 { kept.push(from) }
    if margin(from) * margin(to) < 0.0 {
      kept.push(from + (to - from) * (margin(from) / (margin(from) - margin(to))))
    }
  }

  kept
}

// The volume that's swept within a rectangle. Each panel is a fan of triangular prisms.
fn swept_volume(pattern: Pattern, area: Rectangle) -> F64 {
  var volume = 0.0
  for facet in pattern.facets {
    var part = trimmed(trimmed(facet.corners, at => at.x - area.low.x), at => area.high.x - at.x)
    part = trimmed(trimmed(part, at => at.y - area.low.y), at => area.high.y - at.y)
    for i in 2..part.size {
      drops =
        [part[0], part[i - 1], part[i]].sum(at => facet.plane.slope.dot(at) + facet.plane.offset)
      volume += (part[i - 1] - part[0]).cross(part[i] - part[0]) * drops / 6.0
    }
  }

  volume
}

// The drop only bends where a line crosses a border, so between those the middle is the mean.
fn mean_drop_along(pattern: Pattern, start: Point, span: Point) -> F64 {
  crossings = pattern.borders.map(border => {
    along = border.course.to - border.course.from
    (border.course.from - start).cross(along) / span.cross(along)
  })

  stops = (crossings.filter(t => 0.0 < t < 1.0) + [0.0, 1.0]).sorted_by(t => t)
  var mean = 0.0
  for i in 1..stops.size {
    middle = start + span * ((stops[i - 1] + stops[i]) / 2.0)
    mean += (stops[i] - stops[i - 1]) * drop_at(pattern, middle)
  }

  mean
}

fn integrated_work(load: Load, slab: Slab, pattern: Pattern) -> F64 {
  match load {
    :uniform(pressure) => pressure * swept_volume(pattern, Rectangle.around(slab.outline.corners()))
    :patch(pressure, area) => pressure * swept_volume(pattern, area)
    :point(force, at) => force * drop_at(pattern, at.point())
    :line(per_meter, from, to) => {
      span = to.point() - from.point()
      per_meter * span.length() * mean_drop_along(pattern, from.point(), span)
    }
  }
}

// The layers that govern are those within 0.1% of the most work, if any of them does work.
fn expect_busiest_bars_govern(pattern: Pattern) {
  sagging = pattern.hinges().filter(hinge => hinge.kind is :sagging(_))
  hogging = pattern.hinges().filter(hinge => hinge.kind is not :sagging(_))
  works = [
    (Layer.bottom_x, sagging.sum(hinge => hinge.work.x)),
    (Layer.bottom_y, sagging.sum(hinge => hinge.work.y)),
    (Layer.top_x, hogging.sum(hinge => hinge.work.x)),
    (Layer.top_y, hogging.sum(hinge => hinge.work.y)),
  ]

  most = works.map(((_, work)) => work).max() else 0.0
  expect governing(pattern)
    == works.filter_map(((layer, work)) => if work > 0.0 and work >= 0.999 * most {
      layer
    } else {
      none
    })
}

fn expect_sound(slab: Slab, pattern: Pattern) {
  expect_joined_and_supported(slab, pattern)
  expect_one_border_for_each_side(pattern)
  expect_johansen_work(slab, pattern)
  expect_busiest_bars_govern(pattern)

  done = slab.loads.sum(load => integrated_work(load, slab, pattern))
  absorbed = pattern.hinges().sum(hinge => hinge.work.total())

  // A tiny, steep panel may lose nine of a float's digits, and a report shows four.
  expect pattern.load_work.is_near(done, 1e-5 * done)
  expect (pattern.load_factor * done).is_near(absorbed, 1e-5 * absorbed)
}

// `--show` can print any pattern that the search returns.
test "every pattern is a true mechanism, whose work balances" {
  seed = u32(each(0..20))
  slab = match each(0..3) {
    0 => any_slab(seed)
    1 => any_slab_on_broken_walls(seed)
    else => any_slab_on_a_grid(seed)
  }

  patterns = search(slab)
  expect not patterns.is_empty()
  for pattern in patterns { expect_sound(slab, pattern) }
}

// The first once had a sliver with a slope of 1e17, whose hinge was 32 m out of joint. The others
// fold within a micron of a load.
test "patterns at the limit of what floats resolve are true mechanisms too" {
  slab = match each(0..3) {
    0 => slab_of(
      "corner 0 0 simple; corner 5 0 free; corner 7 3 free; corner 2 3 fixed; corner 1 1.5 simple;"
        + "bottom 24 29; top 0 0; uniform 10; point 80 at 3.695465 1.318166"
    )
    1 => any_slab_on_a_grid(180)
    else => any_slab_on_a_grid(800)
  }

  for pattern in search(slab) { expect_sound(slab, pattern) }
}

fn distance_to_segment(at: Point, from: Point, to: Point) -> F64 {
  progress = (at - from).dot(to - from) / (to - from).length_squared()
  (at - from.mix(to, progress.clamp(0.0, 1.0))).length()
}

// This goes by where the work is absorbed, whatever kind of side the program takes it for. A border
// and an edge run together if both pass within 4 mm of two places that are 10 cm apart.
fn expect_free_turning_at_edges(slab: Slab, pattern: Pattern) {
  for edge in slab.outline.edges {
    if edge.support == :fixed { continue }
    (start, end) = (edge.from.point(), edge.to.point())
    for border in pattern.borders {
      (from, to) = (border.course.from, border.course.to)
      meetings = [from, to, start, end].filter(
        at => distance_to_segment(at, from, to) < 0.004
          and distance_to_segment(at, start, end) < 0.004
      )
      if meetings.any(a => meetings.any(b => (a - b).length() > 0.1)) {
        expect not border.is_hinge() and border.work.total() == 0.0
      }
    }
  }
}

test "in every pattern, the slab turns freely along its simple supports and free edges" {
  slab = any_slab_on_broken_walls(u32(each(0..60)))
  for pattern in search(slab) { expect_free_turning_at_edges(slab, pattern) }
}

// Strips that span each way as beams are in equilibrium, so the slab is at least that strong.
test "no load is found below what the strip method shows to be safe" {
  (south, east, width) = (each("simple", "fixed"), each("simple", "fixed"), each(3.0, 40.0))
  slab = rectangle(width, 2.0, "{south} {east} {south} {east}", "bottom 7 3; top 2 5; uniform 1")
  along_x = 8.0 * (if east == "fixed" { 9.0 } else { 7.0 }) / (width * width)
  along_y = 8.0 * (if south == "fixed" { 8.0 } else { 3.0 }) / 4.0
  expect search(slab).all(pattern => pattern.load_factor >= along_x + along_y)
}

test "every sketch of the search holds the slab on its supports, with no panel added" {
  seed = u32(each(0..12))
  slab = if each(true, false) { any_slab(seed) } else { any_slab_on_broken_walls(seed) }
  for sketch in seeds(slab) + search(slab).map(pattern => pattern.sketch) {
    planes = sketch.map(tilt => tilt.exact_plane())
    expect supported_tiling(slab.outline, planes).planes == planes
  }
}
