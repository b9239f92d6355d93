// Checks what the search returns against plate theory, with none of the program's own arithmetic.
import ./border { Border }
import ./geometry { Plane, Point, Rectangle, point }
import ./pattern { Pattern }
import ./ranking { weakest }
import ./reinforcement { Layer, governing }
import ./relief { Relief }
import ./samples {
  all_free, any_relief, any_slab, any_slab_loaded_to_its_props, any_slab_on_a_grid,
  any_slab_on_broken_walls, any_slab_on_piers, any_slab_on_props, rectangle, slab_of,
  with_any_funnel,
}
import ./search { search }
import ./seeds { seeds }
import ./sketch { Tilt }
import ./slab { Load, Slab }
import ./support { supported_tiling }
import ./survey { survey }
import ./work { Facet }

fn surrounds(corners: [Point], at: Point) -> Bool {
  for i, from in corners {
    side = corners[(i + 1) % corners.size] - from
    if side.cross(at - from) < -1e-12 { return false }
  }

  // A panel that has shrunk to a point has no side that's long enough to shut anything out.
  bounds = Rectangle.around(corners)
  (at - at.max(bounds.low).min(bounds.high)).length() <= 1e-12
}

// This goes by the panels that are drawn. Which plane is lowest only matters within a hair of a
// hinge, where two of them seem to hold the point.
fn drop_at(pattern: Pattern, at: Point) -> F64 {
  var drop: F64? = none
  for facet in pattern.facets {
    if not surrounds(facet.corners, at) { continue }
    here = facet.plane.slope.dot(at) + facet.plane.offset
    drop = min(drop else here, here)
  }

  drop else 0.0
}

fn mean_over(steps: Int, value: fn(F64) -> F64) -> F64 {
  var sum = 0.0
  for i in 0..steps { sum += value((F64(i) + 0.5) / F64(steps)) }
  sum / F64(steps)
}

fn volume(pattern: Pattern, low: Point, high: Point) -> F64 {
  size = high - low
  size.x * size.y
    * mean_over(250, u => mean_over(250, v => drop_at(pattern, low + size.times(point(u, v)))))
}

fn sampled_work(load: Load, slab: Slab, pattern: Pattern) -> F64 {
  bounds = Rectangle.around(slab.outline.corners())
  match load {
    :uniform(pressure) => pressure * volume(pattern, bounds.low, bounds.high)
    :patch(pressure, area) => pressure * volume(pattern, area.low, area.high)
    :point(force, at) => force * drop_at(pattern, at.point())
    :line(per_meter, from, to) => {
      (start, span) = (from.point(), to.point() - from.point())
      per_meter * span.length() * mean_over(1000, t => drop_at(pattern, start + span * t))
    }
  }
}

fn expect_joined_and_supported(slab: Slab, pattern: Pattern) {
  panels = pattern.panels()
  for hinge in pattern.hinges() {
    for end in [hinge.course.from, hinge.course.to] {
      beyond = if hinge.kind is :moving(i) { panels[i].plane.drop_at(end) } else { 0.0 }
      expect panels[hinge.course.panel].plane.drop_at(end).is_near(beyond, 1e-6)
    }
  }

  for edge in slab.outline.edges {
    if edge.support == :free { continue }
    expect mean_over(50, t => drop_at(pattern, edge.from.point().mix(edge.to.point(), t)).abs())
      < 1e-6
  }

  // This looks along the sides and the diagonals of each prop.
  for corners in slab.props.map(prop => prop.footprint()) {
    for i, from in corners {
      for to in corners[i..] {
        expect drop_at(pattern, from).abs() < 1e-6
        expect mean_over(20, t => drop_at(pattern, from.mix(to, t)).abs()) < 1e-6
      }
    }
  }
}

// The same for both ways along a side.
fn ends_of(from: Point, to: Point) -> List<(u64, u64)> {
  [from, to].map(at => (at.x.bits(), at.y.bits())).sorted()
}

// Every side of every moving panel is accounted for by one border, so no hinge is lost or doubled.
// Only a side that two of its own facets share has none.
fn expect_one_border_for_each_side(pattern: Pattern) {
  for i, panel in pattern.panels() {
    facets = panel.facets
    var unmatched = Map<List<(u64, u64)>, Int>()
    for facet in facets {
      for j, from in facet.corners {
        unmatched.increment(ends_of(from, facet.corners[(j + 1) % facet.corners.size]))
      }
    }

    for border in pattern.borders {
      if border.course.panel == i or border.kind == :moving(i) {
        unmatched.get_or_insert(ends_of(border.course.from, border.course.to), 0) -= 1
      }
    }

    expect unmatched.all(
      (_, count) => count == 0 or (facets.size > 1 and count > 0 and count % 2 == 0)
    )
  }
}

// A hinge sags if the plane beyond it passes under the facet that it borders. That facet may be too
// thin for floats, but it's on the left as its corners run.
fn sags_beside(facets: [Facet], border: Border, beyond: Plane) -> Bool {
  for (from, to) in [
    (border.course.from, border.course.to),
    (border.course.to, border.course.from),
  ] {
    for facet in facets {
      for i, corner in facet.corners {
        if corner == from and facet.corners[(i + 1) % facet.corners.size] == to {
          return (to - from).cross(beyond.slope - facet.plane.slope) > 0.0
        }
      }
    }
  }

  panic("a border has no facet")
}

fn expect_johansen_work(slab: Slab, pattern: Pattern) {
  panels = pattern.panels()
  for border in pattern.borders {
    facets = panels[border.course.panel].facets
    beyond = if border.kind is :moving(other) { panels[other].plane } else { Plane.level(0.0) }
    kink = facets[0].plane.slope - beyond.slope
    bars = if sags_beside(facets, border, beyond) { slab.steel.bottom } else { slab.steel.top }
    angle = kink.y.atan2(kink.x)
    moment = bars.x * angle.cos().powi(2) + bars.y * angle.sin().powi(2)
    work = moment * (border.course.to - border.course.from).length() * kink.length()
    is_unrestrained = border.kind is :edge(:free) | :edge(:simple)
    expect border.work.total().is_near(if is_unrestrained { 0.0 } else { work }, 1e-4)
  }
}

test "the weakest patterns are true mechanisms, whose work balances" {
  set_time_limit(120s)
  seed = u32(each(0..12))
  slab = if each(true, false) { any_slab(seed) } else { any_slab_on_broken_walls(seed) }
  for pattern in weakest(search(slab), 2) {
    expect_joined_and_supported(slab, pattern)
    expect_one_border_for_each_side(pattern)
    expect_johansen_work(slab, pattern)
    done = pattern.load_factor * slab.loads.sum(load => sampled_work(load, slab, pattern))
    expect done.is_near(pattern.hinges().sum(hinge => hinge.work.total()), 0.01 * done)
  }
}

// The part of a polygon where `margin` isn't negative.
fn trimmed(corners: [Point], margin: fn(Point) -> F64) -> List<Point> {
  var kept = List<Point>()
  for i, from in corners {
    to = corners[(i + 1) % corners.size]
    if margin(from) >= 0.0 { kept.push(from) }
    if margin(from) * margin(to) < 0.0 {
      kept.push(from + (to - from) * (margin(from) / (margin(from) - margin(to))))
    }
  }

  kept
}

// The volume that's swept within a rectangle. Each panel is a fan of triangular prisms.
fn swept_volume(pattern: Pattern, area: Rectangle) -> F64 {
  var volume = 0.0
  for facet in pattern.facets {
    var part = trimmed(trimmed(facet.corners, at => at.x - area.low.x), at => area.high.x - at.x)
    part = trimmed(trimmed(part, at => at.y - area.low.y), at => area.high.y - at.y)
    for i in 2..part.size {
      drops =
        [part[0], part[i - 1], part[i]].sum(at => facet.plane.slope.dot(at) + facet.plane.offset)
      volume += (part[i - 1] - part[0]).cross(part[i] - part[0]) * drops / 6.0
    }
  }

  volume
}

// The drop only bends where a line crosses a border, so between those the middle is the mean.
fn mean_drop_along(pattern: Pattern, start: Point, span: Point) -> F64 {
  crossings = pattern.borders.map(border => {
    along = border.course.to - border.course.from
    (border.course.from - start).cross(along) / span.cross(along)
  })

  stops = (crossings.filter(t => 0.0 < t < 1.0) + [0.0, 1.0]).sorted_by(t => t)
  var mean = 0.0
  for i in 1..stops.size {
    middle = start + span * ((stops[i - 1] + stops[i]) / 2.0)
    mean += (stops[i] - stops[i - 1]) * drop_at(pattern, middle)
  }

  mean
}

fn integrated_work(load: Load, slab: Slab, pattern: Pattern) -> F64 {
  match load {
    :uniform(pressure) => pressure * swept_volume(pattern, Rectangle.around(slab.outline.corners()))
    :patch(pressure, area) => pressure * swept_volume(pattern, area)
    :point(force, at) => force * drop_at(pattern, at.point())
    :line(per_meter, from, to) => {
      span = to.point() - from.point()
      per_meter * span.length() * mean_drop_along(pattern, from.point(), span)
    }
  }
}

// The layers that govern are those within 0.1% of the most work, if any of them does work.
fn expect_busiest_bars_govern(pattern: Pattern) {
  sagging = pattern.hinges().filter(hinge => hinge.course.fold == :sagging)
  hogging = pattern.hinges().filter(hinge => hinge.course.fold == :hogging)
  works = [
    (Layer.bottom_x, sagging.sum(hinge => hinge.work.x)),
    (Layer.bottom_y, sagging.sum(hinge => hinge.work.y)),
    (Layer.top_x, hogging.sum(hinge => hinge.work.x)),
    (Layer.top_y, hogging.sum(hinge => hinge.work.y)),
  ]

  most = works.map(((_, work)) => work).max() else 0.0
  expect governing(pattern)
    == works.filter_map(((layer, work)) => if work > 0.0 and work >= 0.999 * most {
      layer
    } else {
      none
    })
}

// No hinge inside the slab carries on from another between the same two panels.
fn expect_whole_hinges(pattern: Pattern) {
  var ends = Set<(List<Int>, Bool, u64, u64)>()
  for hinge in pattern.hinges() {
    if hinge.kind is :edge(_) or hinge.course.length() < 1e-9 { continue }
    panels = [hinge.course.panel, if hinge.kind is :moving(other) { other } else { -1 }].sorted()
    for end in [hinge.course.from, hinge.course.to] {
      key = (panels, hinge.sags(), end.x.bits(), end.y.bits())
      expect not ends.has(key)
      ends.add(key)
    }
  }
}

fn expect_sound(slab: Slab, pattern: Pattern) {
  expect_joined_and_supported(slab, pattern)
  expect_one_border_for_each_side(pattern)
  expect_johansen_work(slab, pattern)
  expect_busiest_bars_govern(pattern)
  expect_whole_hinges(pattern)

  done = slab.loads.sum(load => integrated_work(load, slab, pattern))
  absorbed = pattern.hinges().sum(hinge => hinge.work.total())

  // A tiny, steep panel may lose nine of a float's digits, and a report shows four.
  expect pattern.load_work.is_near(done, 1e-5 * done)
  expect (pattern.load_factor * done).is_near(absorbed, 1e-5 * absorbed)
}

// `--show` can print any pattern that the search returns.
test "every pattern is a true mechanism, whose work balances" {
  set_time_limit(120s)
  seed = u32(each(0..20))
  slab = match each(0..4) {
    0 => any_slab(seed)
    1 => any_slab_on_broken_walls(seed)
    2 => any_slab_on_piers(seed)
    else => any_slab_on_a_grid(seed)
  }

  patterns = search(slab)
  expect not patterns.is_empty()
  for pattern in patterns { expect_sound(slab, pattern) }
}

test "on columns and walls too, every pattern is a true mechanism, whose work balances" {
  set_time_limit(120s)
  slab = any_slab_on_props(u32(each(0..12)))
  patterns = search(slab)
  expect not patterns.is_empty()
  for pattern in patterns {
    expect_sound(slab, pattern)
    dishes = pattern.relief.exact_dishes()
    expect supported_tiling(
      slab.outline,
      slab.props,
      dishes,
      pattern.relief.exact_funnels(),
    )?.dishes == dishes
  }
}

// These cross sagging hinges with hogging ones, and some of them lift.
test "any relief is a true mechanism, whose load is what a survey estimates" (seed: u32) {
  slab = any_slab(seed)
  relief = any_relief(slab, seed)
  pattern = Pattern.from_relief(slab, relief) else panic("no load moves")
  expect_sound(slab, pattern)

  found = survey(slab, relief) else panic("no load moves")
  expect found.load_factor.is_near(pattern.load_factor, 1e-9 * (1.0 + pattern.load_factor))
}

test "so is one with funnels, which may overlap" (seed: u32) {
  bare = any_slab(seed)
  (once, funneled) = with_any_funnel(bare, any_relief(bare, seed), seed)
  (slab, relief) = with_any_funnel(once, funneled, Int(seed) + 1)
  pattern = Pattern.from_relief(slab, relief) else panic("no load moves")
  expect_sound(slab, pattern)

  found = survey(slab, relief) else panic("no load moves")
  expect found.load_factor.is_near(pattern.load_factor, 1e-9 * (1.0 + pattern.load_factor))
}

// The first once had a sliver with a slope of 1e17, whose hinge was 32 m out of joint. The others
// fold within a micron of a load.
test "patterns at the limit of what floats resolve are true mechanisms too" {
  set_time_limit(120s)
  slab = match each(0..3) {
    0 => slab_of(
      "corner 0 0 simple; corner 5 0 free; corner 7 3 free; corner 2 3 fixed; corner 1 1.5 simple;"
        + "bottom 24 29; top 0 0; uniform 10; point 80 at 3.695465 1.318166"
    )
    1 => any_slab_on_a_grid(180)
    else => any_slab_on_a_grid(800)
  }

  for pattern in search(slab) { expect_sound(slab, pattern) }
}

fn distance_to_segment(at: Point, from: Point, to: Point) -> F64 {
  progress = (at - from).dot(to - from) / (to - from).length_squared()
  (at - from.mix(to, progress.clamp(0.0, 1.0))).length()
}

// This goes by where the work is absorbed, whatever kind of side the program takes it for. A border
// and an edge run together if both pass within 4 mm of two places that are 10 cm apart.
fn expect_free_turning_at_edges(slab: Slab, pattern: Pattern) {
  for edge in slab.outline.edges {
    if edge.support == :fixed { continue }
    (start, end) = (edge.from.point(), edge.to.point())
    for border in pattern.borders {
      (from, to) = (border.course.from, border.course.to)
      meetings = [from, to, start, end].filter(
        at => distance_to_segment(at, from, to) < 0.004
          and distance_to_segment(at, start, end) < 0.004
      )
      if meetings.any(a => meetings.any(b => (a - b).length() > 0.1)) {
        expect not border.is_hinge() and border.work.total() == 0.0
      }
    }
  }
}

test "in every pattern, the slab turns freely along its simple supports and free edges" {
  set_time_limit(120s)
  slab = any_slab_on_broken_walls(u32(each(0..60)))
  for pattern in search(slab) { expect_free_turning_at_edges(slab, pattern) }
}

// Strips that span each way as beams are in equilibrium, so the slab is at least that strong.
test "no load is found below what the strip method shows to be safe" {
  (south, east, width) = (each("simple", "fixed"), each("simple", "fixed"), each(3.0, 40.0))
  slab = rectangle(width, 2.0, "{south} {east} {south} {east}", "bottom 7 3; top 2 5; uniform 1")
  along_x = 8.0 * (if east == "fixed" { 9.0 } else { 7.0 }) / (width * width)
  along_y = 8.0 * (if south == "fixed" { 8.0 } else { 3.0 }) / 4.0
  expect search(slab).all(pattern => pattern.load_factor >= along_x + along_y)
}

test "every sketch of the search holds the slab on its supports, with no panel added" {
  set_time_limit(120s)
  seed = u32(each(0..12))
  slab = if each(true, false) { any_slab(seed) } else { any_slab_on_broken_walls(seed) }
  for relief in seeds(slab).map(seed_sketch => Relief.of(seed_sketch))
      + search(slab).map(pattern => pattern.relief) {
    expect supported_tiling(slab.outline, slab.props, relief.exact_dishes(), [])?.dishes
      == relief.exact_dishes()
  }
}

// Without a sagging hinge, the slab can only drop outside the shape that its supports surround.
test "with no top bars, a slab carries nothing just if a load reaches past its supports" {
  set_time_limit(240s)
  (seed, beyond) = (u32(each(0..8)), each(0.0, 1e-6))
  patterns = search(any_slab_loaded_to_its_props(seed, beyond))
  expect not patterns.is_empty()
  expect patterns.any(pattern => pattern.load_factor == 0.0) == (beyond > 0.0)
}

test "an overhang that snaps off at any angle counts only if a load is on it" (
  seed: u32,
  degrees: u16,
) {
  (angle, east) = (F64(degrees).to_radians(), point(1.0, 0.0))
  for (beyond, outward) in [(0.0, point(angle.cos(), angle.sin())), (0.0, east), (1e-6, east)] {
    slab = any_slab_loaded_to_its_props(seed, beyond)
    sketch = [Tilt.against(slab.props.flat_map(prop => prop.corners()), outward)]
    load_factor: F64? = if beyond > 0.0 { 0.0 } else { none }
    expect Pattern.from_sketch(slab, sketch)?.load_factor == load_factor

    // The loads' work is worked out another way for a relief that isn't one plain dish.
    relief = Relief { ..Relief.of(sketch), dishes: [[1], [0]] }
    expect Pattern.from_relief(slab, relief)?.load_factor == load_factor
  }
}

// Its weakest dish is at 3.225 x. But with no top bars, a quarter fan at a corner column absorbs
// only π/2 times the bottom strength, so four of them give way at about 2π × 30 / 80 = 2.356 x.
test "on four columns with no top bars, a true mechanism with fans governs, and not a bare corner" {
  set_time_limit(120s)
  loading = "bottom 30 30; top 0 0; patch 5 from 0.15 0.15 to 4.15 4.15;"
    + "column at 0.15 0.15; column at 0.15 4.15; column at 4.15 0.15; column at 4.15 4.15"
  slab = rectangle(4.3, 4.3, all_free, loading)
  governing = weakest(search(slab), 1)[0]
  expect_sound(slab, governing)
  expect 2.356 < governing.load_factor < 2.6
}
