// The sentences and tables that tell the engineer what was found.
import ./border { Border }
import ./geometry { Point }
import ./pattern { Pattern }
import ./reinforcement { Layer }
import ./slab { Slab }
import ./snap { is_off_balance }

// Four significant figures, or all the whole digits if there are more.
fn figure(value: F64) -> Text {
  if value == 0.0 { return "0" }
  exponent = (value.abs() / 0.99995).log10().floor().to_int() else panic("a result isn't finite")
  if exponent < -5 {
    return "{(value / F64(10).powi(exponent)).to_fixed(3)}e{exponent}"
  }

  value.to_fixed(max(3 - exponent, 0))
}

// Adding zero turns -0 into 0.
fn meters(value: F64) -> Text { (value.round_to(3) + 0.0).to_fixed(3) }

fn position(at: Point) -> Text { "({meters(at.x)}, {meters(at.y)})" }

fn share(work: F64, pattern: Pattern) -> Text {
  total = pattern.absorbed_work()
  if total == 0.0 { "-" } else { "{(100.0 * work / total).to_fixed(1)}%" }
}

// Work that's under this share of its pattern's total is only rounding.
const least_work_share = 1e-6

fn work_figure(work: F64, pattern: Pattern) -> Text {
  if work < least_work_share * pattern.absorbed_work() { "0" } else { figure(work) }
}

// In radians. Each has a margin, so that rounding can't take 0.01 or 1,000 itself past it.
const small_turn = 0.01 - 1e-12
const tearing_turn = 1000.0 + 5e-5

fn turn_figure(hinge: Border, pattern: Pattern) -> Text {
  turn = hinge.course.rotation()
  if turn > tearing_turn and work_figure(hinge.work.total(), pattern) == "0" { return "tears" }
  if turn < small_turn { figure(turn) } else { turn.to_fixed(4) }
}

// A to Z, and then AA, AB and so on.
pub fn panel_name(panel: Int) -> Text {
  require panel >= 0

  letter = Char(u8(panel % 26) + 'A')
  if panel < 26 { "{letter}" } else { "{panel_name(panel / 26 - 1)}{letter}" }
}

// Every collapse load is put into words here.
pub fn collapse_load(slab: Slab, pattern: Pattern) -> Text {
  claim result.starts_with(
    "{figure(pattern.load_factor * slab.total_load())} kN, {figure(pattern.load_factor)} x "
  )
  claim result.ends_with("(upper bound on the true strength)")

  load = figure(pattern.load_factor * slab.total_load())
  "{load} kN, {figure(pattern.load_factor)} x the given loads "
    + "(upper bound on the true strength)"
}

// The findings, a sentence to a line.
pub fn summary(slab: Slab, governing: Pattern) -> List<Text> {
  claim result.size > 0 and result[0].ends_with("(upper bound on the true strength)")
  claim result[0] == "Collapse load: {collapse_load(slab, governing)}"

  // A slab that's known to be too weak is always called out, and no other is.
  claim (result[1] == "The slab CANNOT CARRY the given loads.") == (governing.load_factor < 1.0)

  // A slab that's off balance is called out next, unless it carries nothing anyway.
  claim (result[2] == "The slab would tip over unless its supports hold it down.")
    == (governing.load_factor != 0.0 and is_off_balance(slab))

  // The summary ends with the warning if any column remains.
  claim if any prop in slab.props { prop is not :wall(_, _) } {
    result[result.size - 1] == "Punching shear at the columns isn't checked, and may govern."
  }

  verdict = if governing.load_factor < 1.0 {
    "The slab CANNOT CARRY the given loads."
  } else {
    "This doesn't show that the slab is safe: a pattern that wasn't found may be weaker."
  }

  ["Collapse load: " + collapse_load(slab, governing), verdict]
    + tipping(slab, governing)
    + governing_steel(governing)
    + warnings(slab)
}

fn tipping(slab: Slab, governing: Pattern) -> List<Text> {
  if governing.load_factor == 0.0 or not is_off_balance(slab) { return [] }
  ["The slab would tip over unless its supports hold it down."]
}

fn warnings(slab: Slab) -> List<Text> {
  if slab.props.all(prop => prop is :wall(_, _)) { return [] }
  ["Punching shear at the columns isn't checked, and may govern."]
}

fn governing_steel(pattern: Pattern) -> List<Text> {
  layers = reinforcement.governing(pattern)
  if layers.is_empty() { return ["No reinforcement resists the weakest pattern."] }
  layers.map(layer => {
    "Governing reinforcement: {layer.title} ({share(layer.work_in(pattern), pattern)} of the work)"
  })
}

// `rank` is 0 for the weakest.
pub fn heading(rank: Int, slab: Slab, pattern: Pattern) -> Text {
  claim result.ends_with("(upper bound on the true strength)")
  claim if rank == 0 {
    result == "Pattern 1 governs: {collapse_load(slab, pattern)}"
  }

  claim if rank != 0 {
    result == "Pattern {rank + 1}: {collapse_load(slab, pattern)}"
  }

  "Pattern {rank + 1}{if rank == 0 { " governs" } else { "" }}: " + collapse_load(slab, pattern)
}

const negligible_share = 1e-4

// Where several hinges nearly meet at a point, tiny ones join them up.
fn is_negligible(hinge: Border, pattern: Pattern) -> Bool {
  hinge.course.length() < 0.0005
    and hinge.work.total() <= negligible_share * pattern.absorbed_work()
}

// The hinges that get a row and a number of their own, in that order.
pub fn numbered_hinges(pattern: Pattern) -> List<Border> {
  pattern.hinges().filter(hinge => not is_negligible(hinge, pattern))
}

pub fn hinge_count(pattern: Pattern) -> Int { numbered_hinges(pattern).size }

// The first row has the titles. The first `text_columns` columns hold words, and the rest numbers.
pub data Table { rows: List<List<Text>>, text_columns: Int }

fn hinge_row(number: Int, hinge: Border, pattern: Pattern) -> List<Text> {
  (course, work) = (hinge.course, hinge.work.total())
  beyond: Text = match hinge.kind {
    :moving(other) => panel_name(other)
    :still => "still"
    :edge(_) => "support"
  }

  [
    "{number}",
    course.fold.name,
    "{panel_name(course.panel)}/{beyond}",
    position(course.from),
    position(course.to),
    meters(course.length()),
    turn_figure(hinge, pattern),
    work_figure(work, pattern),
    share(work, pattern),
  ]
}

fn sum_row(title: Text, work: F64, pattern: Pattern) -> List<Text> {
  ["", title, "", "", "", "", "", figure(work), share(work, pattern)]
}

pub fn hinge_table(pattern: Pattern) -> Table {
  var rows: List<List<Text>> = [
    ["No.", "Hinge", "Between", "From", "To", "Length m", "Turn rad", "Work kNm", "Share"],
  ]
  for i, hinge in numbered_hinges(pattern) { rows.push(hinge_row(i + 1, hinge, pattern)) }

  tiny = pattern.hinges().filter(hinge => is_negligible(hinge, pattern))
  tiny_work = tiny.sum(hinge => hinge.work.total())
  if tiny_work > negligible_share * pattern.absorbed_work() {
    rows.push(sum_row("{tiny.size} tiny", tiny_work, pattern))
  }

  rows.push(sum_row("total", pattern.absorbed_work(), pattern))
  Table { rows, text_columns: 5 }
}

pub fn steel_table(slab: Slab, pattern: Pattern) -> Table {
  var rows: List<List<Text>> = [["Reinforcement", "Strength kNm/m", "Work kNm", "Share"]]
  for layer in Layer.all {
    work = layer.work_in(pattern)
    strength = figure(layer.strength(slab.steel))
    rows.push([layer.title, strength, work_figure(work, pattern), share(work, pattern)])
  }

  Table { rows, text_columns: 1 }
}

// In meters, as the deepest point drops by 1.
const least_lift = 0.001

// The sentence on work, and a line for the panels that lift, if any do.
pub fn balance(pattern: Pattern) -> List<Text> {
  work =
    "As the deepest point drops 1 m, the given loads do {figure(pattern.load_work)} kNm of work"
      + " and the hinges absorb {figure(pattern.absorbed_work())} kNm."
  lifting = pattern.panels().filter(panel => panel.lifts_by_over(least_lift))
  if lifting.is_empty() { return [work] }

  [work, "Panels that lift: {lifting.map(panel => panel_name(panel.number)).join(", ")}"]
}
