// These tests run the real main on a simulated machine.
import server/scenarios { CommandResult, read_file, run_command }
import ./samples { on_a_wall_and_a_pier }

// As a beam, this carries 8 (30 + 10) / 4² = 20 kN/m².
const span = """
  corner 0 0 free
  corner 4 0 fixed
  corner 4 1 free
  corner 0 1 fixed
  bottom 30 30
  top 10 10
  uniform 8
  """

fn with_tool(scene: fn()) {
  scenarios.run(main, autostart: false, files: [("span.slab", span)], scene)
}

fn summary_of(slab: Str) -> List<Text> {
  output = run_command("", input: slab).stdout
  output.lines()[..3].map(line => "{line}")
}

test "the report gives the load, the steel that governs and each hinge's work" with scenarios {
  with_tool(() => {
    expect summary_of(span) == [
      "Collapse load: 80.00 kN, 2.500 x the given loads (upper bound on the true strength)",
      "This doesn't show that the slab is safe: a pattern that wasn't found may be weaker.",
      "Governing reinforcement: bottom bars along x (75.0% of the work)",
    ]

    output = run_command("span.slab -n 1").stdout.words().list().join(" ")
    expect output.contains("1 sagging B/A (2.000, 1.000) (2.000, 0.000) 1.000 1.0000 30.00 75.0%")
    expect output.contains("B/support (4.000, 0.000) (4.000, 1.000) 1.000 0.5000 5.000 12.5%")
    expect output.contains("total 40.00 100.0%")
    expect output.contains("top bars along x 10.00 10.00 25.0% top bars along y 10.00 0 0.0%")
  })
}

test "a slab that's too weak, or that nothing resists, is called out" with scenarios {
  with_tool(() => {
    expect summary_of(span + "\nuniform 12.1")[1] == "The slab CANNOT CARRY the given loads."
    expect summary_of(span.replace("0 fixed", "0 free").replace("fixed", "simple")) == [
      "Collapse load: 0 kN, 0 x the given loads (upper bound on the true strength)",
      "The slab CANNOT CARRY the given loads.",
      "No reinforcement resists the weakest pattern.",
    ]
  })
}

test "mistakes get a message and an exit code" with scenarios {
  with_tool(() => {
    expect run_command("", input: span + "\npoint 1 at 9 9") == CommandResult {
      exit_code: 1,
      stderr: "slabfold: line 8: this load reaches off the slab\n",
    }

    expect run_command("x")
      == CommandResult { exit_code: 2, stderr: "slabfold: \"x\": no such file or folder\n" }
    expect run_command("span.slab --show 0").exit_code == 2
    expect run_command("--help").stdout.contains("corner X Y SUPPORT")
  })
}

test "--svg saves the same findings, with a plan" with scenarios {
  with_tool(() => {
    expect run_command("span.slab --svg out.svg") == run_command("span.slab")
    svg = read_file("out.svg") else panic("nothing was saved")
    expect summary_of(span).all(line => svg.contains(line.replace("'", "&#39;")))
    expect svg.contains(`<polyline points="450,247 450,452" stroke="#1558b0"`)
    expect svg.contains(">75.0%</text>")
  })
}

test "--svg never replaces the slab, and says if it can't save" with scenarios {
  with_tool(() => {
    expect run_command("span.slab --svg ./span.slab").exit_code == 2
    expect read_file("span.slab") == span
    expect run_command("span.slab --svg missing/out.svg").exit_code == 3
  })
}

test "--svg doesn't replace a slab that came on standard input" with scenarios {
  with_tool(() => {
    expect run_command("--svg span.slab", input: span) == CommandResult {
      exit_code: 2,
      stderr: "slabfold: --svg would overwrite the slab's own file\n",
    }

    expect read_file("span.slab") == span
  })
}

// The lines of a report, with single spaces.
fn lines_of(options: Str, slab: Str) -> List<Text> {
  output = run_command(options, input: slab.replace(";", "\n")).stdout
  output.lines().map(line => line.words().list().join(" "))
}

const skew_span = "corner 0 0 free; corner 8 0 simple; corner 12 5 free; corner 4 5 simple;"
  + "bottom 30 30; top 30 30; uniform 10"

test "a skew span's supports aren't shown as hinges, in either report" with scenarios {
  with_tool(() => {
    printed = lines_of("--show 20 --svg out.svg", skew_span).join("\n")
    svg = read_file("out.svg") else panic("nothing was saved")
    for corner in ["(0.000, 0.000)", "(8.000, 0.000)", "(12.000, 5.000)", "(4.000, 5.000)"] {
      expect not printed.contains(corner) and not svg.contains(corner)
    }

    expect printed.contains("(8.000, 5.000)") and svg.contains("(8.000, 5.000)")
  })
}

// Each has its governing load, and that pattern's hinges.
const reported_slabs: List<(Text, Text, List<Text>)> = [
  (
    skew_span,
    "246.0 kN, 0.6150",
    ["1 sagging B/A (8.000, 5.000) (4.000, 0.000) 6.403 0.6403 123.0 100.0%"],
  ),
  (
    "corner 0 0 simple; corner 5 0 free; corner 6 0 free; corner 6 4 simple; corner 0 4 free;"
      + "bottom 30 30; top 30 30; uniform 10",
    "360.0 kN, 1.500",
    ["1 sagging B/A (6.000, 2.000) (0.000, 2.000) 6.000 1.0000 180.0 100.0%"],
  ),
  (
    "corner 0 0 simple; corner 5.5 0 free; corner 7 0 free; corner 7 3 fixed; corner 0 3 free;"
      + "bottom 19 32; top 49 41; uniform 8",
    "941.1 kN, 5.602",
    [
      "1 sagging B/A (7.000, 1.195) (0.000, 1.195) 7.000 1.3908 311.5 66.2%",
      "2 hogging A/support (7.000, 3.000) (0.000, 3.000) 7.000 0.5540 159.0 33.8%",
    ],
  ),
  (
    "corner 0 0 simple; corner 0.2 0 free; corner 5.8 0 simple; corner 6 0 free; corner 6 8 simple;"
      + "corner 5.8 8 free; corner 0.2 8 simple; corner 0 8 free; bottom 30 30; top 30 30; uniform 10",
    "180.0 kN, 0.3750",
    ["1 sagging B/A (6.000, 4.000) (0.000, 4.000) 6.000 0.5000 90.00 100.0%"],
  ),
  (
    "corner 0 0 simple; corner 6 0 free; corner 6 4 simple; corner 0 4 free; bottom 30 30;"
      + "top 30 30; line 100 from 0 0.02 to 6 0.02",
    "9045 kN, 15.08",
    ["1 sagging B/A (6.000, 0.020) (0.000, 0.020) 6.000 50.2513 9045 100.0%"],
  ),
]

fn hinge_rows(lines: [Text]) -> List<Text> {
  lines.filter(line => line.contains(" sagging ") or line.contains(" hogging "))
}

// Whether a row's hinge has both ends within 5 mm of y = 0, where no slab above has a fixed edge.
fn is_along_south(row: Str) -> Bool {
  ys = row.words().filter_map(word => try word.strip_suffix(")")?.to_float())
  ys.size == 2 and ys.all(y => y <= 0.005)
}

test "spans on part walls and pads keep their real hinges, and show no others" with scenarios {
  (slab, load, hinges) = reported_slabs[each(0..reported_slabs.size)]
  with_tool(() => {
    governing = lines_of("--show 1", slab)
    expect governing[0].starts_with("Collapse load: {load} x")
    expect hinge_rows(governing) == hinges
    expect not hinge_rows(lines_of("--show 20", slab)).any(row => is_along_south(row))
  })
}

const mezzanine = "corner 0 0 free; corner 8 0 simple; corner 8 5 fixed; corner 0 5 simple;"
  + "bottom 30 20; top 20 20; uniform 6; point 80 at 3 0.4"

// The first number after `marker`.
fn number_after(marker: Str, line: Str) -> F64 {
  rest = line.cut_text(marker).1 else panic("no {marker} in {line}")
  rest.words().first()?.to_float() else panic("no number after {marker} in {line}")
}

test "in both reports, only the lowest load governs, and each is an upper bound" with scenarios {
  set_time_limit(120s)
  with_tool(() => {
    lines = lines_of("--show 20 --svg out.svg", mezzanine)
    svg = read_file("out.svg") else panic("nothing was saved")
    headings = lines.filter(line => line.starts_with("Pattern "))
    loads = headings.map(heading => number_after(":", heading))
    expect loads.size > 3 and loads.is_sorted() and loads[0] < loads[loads.size - 1]
    expect lines[0].replace("Collapse load", "Pattern 1 governs") == headings[0]
    expect lines.count(line => line.contains("governs")) == 1 and svg.count("governs") == 1
    for line in headings + [lines[0]] {
      expect line.ends_with("(upper bound on the true strength)") and svg.contains(">{line}<")
    }
  })
}

test "in every pattern that's printed, the figures add up" with scenarios {
  set_time_limit(120s)
  with_tool(() => {
    sections = lines_of("--show 20", mezzanine).join("\n").split_text("\nPattern ").list()
    for section in sections[1..] {
      (done, absorbed) = (number_after("loads do", section), number_after("hinges absorb", section))
      factor = number_after("kN,", section)
      expect (factor * done).is_near(absorbed, 0.002 * absorbed)
      expect number_after(":", section).is_near(factor * 320.0, 0.001 * factor * 320.0)

      rows = hinge_rows(section.lines().map(line => "{line}"))
      works = rows.map(row => row.words().get(9)?.to_float() else panic("no work in {row}"))
      expect works.sum().is_near(absorbed, 0.002 * absorbed)
    }
  })
}

test "a slab with no bars at all carries nothing" with scenarios {
  with_tool(() => {
    bare = span.replace("30 30", "0 0").replace("10 10", "0 0") + "\nline 5 from 1 0 to 1 1"
    expect summary_of(bare) == [
      "Collapse load: 0 kN, 0 x the given loads (upper bound on the true strength)",
      "The slab CANNOT CARRY the given loads.",
      "No reinforcement resists the weakest pattern.",
    ]
    expect run_command("--svg out.svg", input: bare).exit_code == 0
  })
}

test "a slab that floats can't resolve is refused, and given no load" with scenarios {
  with_tool(() => {
    sliver = "corner 9999 0 simple\ncorner 9999.000001 0 simple\ncorner 9999.000001 1 simple\n"
      + "corner 9999 1 simple\nbottom 1 1\ntop 1 1\nuniform 1"
    expect run_command("", input: sliver) == CommandResult {
      exit_code: 1,
      stderr: "slabfold: the slab is too narrow, or its loads too near a support, to analyze\n",
    }
  })
}

// Its walls are slanted, so that no millimeter between their ends is exactly on one.
const slanted = "corner 0 0 simple; corner 7 2 free; corner 6 5.5 simple; corner -1 3.5 free;"
  + "bottom 30 30; top 30 30"

test "what's written to the millimeter can be put on a slanted side" with scenarios {
  (slab, load) = each(
    ("{slanted}; uniform 10; point 400 at 2 0.571", "1205"),
    ("{slanted}; uniform 10; point 400 at 2 0.572", "1205"),
    ("{slanted}; uniform 10; line 50 from 2 0.571 to 4 1.143", "668.4"),
    (slanted.replace("corner 7 2", "corner 6.4 1.829 free; corner 7 2") + "; uniform 10", "480.0"),
  )
  with_tool(() => {
    lines = lines_of("--show 1", slab)
    expect lines.first()?.starts_with("Collapse load: {load} kN, 1.811 x") == true
    expect hinge_rows(lines)
      == ["1 sagging B/A (6.500, 3.750) (-0.500, 1.750) 7.280 1.0989 240.0 100.0%"]
  })
}

test "what's further from a slanted side is refused, as is a slab whose one load is on it"
    with scenarios {
  (slab, message) = each(
    (
      slanted.replace("corner 7 2", "corner 6.4 1.831 free; corner 7 2") + "; uniform 10",
      "line 2: the outline isn't convex here",
    ),
    ("{slanted}; uniform 10; point 400 at 2 0.569", "line 8: this load reaches off the slab"),
    ("{slanted}; point 400 at 2 0.572", "a slab needs a load that isn't standing on a support"),
  )
  with_tool(() => {
    expect run_command("", input: slab.replace(";", "\n"))
      == CommandResult { exit_code: 1, stderr: "slabfold: {message}\n" }
  })
}

const punching = "Punching shear at the columns isn't checked, and may govern."

test "both reports draw and explain columns and walls, and warn of punching if a column remains"
    with scenarios {
  set_time_limit(120s)
  (prop, shape, warns) = each(
    ("column at 1 0.5", "r='7' fill='none'", true),
    ("column 0.2 by 0.2 at 1 0.5", "<polygon points='224.5,", true),
    ("wall from 1 0 to 1 1", "stroke-width='10' opacity", false),
  )
  with_tool(() => {
    lines = lines_of("--show 1 --svg out.svg", "{span}; {prop}; column at 0.001 0.5")
    svg = read_file("out.svg") else panic("nothing was saved")
    summary = lines[..lines.find("") else panic("the summary has no end")]
    expect (summary.last() == punching) == warns and svg.contains("Punching shear") == warns
    expect lines.any(line => line.starts_with("Under the slab, o is a point column"))
    expect svg.contains("a purple ring is a point column") and svg.count(shape) == 1
  })
}

const free_floor =
  "corner 0 0 free; corner 6 0 free; corner 6 4 free; corner 0 4 free; bottom 30 30; top 30 30"

test "walls and columns that join the edges give the report that the corners would" with scenarios {
  set_time_limit(120s)
  steel = "bottom 30 30; top 30 30"
  balcony =
    "corner 0 0 fixed; corner 6 0 free; corner 6 2 free; corner 0 2 free; {steel}; uniform 10"
  (given, as_corners, load) = each(
    (
      "{free_floor}; uniform 5; wall from 0 0 to 0 4; wall from 6 0 to 6 4",
      "corner 0 0 free; corner 6 0 simple; corner 6 4 free; corner 0 4 simple; {steel}; uniform 5",
      "160.0 kN, 1.333",
    ),
    ("{balcony}; wall from 1 0.001 to 5 0.001; column at 0.5 0.001", balcony, "180.0 kN, 1.500"),
    (
      "corner 0 0 simple; corner 10 0 free; corner 10 4 free; corner 0 4 free; {steel}; uniform 8;"
        + "wall from 4.75 4.001 to 5.25 4; point 100 at 5 4",
      "{on_a_wall_and_a_pier}; point 100 at 5 4",
      "464.8 kN, 1.107",
    ),
  )
  with_tool(() => {
    lines = lines_of("--show 1", given)
    expect lines[0].starts_with("Collapse load: {load} x")
      and lines == lines_of("--show 1", as_corners)
  })
}

test "a mistake in the columns or walls exits with 1, and says what it is" with scenarios {
  (lines, words) = each(
    ("uniform 5; column at 0 2; wall from 2 2 to 4 2; column at 6 2.001", "tip"),
    ("uniform 5; column at 0 0; column at 6 0; column 0.4 by 0.4 at 3 3.802", "reaches"),
    (
      "column 0.4 by 0.6 at 1 2; column at 3 1; wall from 5 0 to 5 4; patch 50 from 0.8 1.7 to 1.2 2.3;"
        + "point 40 at 3.001 1; line 10 from 5 1 to 4.999 3",
      "standing on a support",
    ),
    ("uniform 5; wall from 0 0 to 0 4; column 0.4 by 0 at 5 2", "size"),
    ("uniform 5; column 0.4 by 0.4 at 3 2; wall from 5 2 to 5 2", "length"),
  )
  with_tool(() => {
    result = run_command("", input: "{free_floor}; {lines}".replace(";", "\n"))
    expect result.exit_code == 1 and result.stdout.is_empty() and result.stderr.contains(words)
  })
}

// The text of each pattern in a report, from its load on. They have to be numbered without gaps.
fn sections_of(lines: [Text]) -> List<Text> {
  var sections = List<Text>()
  for i, section in lines.join("\n").split_text("\nPattern ").list()[1..] {
    label = if i == 0 { "1 governs: " } else { "{i + 1}: " }
    sections.push((section.strip_prefix(label) else panic("there's no pattern {label}")).trim())
  }

  sections
}

fn row_count(section: Str) -> Int { hinge_rows(section.lines().map(line => "{line}")).size }

// Each pattern's load factor, and how many hinges it has.
fn factors_and_hinges(lines: [Text]) -> List<(F64, Int)> {
  sections_of(lines).map(section => (number_after("kN,", section), row_count(section)))
}

const usual_bars_and_load = "bottom 30 30; top 30 30; uniform 10"

const on_two_walls = "corner 0 0 free; corner 11 0 free; corner 11 4 free; corner 0 4 free;"
  + "{usual_bars_and_load}; wall from 3 0 to 3 4; wall from 9 0 to 9 4"

const propped_balcony = "corner 0 0 free; corner 9 0 free; corner 9 4 free; corner 0 4 fixed;"
  + "{usual_bars_and_load}; column at 6 0; column at 6 4"

const on_corner_columns = "corner 0 0 free; corner 8 0 free; corner 8 5 free; corner 0 5 free;"
  + "{usual_bars_and_load}; column at 0 0; column at 0 5; column at 8 0; column at 8 5"

// Its third pattern has ten hinges, and hides one that has five.
const on_a_wall_and_two_columns =
  "corner 0 0 free; corner 7 0 free; corner 7 6 free; corner 0 6 simple;"
    + "{usual_bars_and_load}; column at 4 0; column at 4 6"

const plain_reports: List<(Text, Text, List<(F64, Int)>)> = [
  (on_two_walls, "--hinges 3", [(0.6667, 1), (1.333, 3), (1.5, 1)]),
  (on_two_walls, "--hinges 1 --show 2", [(0.6667, 1), (1.5, 1)]),
  (propped_balcony, "--hinges 2", [(0.6667, 1)]),
  (on_corner_columns, "--hinges 1", [(0.375, 1), (0.96, 1)]),
  (on_a_wall_and_two_columns, "--hinges 5", [(0.6667, 1), (1.094, 3), (1.3, 5)]),
]

test "--hinges shows the weakest patterns that have so few, in both reports" with scenarios {
  set_time_limit(120s)
  (slab, options, expected) = plain_reports[each(0..plain_reports.size)]
  with_tool(() => {
    lines = lines_of("{options} --svg out.svg", slab)
    expect factors_and_hinges(lines) == expected

    svg = read_file("out.svg") else panic("nothing was saved")
    headings = lines.filter(line => line.starts_with("Pattern "))
    expect svg.count(">Pattern ") == headings.size
    expect headings.all(heading => svg.contains(">{heading}<"))
  })
}

test "--hinges changes no pattern, and nothing above them" with scenarios {
  set_time_limit(120s)
  with_tool(() => {
    (usual, plain) = (lines_of("", on_two_walls), lines_of("--hinges 1", on_two_walls))
    expect sections_of(plain) == [sections_of(usual)[0], sections_of(usual)[2]]
    expect plain[..10] == usual[..10]
  })
}

test "the lowest load governs in both reports, however many hinges it has" with scenarios {
  set_time_limit(120s)
  with_tool(() => {
    usual = lines_of("--show 1", mezzanine)
    plain = lines_of("--hinges 12 --svg out.svg", mezzanine)
    expect plain[..usual.size] == usual

    counts = sections_of(plain).map(section => row_count(section))
    expect counts.size == 3 and counts[0] > 12 and counts[1] <= 12 and counts[2] <= 12

    svg = read_file("out.svg") else panic("nothing was saved")
    expect svg.contains(">{usual[0]}<") and svg.count(">Pattern ") == 3
    expect svg.contains(">{usual[0].replace("Collapse load", "Pattern 1 governs")}<")
  })
}

test "a governing pattern with too many hinges is explained" with scenarios {
  with_tool(() => {
    governing = run_command("span.slab --show 1")
    expect run_command("span.slab --show 1 --hinges 3") == governing
    expect run_command("span.slab --hinges 1") == CommandResult {
      ..governing,
      stderr: "slabfold: pattern 1 has 3 hinges, but is shown because it governs\n",
    }
  })
}

test "--hinges takes a whole number from 1 up, and is in the help" with scenarios {
  with_tool(() => {
    for value in ["0", "-1", "2.5", "many", ""] {
      result = run_command("span.slab --hinges {value}".trim())
      expect result.exit_code == 2 and result.stdout.is_empty()
      expect result.stderr.contains("--hinges")
    }

    expect run_command("--help").stdout.contains("--hinges N")
  })
}

// Its loads' center is 1 m beyond the second wall.
const overhanging = "corner 0 0 free; corner 6 0 free; corner 6 4 free; corner 0 4 free;"
  + "wall from 0.2 0 to 0.2 4; wall from 2 0 to 2 4; bottom 60 60; top 60 60; uniform 5"

// Each has a row of its governing pattern's tables.
const rows_to_check: List<(Text, Text)> = [
  (overhanging, "top bars along y 60.00 0 0.0%"),
  (
    "corner 0 0 simple; corner 6 0 simple; corner 6 4 simple; corner 0 4 simple; bottom 30 0;"
      + "top 30 30; uniform 10",
    "2 sagging C/B (3.000, 0.000) (0.000, 0.000) 3.000 tears 0 0.0%",
  ),
  (
    "corner 0 0 fixed; corner 200 0 free; corner 200 300 free; corner 0 300 free; bottom 900 900;"
      + "top 900 900; uniform 0.01",
    "1 hogging A/support (0.000, 0.000) (200.000, 0.000) 200.000 0.003333 600.0 100.0%",
  ),
  (
    "corner 0 0 simple; corner 4 0 free; corner 4 4 free; corner 0 4 simple; bottom 30 30; top 0 0;"
      + "point 50 at 1.5 1.5",
    "1 sagging A/C (1.000, 1.000) (2.000, 2.000) 1.414 3.317e-7 0.00001407 100.0%",
  ),
]

// The same as a line of the SVG's, with a space between its cells.
fn cells_of(svg_line: Str) -> Text {
  svg_line.split_text("</text>").filter_map(cell => cell.cut_last('>').1).join(" ").trim()
}

test "in both reports, the tables leave out noise, and give a small turn in full" with scenarios {
  set_time_limit(120s)
  (slab, row) = rows_to_check[each(0..rows_to_check.size)]
  with_tool(() => {
    expect lines_of("--show 1 --svg out.svg", slab).has(row)
    svg = read_file("out.svg") else panic("nothing was saved")
    expect svg.lines().any(line => cells_of(line) == row)
  })
}

// With no top bars, a bulge in the east side would snap off under any load.
fn with_east_side(corners: Str) -> Text {
  "corner 0 0 simple; corner 6 0 free; {corners}; corner 6 4 simple; corner 0 4 free; bottom 30 30;"
    + "top 0 0; uniform 5"
}

test "a free side that bulges by 1 mm gets the report of a straight one" with scenarios {
  set_time_limit(120s)
  slanted_side = "corner 0 0 simple; corner 6 0 simple; corner 6 3 free; corner 4 3.667 free;"
    + "corner 0 5 simple; bottom 30 30; top 0 0; uniform 5"
  (bulging, straight, load) = each(
    (with_east_side("corner 6.001 2 free"), with_east_side(""), "360.0 kN"),
    (slanted_side, slanted_side.replace("corner 4 3.667 free", ""), "281.4 kN"),
  )
  with_tool(() => {
    lines = lines_of("", bulging)
    expect lines[0].contains(load) and lines == lines_of("", straight)
  })
}

test "a bulge of 2 mm stays, and with no top bars it snaps off" with scenarios {
  with_tool(() => {
    lines = lines_of("--show 1", with_east_side("corner 6.002 2 free"))
    expect lines[0].starts_with("Collapse load: 0 kN, 0 x")
    expect hinge_rows(lines)
      == ["1 hogging A/still (6.000, 4.000) (6.000, 0.000) 4.000 500.0000 0 -"]
  })
}

const would_tip_over = "The slab would tip over unless its supports hold it down."

test "both reports warn of a slab that would tip over, unless it carries nothing" with scenarios {
  set_time_limit(120s)
  (slab, load, tips) = each(
    (overhanging, "180.0 kN, 1.500", true),
    ("{overhanging}; line 25 from 0.2 0 to 0.2 4", "330.0 kN, 1.500", false),
    (on_a_wall_and_two_columns.replace("column at 4", "column at 3"), "157.5 kN, 0.3750", true),
    (overhanging.replace("top 60 60", "top 0 0"), "0 kN, 0", false),
  )
  with_tool(() => {
    lines = lines_of("--show 1 --svg out.svg", slab)
    expect lines[0].starts_with("Collapse load: {load} x")
    expect lines.find(would_tip_over) == if tips { 2 } else { none }

    svg = read_file("out.svg") else panic("nothing was saved")
    texts = svg.lines().filter(line => line.starts_with("<text")).map(line => cells_of(line))
    expect texts.find(would_tip_over) == lines.find(would_tip_over)
  })
}
