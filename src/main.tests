// These tests run the real main on a simulated machine.
import server/scenarios { CommandResult, read_file, run_command }

// As a beam, this carries 8 (30 + 10) / 4² = 20 kN/m².
const span = """
  corner 0 0 free
  corner 4 0 fixed
  corner 4 1 free
  corner 0 1 fixed
  bottom 30 30
  top 10 10
  uniform 8
  """

fn with_tool(scene: fn()) {
  scenarios.run(main, autostart: false, files: [("span.slab", span)], scene)
}

fn summary_of(slab: Str) -> List<Text> {
  output = run_command("", input: slab).stdout
  output.lines()[..3].map(line => "{line}")
}

test "the report gives the load, the steel that governs and each hinge's work" with scenarios {
  with_tool(() => {
    expect summary_of(span) == [
      "Collapse load: 80.00 kN, 2.500 x the given loads (upper bound on the true strength)",
      "This doesn't show that the slab is safe: a pattern that wasn't found may be weaker.",
      "Governing reinforcement: bottom bars along x (75.0% of the work)",
    ]

    output = run_command("span.slab -n 1").stdout.words().list().join(" ")
    expect output.contains("1 sagging B/A (2.000, 1.000) (2.000, 0.000) 1.000 1.0000 30.00 75.0%")
    expect output.contains("B/support (4.000, 0.000) (4.000, 1.000) 1.000 0.5000 5.000 12.5%")
    expect output.contains("total 40.00 100.0%")
    expect output.contains("top bars along x 10.00 10.00 25.0% top bars along y 10.00 0 0.0%")
  })
}

test "a slab that's too weak, or that nothing resists, is called out" with scenarios {
  with_tool(() => {
    expect summary_of(span + "\nuniform 12.1")[1] == "The slab CANNOT CARRY the given loads."
    expect summary_of(span.replace("0 fixed", "0 free").replace("fixed", "simple")) == [
      "Collapse load: 0 kN, 0 x the given loads (upper bound on the true strength)",
      "The slab CANNOT CARRY the given loads.",
      "No reinforcement resists the weakest pattern.",
    ]
  })
}

test "mistakes get a message and an exit code" with scenarios {
  with_tool(() => {
    expect run_command("", input: span + "\npoint 1 at 9 9") == CommandResult {
      exit_code: 1,
      stderr: "slabfold: line 8: this load reaches off the slab\n",
    }

    expect run_command("x")
      == CommandResult { exit_code: 2, stderr: "slabfold: \"x\": no such file or folder\n" }
    expect run_command("span.slab --show 0").exit_code == 2
    expect run_command("--help").stdout.contains("corner X Y SUPPORT")
  })
}

test "--svg saves the same findings, with a plan" with scenarios {
  with_tool(() => {
    expect run_command("span.slab --svg out.svg") == run_command("span.slab")
    svg = read_file("out.svg") else panic("nothing was saved")
    expect summary_of(span).all(line => svg.contains(line.replace("'", "&#39;")))
    expect svg.contains(`<polyline points="450,247 450,452" stroke="#1558b0"`)
    expect svg.contains(">75.0%</text>")
  })
}

test "--svg never replaces the slab, and says if it can't save" with scenarios {
  with_tool(() => {
    expect run_command("span.slab --svg ./span.slab").exit_code == 2
    expect read_file("span.slab") == span
    expect run_command("span.slab --svg missing/out.svg").exit_code == 3
  })
}

// The lines of a report, with single spaces.
fn lines_of(options: Str, slab: Str) -> List<Text> {
  output = run_command(options, input: slab.replace(";", "\n")).stdout
  output.lines().map(line => line.words().list().join(" "))
}

const skew_span = "corner 0 0 free; corner 8 0 simple; corner 12 5 free; corner 4 5 simple;"
  + "bottom 30 30; top 30 30; uniform 10"

test "a skew span's supports aren't shown as hinges, in either report" with scenarios {
  with_tool(() => {
    printed = lines_of("--show 20 --svg out.svg", skew_span).join("\n")
    svg = read_file("out.svg") else panic("nothing was saved")
    for corner in ["(0.000, 0.000)", "(8.000, 0.000)", "(12.000, 5.000)", "(4.000, 5.000)"] {
      expect not printed.contains(corner) and not svg.contains(corner)
    }

    expect printed.contains("(8.000, 5.000)") and svg.contains("(8.000, 5.000)")
  })
}
