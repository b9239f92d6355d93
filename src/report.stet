// The report that's printed in the terminal.
import unicode
import ./pattern { Pattern }
import ./plot { legend, plot }
import ./slab { Slab }
import ./wording { Table }

// Whether a report opens with this load, and says that it governs.
pub spec fn announces(text: [u8], load: Str) -> Bool {
  text.starts_with("Collapse load: {load}") and text.contains("Pattern 1 governs: {load}")
}

// The first pattern is the one that governs.
pub fn report(slab: Slab, patterns: [Pattern]) -> Text {
  proved require patterns.size > 0
  proved require every each in patterns { patterns[0].load_factor <= each.load_factor }

  claim announces(result.bytes, wording.collapse_load(slab, patterns[0]))

  var text = opening(slab, patterns[0])
  for rank, pattern in patterns {
    invariant rank == 0
      or text.contains("Pattern 1 governs: {wording.collapse_load(slab, patterns[0])}")

    heading = wording.heading(rank, slab, pattern)
    text.add("\n{heading}\n\n{details(slab, pattern)}\n")
  }

  text
}

fn opening(slab: Slab, governing: Pattern) -> Text {
  claim result.starts_with("Collapse load: {wording.collapse_load(slab, governing)}")

  summary = wording.summary(slab, governing)
  "{summary[0]}\n{summary[1..].join("\n")}\n\n{legend(slab)}\n"
}

fn details(slab: Slab, pattern: Pattern) -> Text {
  paragraphs: List<Text> = [
    plot(slab, pattern),
    wording.balance(pattern).join("\n"),
    aligned(wording.hinge_table(pattern)),
    aligned(wording.steel_table(slab, pattern)),
  ]
  paragraphs.join("\n\n")
}

fn aligned(grid: Table) -> Text {
  alignments = List.filled_by(grid.rows[0].size, column => if column < grid.text_columns {
    unicode.Align.left
  } else {
    :right
  })

  unicode.format_table(grid.rows, alignments).trim_end()
}
