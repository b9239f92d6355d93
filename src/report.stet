// The report that's printed in the terminal.
import unicode
import ./pattern { Pattern }
import ./plot { legend, plot }
import ./slab { Slab }
import ./wording { Table }

// The first pattern is the one that governs.
pub fn report(slab: Slab, patterns: [Pattern]) -> Text {
  proved require patterns.size > 0
  proved require every each in patterns { patterns[0].load_factor <= each.load_factor }

  var paragraphs: List<Text> = [wording.summary(slab, patterns[0]).join("\n"), legend]
  for rank, pattern in patterns {
    paragraphs.append([
      wording.heading(rank, slab, pattern),
      plot(slab, pattern),
      wording.balance(pattern),
      aligned(wording.hinge_table(pattern)),
      aligned(wording.steel_table(slab, pattern)),
    ])
  }

  paragraphs.join("\n\n") + "\n"
}

fn aligned(grid: Table) -> Text {
  alignments = List.filled_by(grid.rows[0].size, column => if column < grid.text_columns {
    unicode.Align.left
  } else {
    :right
  })

  unicode.format_table(grid.rows, alignments).trim_end()
}
