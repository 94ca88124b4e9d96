// Pastes a chart into generated bug reports, which are put together a whole block at a time.
import ./chart
import ./testing/drawing { Few, Plan, Style, play }
import ./testing/reading { rejection }

table Filler | text: Str {
  blank      | ""
  prose      | "The watch drains overnight."
  bar        | "[boot  ]"
  inline     | "```this``` isn't a block"
}

table Marker | text: Str {
  nothing    | ""
  indent     | "  "
  dash       | "- "
  star       | " * "
  number     | "12. "
}

// Each fence has at least three backticks, and the closing one is no shorter than the opening one.
data Block { marker: Marker, extra: Few, closing_extra: Few, has_language: Bool }

fn Block.around(self, lines: [Text]) -> List<Text> {
  ticks = "`".repeat(3 + @extra)
  opening = "{@marker.text}{ticks}{if @has_language { "text" } else { "" }}"
  [opening] + lines + ["{" ".repeat(@marker.text.size)}{ticks}{"`".repeat(@closing_extra)} "]
}

// These look like fences, but can't close the block.
fn Block.decoys(self) -> List<Text> {
  ticks = "`".repeat(3 + @extra)
  [Text(ticks[1..]), "{ticks}c", "- {ticks}"]
}

type Section = text(Filler) | code(Block, filler: Filler, decoy_count: Few)

fn write(sections: [Section]) -> List<Text> {
  sections.flat_map(section => match section {
    :text(filler) => [Text(filler.text)]
    :code(block, filler, count) => block.around([Text(filler.text)] + block.decoys()[..count])
  })
}

const drawn: List<Text> = ["slice: 1 ns", "nA|1 |2 |", "  [a    ]", "     [b ]"]

test "the whole chart is read, whatever surrounds its block" (
  above: List<Section>,
  block: Block,
  below: List<Section>,
) {
  found = chart.read((write(above) + block.around(drawn) + write(below)).join("\n"))
  expect found.charges == [1, 2]
  expect found.tree.calls.map(call => call.bar.label) == ["a", "b"]
}

test "nothing but the end of its block ends a chart" (above: List<Section>, block: Block) {
  for decoy in block.decoys() {
    lines = write(above) + block.around(drawn[..3] + [decoy] + drawn[3..])
    expect chart.read(lines.join("\n")) fails _
  }
}

// Returns a generated chart's lines, and each line of it that holds bars or begins the legend.
fn draw(plan: Plan) -> (List<Text>, List<Text>) {
  text = play(Plan { ..plan, style: Style { ..plan.style, is_in_report: false } }).chart()
  lines = text.lines().map(line => Text(line))
  (lines, lines.filter(line => line.trim().starts_with("[") or line == "legend:"))
}

// The filler's bar is left out, since it could line up with a generated chart.
fn surroundings(sections: [Section]) -> List<Text> {
  write(sections.first_items(3)).filter(line => line != Filler.bar.text)
}

test "a piece of the chart is rejected wherever it strays outside the block, unless it's in prose" (
  plan: Plan,
  above: List<Section>,
  block: Block,
  below: List<Section>,
  pick: u8,
) {
  (lines, pieces) = draw(plan)
  piece = pieces[Int(pick) % pieces.size]
  (top, pasted) = (surroundings(above), block.around(lines))
  report = top + pasted + surroundings(below)
  for at in 0..=report.size {
    if top.size < at < top.size + pasted.size { continue }

    for padding in ["", " ", "\t"] {
      text = (report[..at] + [piece + padding] + report[at..] + [piece]).join("\n")
      expect rejection(text)?.place?.line == at + 1
    }

    for prose in ["{piece}(log.txt)", "{piece} [see above", ">{piece[1..]}"] {
      expect rejection((report[..at] + [prose] + report[at..]).join("\n")) is none
    }
  }
}
