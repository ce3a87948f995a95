// A clock position gives the same answer in every layout, and is mirrored in a run from the last
// shaft. These tests write every position in each layout, and read it back from the schedule.
import ../answers { schedule_of }
import ../fixtures { run_from }
import ../project { End }
import ../schedule { clocks_text }

// A layout is a header, which may be empty, and what follows the code on a line. Hours replace P
// and Q, or PP and QQ with two digits. A mark replaces MARK, and each separator replaces a bar.
const arc_layouts: List<(Text, Text)> = [
  ("", " P-Q MARK"),
  ("", " P to Q o'clock MARK wet"),
  ("", " PPQQ MARK wet"),
  ("", " P Q MARK"),
  ("", " P Q, MARK"),
  ("", " MARK P Q"),
  ("", " P Q o'clock MARK"),
  ("", " PP QQ MARK wet"),
  ("", " MARK PP QQ, wet"),
  ("", " MARK PP QQ o'clock wet"),
  ("", "|P-Q|MARK|wet"),
  ("", "|P|Q|MARK|wet"),
  ("", "|MARK||PP|QQ"),
  ("", "|wet|P o'clock|Q o'clock||MARK"),
  ("Distance|Code|Clock|CD", "|P-Q|MARK"),
  ("Distance|Code|Clock|Clock|CD", "|P|Q|MARK"),
  ("Distance|Code|Clock from|Clock to|CD|Remarks", "|PP|QQ|MARK|wet"),
  ("Distance|Code|Clock to|CD|Clock at", "|Q|MARK|P"),
  ("Distance|Code|At|To|CD", "|P|Q|MARK"),
  ("Distance|Code|at|to|CD", "|P-Q||MARK"),
  ("Distance|Code|CD|AT/FROM|TO|Remarks", "|MARK|PP|QQ|wet"),
  ("Distance|Code|Clock position|CD", "|PPQQ|MARK"),
  ("Distance|Code|Clock Position|To|Run on", "|P|Q|MARK"),
  ("Distance|Code|Clock from|To|CD", "|P|Q|MARK"),
  ("Distance|Code|Clock to|CD|At", "|Q|MARK|P"),
  ("Distance|Code|Clock|At|To|CD", "||P|Q|MARK"),
]

const hour_layouts: List<(Text, Text)> = [
  ("", " P MARK wet"),
  ("", " MARK PP"),
  ("", " P o'clock MARK"),
  ("", "|P||MARK|wet"),
  ("", "|MARK||PP"),
  ("Distance|Code|Clock from|Clock to|CD", "|P||MARK"),
  ("Distance|Code|Clock from|Clock to|CD", "||P|MARK"),
  ("Distance|Code|At|To|CD", "|P||MARK"),
  ("Distance|Code|At|To|CD", "||P|MARK"),
  ("Distance|Code|At/From|To", "|PP|MARK"),
  ("Distance|Code|CD|Remarks|CLOCK POSITION", "|MARK|wet|P o'clock"),
]

// Logs a crack from 40 to 60 m, and gives the clock position in its row of the schedule.
fn scheduled(layout: (Text, Text), separator: Str, first: Int, second: Int, from: End) -> Text {
  (header, pattern) = layout
  padded = pattern.replace("PP", first.zero_pad(2)).replace("QQ", second.zero_pad(2))
  rest = padded.replace("P", "{first}").replace("Q", "{second}")
  text = "{header}\n40|CC{rest.replace("MARK", "S1")}\n60|CC{rest.replace("MARK", "F1")}"
  run = run_from(from, [text.replace("|", if rest.has('|') { separator } else { " " })])
  rows = schedule_of([run]).filter(row => row.finding == "Crack")
  remarks: Text = if from == :first { "wet; wet" } else { "As seen from B: wet; wet" }
  notes: Text = if rest.contains("wet") { remarks } else { "" }
  expect rows.map(row => (row.from, row.to, row.notes)) == [(4000, 6000, notes)]
  clocks_text(rows[0].clocks)
}

fn opposite(hour: Int) -> Int { [11, 10, 9, 8, 7, 6, 5, 4, 3, 2, 1, 12][hour - 1] }

fn arc_text(from: Int, to: Int) -> Text {
  if from == to { "all round" } else { "{from} to {to}" }
}

test "every arc is the same in every layout, and is mirrored from the last shaft" {
  (layout, separator) = (arc_layouts[each(0..arc_layouts.size)], each("\t", ",", ";"))
  for first in 1..=12 {
    for second in 1..=12 {
      expect scheduled(layout, separator, first, second, :first) == arc_text(first, second)
      expect scheduled(layout, separator, first, second, :last)
        == arc_text(opposite(second), opposite(first))
    }
  }
}

test "every hour is the same in every layout, and is mirrored from the last shaft" {
  (layout, separator) = (hour_layouts[each(0..hour_layouts.size)], each("\t", ",", ";"))
  for hour in 1..=12 {
    expect scheduled(layout, separator, hour, hour, :first) == "{hour}"
    expect scheduled(layout, separator, hour, hour, :last) == "{opposite(hour)}"
  }
}
