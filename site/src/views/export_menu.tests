import csv
import test_tabs { TestFile }
import ../page_helpers { cells, open_with }
import ../rules/fixtures { both_gave_up, coding_sheet, run_from, tie_of }
import ../rules/project { End, Pin, Run }

with test_tabs

// The page is zoomed and searched first, neither of which may hide the gap from an export.
fn exported(format: Format) -> TestFile {
  tab = open_with([run_from(:last, ["0 ST", "10 CL 1-3 S =<b>wide", "30 SA"])])
  tab.type("Show from", "80")
  tab.type("Search", "crack")
  tab.click("Export")
  tab.click(format.label)
  tab.downloads()[0]
}

test "the spreadsheet has every row, and its queries" {
  file = exported(:csv)
  expect file.name == "Test Lane.csv"
  expect csv.rows(file.text(), ',').map(row => row[1..].join("|")) == [
    "Ref|Finding|From (m from A)|To (m)|Length (m)|Clock (facing B)|As logged|Notes",
    "|Not surveyed|0.00|70.00|70.00|||",
    "|Survey abandoned|70.00|70.00|0.00||Run 1: SA at 30.00 m|",
    "D1|Crack|70.00|90.00|20.00|9 to 11|Run 1: CL at 10.00 m|As seen from B: =<b>wide; no finish logged, so taken to the end of its run",
    "|Sound|90.00|100.00|10.00|||",
    "|Run 1||||||Day crew went in by B, so the run is reversed and its clock positions are mirrored.",
    "|Query||||||Run 1: CL on line 2 has no finish, so it's taken to the end of the run.",
  ]
}

test "a remark can't be a formula in the spreadsheet" {
  tab = open_with([run_from(:first, ["10 CL =1+1"])])
  tab.click("Export")
  tab.click(Format.csv.label)
  expect csv.rows(tab.downloads()[0].text(), ',').any(row => row[8] == "'=1+1")
}

test "the report has the totals, the drawing and the rows, and a remark can't add markup" {
  html = exported(:html).text()
  expect html.contains(
    "Defects: 1 · Sound: 10.0 m · Defective: 20.0 m · Unconfirmed: 0.0 m · Not surveyed: 70.0 m"
  )
  expect html.contains(">70.00 m not surveyed</text>") and html.contains("<h2>Open queries</h2>")
  expect html.contains(
    "<td>D1</td><td>Crack</td><td>70.0</td><td>90.0</td><td>20.0</td><td>9 to 11</td>"
  )
  expect html.contains("=&lt;b&gt;wide")
}

test "only the report's own distances are rounded" {
  pin = Pin { cable: 10_200, anchor: :shaft(:last) }
  tab = open_with([run_from(:first, ["0 ST", "40 CL 3", "102 MH"], [pin])])
  for format in Format.all {
    tab.click("Export")
    tab.click(format.label)
  }

  [html, sheet, svg] = tab.downloads().map(file => file.text()) else panic("there are three files")
  expect html.contains("<td>D1</td><td>Crack</td><td>39.2</td><td></td><td></td>")
  expect html.contains("<td>Run 1: CL at 40.00 m</td>")
  expect sheet.contains("D1,Crack,39.22,39.22,0.00,")
  expect svg.contains("39.22 m") and html.cut_text("</svg>").0.contains("39.22 m")
  expect cells(tab, ".schedule", 2) == ["0.00", "39.22", "39.22", "100.00"]
  expect tab.is_visible("A to B, 100.00 m")
}

test "the drawing hatches the whole gap" {
  svg = exported(:svg).text()
  [gap] = svg.split_text("<rect")
      .list()
      .filter(rect => rect.contains("url(#hatching)") and rect.contains("70.00 m</title>"))
    else panic("there should be one gap")
  expect gap.contains(` x="40"`) and gap.contains(`width="700"`)
}

test "a coding sheet's arc, its gap and its query are exported" {
  (format, between_cells, zeros) = each((Format.csv, ",", "00"), (Format.html, "</td><td>", "0"))
  tab = open_with([run_from(:last, coding_sheet)])
  tab.click("Export")
  tab.click(format.label)
  text = tab.downloads()[0].text().replace(between_cells, "|")
  expect text.contains("D1|Crack|60.{zeros}|") and text.contains("|8 to 11|Run 1: CC at 40.00 m|")
  expect text.contains("Not surveyed|60.{zeros}|80.{zeros}|20.{zeros}|")
    and text.contains("stay lost until line 6")
}

test "a reversed run's remark names its shaft on the page and in each export" {
  (format, between_cells) = each((Format.csv, ","), (Format.html, "</td><td>"))
  tab = open_with([run_from(:last, ["0 ST", "20 CL at 3", "100 MH"])])
  expect cells(tab, ".schedule", 7).filter(notes => notes != "") == ["As seen from B: at 3"]
  tab.click("Export")
  tab.click(format.label)
  text = tab.downloads()[0].text().replace(between_cells, "|")
  expect text.contains("|Run 1: CL at 20.00 m|As seen from B: at 3")
}

test "each tie is listed after the runs, with its distance or as set aside" {
  (format, from) = (each(Format.csv, Format.html), each(End.last, End.first))
  tab = open_with([both_gave_up[0], Run { ..both_gave_up[1], from }], [tie_of(3060, 7140)])
  tab.click("Export")
  tab.click(format.label)
  text = tab.downloads()[0].text()
  after_runs = text.cut_text("Day crew went in by").1 else panic("the runs are listed")
  spot = if format == :html { "30.0" } else { "30.00" }
  fate = match from {
    :last => "The spot is {spot} m from A, a distance that was worked out and not measured."
    :first => "The tie is set aside, and places neither run."
  }

  expect after_runs.contains("Run 1 at 30.60 m and Run 2 at 71.40 m of cable are tied. {fate}")
  expect text.contains("worked out") == (from == :last)
}
