import ../answers { alignment_of, defects_in, is_settled, lengths_of, schedule_of }
import ../distance { Distance }
import ../fixtures { run_from }
import ../log { BadLine, read }

// Which lines were read, at what readings, and which were refused, for what.
fn read_and_refused(text: Str) -> (List<(Size, Distance)>, List<BadLine>) {
  log = read(text)
  (log.entries.map(entry => (entry.line, entry.cable)), log.bad_lines)
}

test "a comment is skipped, even if it looks like a row" {
  comment =
    each("#", "# 20,CL", "# 20 CL", "# #REF!,CL", "#NOTE, wet", "#####", "#####,,", "#STOP!")
  expect read_and_refused("{each("", "m,code")}\n{comment}") == ([], [])
}

test "in a sheet, a comment is skipped unless it has metres in the reading's column" {
  comment = each(
    "#",
    "#,,",
    "# 20,XP",
    "#P2,,XP",
    "#P2,n/a,XP",
    "#P2,20 ft,XP",
    "#P2,XP,20",
    "#P2;20;XP",
    "# he said,\"stop",
    "# was,Code,Distance",
    "#No,Code,Distance",
    "#,Code,Clock",
  )
  expect read_and_refused("Photo,Distance,Code\n{comment}\n,30,CL") == ([(3, 3000)], [])
}

test "a row whose reading is a spreadsheet's error isn't skipped as a comment" {
  expect read("m,code\n0,ST\n#REF!,CU\n#N/A,XP\n100,FH").bad_lines.map(bad => bad.line) == [3, 4]
}

test "whatever a spreadsheet puts in a row's first cell, the row is read or reported" {
  cell = each("#REF!", "#N/A", "#VALUE!", "#DIV/0!", "#NAME?", "#NUM!", "#WERT!", "#######")
  (header, rest) = each(("", "|XP"), ("m|code", "|XP"), ("Photo|m|code", "|20|XP"))
  separator = each("\t", ",", ";")
  log = read("{header}\n{cell}{rest}".replace("|", separator))
  expect log.entries.size + log.bad_lines.size == 1
  expect log.bad_lines.is_empty() == header.starts_with("Photo")
}

test "with no header, a row that begins with a photo's number is refused" {
  expect read_and_refused("#2,20,CU\n# 20 CL") == ([], [BadLine { line: 1, mistake: :no_reading }])
}

test "whatever number follows a #, the row is read or reported" (number: u16) {
  cell = "{each("", " ")}#{number}{each("", "a", " left", "!")}"
  (header, rest) = each(("", ""), ("", "|XP"), ("m|code", "|XP"), ("Photo|m|code", "|20|XP"))
  log = read("{header}\n{cell}{rest}".replace("|", each("\t", ",", ";")))
  expect log.entries.size + log.bad_lines.size == 1
  expect log.bad_lines.is_empty() == header.starts_with("Photo")
}

test "a row that begins with a photo's number is read" {
  run = run_from(:first, ["Photo,Distance,Code", ",0,ST", "#2,20,CU", "#3,40,CL", ",100,FH"])
  expect lengths_of([run]) == [(0, 2000, :sound), (2000, 4000, :unsurveyed), (4000, 10_000, :sound)]
  found = alignment_of([run]).findings
  expect found.filter(it => it.seen.kind == :crack).map(it => it.seen.span.from) == [4000]
}

table Tag | text: Str {
  bare    | ""
  photo   | "P2"
  spaced  | " 2"
  words   | " see photo"
  doubled | "#"
  code    | "CL"
}

table Metres | text: Str {
  whole      | "20"
  with_unit  | "20.5 m"
  earlier    | "3"
  negative   | "-1"
  computed   | "20.3333"
  ambiguous  | "\"1,250\""
}

table Ending | text: Str {
  defect     | "XP"
  no_code    | ""
  bad_clock  | "CL|13"
  open_quote | "CL||\"wet"
}

data TaggedRows { rows: List<(Tag, Metres, Ending)> } where rows.size <= 4

test "a sheet is read and refused the same, whether or not its lines begin with #" (
  sheet: TaggedRows,
) {
  header = each("Photo|m|Code|Clock", "@|m|Code|Clock", " @ |Distance (m)|Code|Clock|Notes")
  rows = sheet.rows.map(((tag, reading, ending)) => "@{tag.text}|{reading.text}|{ending.text}")
  text = "{header}\n{rows.join("\n")}".replace("|", each("\t", ",", ";"))
  expect read_and_refused(text.replace("@", "#")) == read_and_refused(text.replace("@", "No."))
}

test "a row that begins with # is found under any column that's titled for the reading" {
  expect read_and_refused("Photo,Counter,Distance,Code\n#P2,,20,XP") == ([(2, 2000)], [])
  expect read_and_refused("Photo,To (m),Distance,Code\n#P2,20,,XP") == ([], [])
  expect read_and_refused("\t#\tCode\tDistance\n\t#P2\tXP\t20") == ([(2, 2000)], [])
}

test "a sheet's row numbers, under #, aren't taken for metres" {
  run = run_from(:first, [
    "#,Code,Clock,Distance", "0,ST,,0", "1,CL,3,20.5", "2,XP,,61", "3,FH,,100",
  ])
  expect defects_in([run]) == [(2050, 2050, "3", "#: 1"), (6100, 6100, "", "#: 2")]
  expect is_settled([run])

  numbered = run_from(:first, ["#,Distance,Code", "1,0,ST", "2,20.5,CL", "3,100,FH"])
  expect defects_in([numbered]) == [(2050, 2050, "", "#: 2")] and is_settled([numbered])
}

test "a sheet's row that begins with # keeps its collapse, and its comments are skipped" {
  run = run_from(:first, [
    "# Distance, Code",
    "Photo,Distance,Code",
    ",0,ST",
    "#P2,20,XP",
    "# checked, all fine",
    ",100,FH",
  ])
  expect schedule_of([run]).map(row => (row.from, row.to, row.finding, row.notes))
    == [(0, 2000, "Sound", ""), (2000, 2000, "Collapse", "Photo: #P2"), (2000, 10_000, "Sound", "")]
  expect is_settled([run])
}
