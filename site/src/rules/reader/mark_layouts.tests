// A start and its finish are joined wherever their marks are written. These tests log something
// from 30 to 60 m in each layout, and read the tunnel's lengths back.
import ../alignment { align }
import ../answers { alignment_of, lengths_of, queries_for }
import ../codes { CodeBook, Kind }
import ../coverage { Condition }
import ../fixtures { run_from, tunnel_with }
import ../project { Run }
import ../schedule

// A layout is a header, which may be empty, and what follows the code on a line.
const layouts: List<(Text, Text)> = [
  ("", " MARK"),
  ("", " 5-7 MARK wet"),
  ("", " 5 7 MARK wet"),
  ("", " 5-7 10% MARK"),
  ("", " 5-7 (MARK)"),
  ("", " 5-7 MARK: wet"),
  ("", " 5-7 wet, MARK."),
  ("", " 5-7,MARK"),
  ("", ",5-7 MARK"),
  ("", ",wet,MARK here"),
  ("m;code;Remarks", ";MARK, wet"),
  ("m;code;Remarks;Grade", ";MARK;3"),
  ("m;code;Grade;Remarks", ";3;MARK here"),
  ("m;code;Run on", ";MARK wet"),
  ("m;code;CD;Remarks", ";;10% MARK"),
]

// Each line has a header of its own, so that two can differ.
fn logged(reading: Int, code: Str, mark: Str, layout: (Text, Text)) -> Text {
  (header, rest) = layout
  "{header}\n{reading}{rest[..1]}{code}{rest.replace("MARK", mark)}"
}

// The junction would end a lost view that had no marks.
fn run_with(start: Str, finish: Str) -> Run {
  (middle, last) = if start.has(';') { ("40;JN", "100;FH") } else { ("40 JN", "100 FH") }
  run_from(:first, ["0 ST", start, middle, finish, last])
}

// A finish is a guess if it begins a cell of remarks, or is a word that could begin a typed one.
fn is_guess(finish: Str, layout: (Text, Text)) -> Bool {
  (_, rest) = layout
  rest.contains(";MARK")
    or rest == ",wet,MARK here"
    or (rest == " 5-7 MARK wet" and finish is "end" | "finishes")
}

test "a start and its finish are joined in every layout, and only a guess leaves the view lost" {
  layout = layouts[each(0..layouts.size)]
  (code, condition) = each(("DES", Condition.defective), ("CU", Condition.unsurveyed))
  (start, finish) = each(("S1", "F01"), ("S", "F"), ("start", "end"), ("begins", "finishes"))
  run = run_with(logged(30, code, start, layout), logged(60, code, finish, layout))
  expect alignment_of([run]).findings
    .any(it => (it.seen.span.from, it.seen.span.to) == (3000, 6000))
  if code == "CU" and is_guess(finish, layout) {
    expect lengths_of([run]) == [(0, 3000, :sound), (3000, 10_000, :unsurveyed)]
    expect queries_for([run]).map(text => text.contains("stay lost until")) == [true]
  } else {
    expect lengths_of([run]) == [(0, 3000, :sound), (3000, 6000, condition), (6000, 10_000, :sound)]
    expect queries_for([run]) == []
  }
}

test "numbered marks are joined even if their lines are laid out differently" {
  for one in layouts {
    for other in layouts.filter(it => it.0.is_empty() == one.0.is_empty()) {
      run = run_with(logged(30, "DES", "S1", one), logged(60, "DES", "F1", other))
      expect lengths_of([run])
        == [(0, 3000, :sound), (3000, 6000, :defective), (6000, 10_000, :sound)]
    }
  }
}

test "a mark with no partner is queried in every layout" {
  (layout, mark) = (layouts[each(0..layouts.size)], each("S1", "F", "starts"))
  expect queries_for([run_with(logged(30, "DES", mark, layout), "")]).size == 1
}

test "a lost view's mark with no partner reaches that end of the log in every layout" {
  layout = layouts[each(0..layouts.size)]
  started = run_with(logged(30, "CU", each("S1", "S", "start", "begins"), layout), "")
  expect lengths_of([started]) == [(0, 3000, :sound), (3000, 10_000, :unsurveyed)]

  finished = run_with(logged(30, "CU", each("F1", "F", "end", "finishes"), layout), "")
  expect lengths_of([finished])[0] is (0, 3000 | 4000, :unsurveyed)
  expect queries_for([started]) != [] and queries_for([finished]) != []
}

test "a name or a phrase in a remark doesn't change what the other lines say" {
  remark = each("by shaft S4", "see photo F12", "same as S1", "near start of bend", "dark, end")
  (start, finish) = each(("S1", "60 DES F1"), ("S", "60 DES F"), ("S", ""), ("", ""))
  plain = run_with("30 DES {start}\n35 DES wet", finish)
  expect lengths_of([run_with("30 DES {start}\n35 DES {remark}", finish)]) == lengths_of([plain])
}

test "a lost view with no start is only finished by what can't be anything else" {
  word = each("end", "Ends", "finish", "finishes")
  layout = each(
    ("", " MARK of pipe flooded"),
    ("", " MARK section flooded"),
    ("", " 12-12 MARK, flooded"),
    ("", ",MARK of pipe flooded"),
    ("m;code;CD;Remarks", ";;MARK of pipe flooded"),
    ("m;code;Where", ";MARK"),
  )
  doubtful = run_with(logged(30, "CU", word, layout), "")
  expect lengths_of([doubtful]) == [(0, 4000, :unsurveyed), (4000, 10_000, :sound)]
  expect queries_for([doubtful])[0].contains("stay lost until line 4")

  certain = each("30 CU {word}", "30 CU F1 clear", "30,CU,{word},clear", "m;code;CD\n30;CU;{word}")
  expect lengths_of([run_with(certain, "")]) == [(0, 3000, :unsurveyed), (3000, 10_000, :sound)]
}

// The notes on a line of any kind. The line before it is there for a finish to pair with.
fn notes_on(kind: Kind, mark: Str, layout: (Text, Text)) -> Text {
  var book = CodeBook()
  book.choose("Day crew", "ZZ", kind)
  run = run_from(:first, [logged(20, "ZZ", "S4", layout), logged(30, "ZZ", mark, layout)])
  rows = schedule.rows(align(tunnel_with([run]), book))
  rows.last_where(row => row.finding == kind.label and row.from == 3000)?.notes else ""
}

test "on what can't be long, a mark reads as any other word would, in every layout" {
  in_own_cell: List<(Text, Text)> = [
    ("", ",MARK"),
    ("", ",wet,5-7,MARK,deep"),
    ("m;code;Remarks;Name;Grade", ";wet;MARK;3"),
  ]
  for layout in layouts + in_own_cell {
    for kind in Kind.all.filter(it => not it.can_be_long) {
      for mark in ["S4", "s04", "F4", "F", "Start", "ends"] {
        expect notes_on(kind, mark, layout) == notes_on(kind, "X9", layout).replace("X9", mark)
        expect notes_on(kind, mark, layout).contains(mark)
      }
    }
  }

  expect notes_on(:shaft, "s04", ("m;code;CD;Remarks", ";MARK;wet")) == "s04, wet"
}
