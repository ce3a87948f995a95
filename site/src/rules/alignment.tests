import ./answers { lengths_of }
import ./codes { Kind }
import ./coverage { Condition }
import ./fixtures { Trip, run_from, tunnel_after, tunnel_with }
import ./project { End, Landmark, Pin }

test "runs from opposite ends leave a gap where neither got to" {
  runs = [
    run_from(:first, ["0 ST", "40 SA"]),
    run_from(:last, ["0 ST", "10 CL S", "15 CL F", "30 SA"]),
  ]
  expect lengths_of(runs) == [
    (0, 4000, :sound), (4000, 7000, :unsurveyed), (7000, 8500, :sound), (8500, 9000, :defective),
    (9000, 10_000, :sound),
  ]
}

test "every way of saying that the camera saw only from 20 m to 40 m" {
  lines: List<Str> = each(
    ["20 WL", "40 WL"],
    ["0 MH", "5 WL", "20 ST", "40 SA", "70 JN", "100 MH"],
    ["0 ST", "0 CU", "0 WL", "10 WL", "20 JN", "40 CU S", "70 WL", "100 FH"],
    ["0 ST", "20 CU F", "40 FH", "100 MH"],
    ["0 ST", "0 SA", "20 ST", "40 WL", "100 ST"],
  )
  expect lengths_of([run_from(:first, lines)])
    == [(0, 2000, :unsurveyed), (2000, 4000, :sound), (4000, 10_000, :unsurveyed)]
}

test "a stop and a start at one reading count in the order that they were logged" {
  (stop, from) = (each("40 SA", "40 FH"), each(End.first, End.last))
  expect lengths_of([run_from(from, ["0 ST", stop, "40 ST", "100 MH"])]) == [(0, 10_000, :sound)]

  stopped = lengths_of([run_from(from, ["0 ST", "40 JN", "40 ST", stop, "100 MH"])])
  expect stopped.has(
    if from == :first { (4000, 10_000, :unsurveyed) } else { (0, 6000, :unsurveyed) }
  )
}

test "each usual code for a stop or a lost view leaves a gap" {
  code = each("SA", "FH", "END", "CU", "CUW", "CUS", "CUD")
  expect lengths_of([run_from(:first, ["0 MH", "10 {each("ST", "START")}", "40 {code}", "100 MH"])])
    == [(0, 1000, :unsurveyed), (1000, 4000, :sound), (4000, 10_000, :unsurveyed)]
}

test "no usual code for a note brings a lost view back" {
  run = run_from(:first, ["0 CU", "40 {each("WL", "GP", "REM", "NOTE")}", "100 MH"])
  expect lengths_of([run]) == [(0, 10_000, :unsurveyed)]
}

test "each usual code for a defect makes its length defective" {
  structural = "CL CC CM CS CRACK FL FC FM FS FRACTURE B H MB HOLE D DV DH XP XB COLLAPSE"
  joints_and_surfaces = "JD JDM JDL OJ OJM OJL SW SS MM"
  others = "IS ID IR IG LEAK RF RT RM ROOTS DE DES DEG DEE DER SILT OB"
  for code in "{structural} {joints_and_surfaces} {others}".words() {
    run = run_from(:first, ["0 ST", "10 {code} S", "40 {code} F", "100 FH"])
    expect lengths_of([run])
      == [(0, 1000, :sound), (1000, 4000, :defective), (4000, 10_000, :sound)]
  }
}

test "a note of the water level doesn't bring a lost view back" {
  run = run_from(:first, ["0 ST", "20 CUW", "20.5 WL 90%", "80 JN 3", "100 FH"])
  expect lengths_of([run]) == [(0, 2000, :sound), (2000, 8000, :unsurveyed), (8000, 10_000, :sound)]
}

test "a lost view lasts past an unmapped code and a remark, as far as a crack" {
  run = run_from(:last, ["0 ST", "10 CU", "12 ZZ", "30 REM still dark", "45 CL 3", "100 FH"])
  expect lengths_of([run]) == [(0, 5500, :sound), (5500, 9000, :unsurveyed), (9000, 10_000, :sound)]
}

test "a lost view with only notes after it lasts to the end of the log" {
  run = run_from(:first, ["0 ST", "20 CU", "30 WL", "60 REM"])
  expect lengths_of([run]) == [(0, 2000, :sound), (2000, 10_000, :unsurveyed)]
}

test "a lost view whose marks follow its remarks lasts from one to the other" {
  run = run_from(:first, ["0 ST", "30 CUW flooded S1", "35 CN", "60 CUW clear F1", "100 FH"])
  expect lengths_of([run]) == [(0, 3000, :sound), (3000, 6000, :unsurveyed), (6000, 10_000, :sound)]
}

test "a lost view that may only seem to finish leaves the pipe after it unseen too" {
  lines: List<Str> = each(
    ["0 ST", "20 CU end of pipe flooded", "80 JN", "100 FH"],
    ["m,code,Photo", "0,ST", "20,CU,F12", "80,JN", "100,FH"],
  )
  expect lengths_of([run_from(:first, lines)]) == [(0, 8000, :unsurveyed), (8000, 10_000, :sound)]
}

test "a guessed finish closes its start, but the view stays lost as far as the next sighting" {
  lines: List<Str> = each(
    ["0 ST", "10 CU S", "20 CU end of pipe flooded", "60 JN", "100 FH"],
    [
      "m,code,Grade,Remarks",
      "0,ST",
      "10,CU,3,start of flood",
      "20,CU,3,end of pipe flooded",
      "60,JN",
      "100,FH",
    ],
    ["m,code,CD,Photo", "0,ST", "10,CU,S1", "20,CU,,F1", "60,JN", "100,FH"],
  )
  expect lengths_of([run_from(:first, lines)])
    == [(0, 1000, :sound), (1000, 6000, :unsurveyed), (6000, 10_000, :sound)]
}

test "a sure finish brings the view back at once" {
  run = run_from(:first, ["0 ST", "10 CU S", "20 CU F clear again", "60 JN", "100 FH"])
  expect lengths_of([run]) == [(0, 1000, :sound), (1000, 2000, :unsurveyed), (2000, 10_000, :sound)]
}

test "a mark that's left over on a lost view reaches that end of the log" {
  expect lengths_of([run_from(:first, ["0 ST", "30 CUW flooded S1", "50 JN", "100 FH"])])
    == [(0, 3000, :sound), (3000, 10_000, :unsurveyed)]
  expect lengths_of([run_from(:first, ["0 ST", "30 CUW flooded F1", "50 JN", "100 FH"])])
    == [(0, 5000, :unsurveyed), (5000, 10_000, :sound)]
  expect lengths_of([run_from(:first, ["0 ST", "10 CU S1", "30 CU F1 S2", "50 JN", "100 FH"])])
    == [(0, 1000, :sound), (1000, 10_000, :unsurveyed)]
}

test "a mark that's left over on a defect doesn't make it long" {
  expect lengths_of([run_from(:first, ["0 ST", "40 CL by shaft S4", "100 MH S4"])])
    == [(0, 4000, :sound), (4000, 10_000, :sound)]
}

test "the pipe on each side of an unmapped code is unconfirmed" {
  run = run_from(:first, [
    "0 ST", "10 WL", "20 ZZ S", "30 WL", "35 WL", "40 ZZ F", "50 WL", "100 FH",
  ])
  expect lengths_of([run])
    == [(0, 1000, :sound), (1000, 5000, :unconfirmed), (5000, 10_000, :sound)]
}

test "a run that can't be trusted vouches for nothing" {
  (gully, bend) = (
    Pin { cable: 3000, anchor: :landmark("gully") },
    Pin { cable: 1000, anchor: :landmark("bend") },
  )
  run = each(
    run_from(:first, ["0 ST", "10 JN", "30 JN"], [bend]),
    run_from(:first, ["0 ST", "10 JN", "30 JN"], [bend, gully]),
    run_from(:first, ["0 ST", "fog from 10 to 20", "30 JN"]),
    run_from(:first, ["0 ST", "412 SA"]),
    run_from(:last, []),
  )
  expect lengths_of([run]) == [(0, 10_000, :unsurveyed)]
}

test "a run may overshoot by its slip, or by any amount once the far shaft is pinned" {
  at_shaft = Pin { cable: 10_200, anchor: :shaft(:last) }
  run = each(
    run_from(:first, ["0 ST", "110 MH"]),
    run_from(:first, ["0 ST", "102 MH", "150 FH"], [at_shaft]),
  )
  expect lengths_of([run]) == [(0, 10_000, :sound)]
}

test "a lost view beyond the far shaft leaves no survey, until that shaft is pinned" {
  lines = ["0 ST", "101 CU S", "109 CU F", "110 MH"]
  expect lengths_of([run_from(:first, lines)]) == [(0, 10_000, :unsurveyed)]
  expect lengths_of([run_from(:first, lines, [Pin { cable: 11_000, anchor: :shaft(:last) }])])
    == [(0, 9182, :sound), (9182, 9909, :unsurveyed), (9909, 10_000, :sound)]
}

test "an abandonment beyond the far shaft leaves no survey, until a pin brings it inside" {
  lines = ["0 ST", "55 JN", "105 SA"]
  expect lengths_of([run_from(each(End.first, End.last), lines)]) == [(0, 10_000, :unsurveyed)]

  var tunnel = tunnel_with([run_from(:first, lines, [Pin { cable: 5500, anchor: :landmark("x") }])])
  tunnel.save_landmark(Landmark { id: "x", name: "Drain", at: 4950 })
  expect align(tunnel, CodeBook()).lengths.map(it => (it.span.to, it.condition))
    == [(9950, :sound), (10_000, :unsurveyed)]
}

test "an overshoot with no gap beyond the far shaft still counts" {
  last: List<Str> = each(
    ["103 MH"],
    ["103 FH"],
    ["100 SA"],
    ["103 FH", "103 MH"],
    ["100 CU S", "100 CU F", "103 MH"],
  )
  expect lengths_of([run_from(:first, ["0 ST", "50 CL 3"] + last)])
    == [(0, 5000, :sound), (5000, 10_000, :sound)]
}

test "the pipe between two sightings of one defect isn't sound" {
  runs = [run_from(:first, ["0 ST", "40 CL"]), run_from(:last, ["0 ST", "60.3 CL"])]
  expect lengths_of(runs) == [(0, 3970, :sound), (3970, 4000, :defective), (4000, 10_000, :sound)]
}

table Event      | line: Str {
  note           | "WL"
  unmapped       | "ZZ"
  junction       | "JN"
  start          | "ST"
  abandon        | "SA"
  splash         | "CU"
  go_under       | "CU S"
  come_up        | "CU F"
  say_end        | "CU end of pipe flooded"
  stray_start    | "CU flooded S7"
  stray_finish   | "CU flooded F8"
  go_under_again | "CU F S9"
}

type Step = Int where 1 <= it <= 9

// Follows a camera along its log, and returns the metres in which it was looking.
fn metres_watched(events: [(Step, Event)]) -> List<Int> {
  var watched = List<Int>(), at = 0, depth = 0
  var is_stopped = false, has_started = false, is_splashed = false, is_lost_for_good = false
  for (step, event) in events {
    is_lost = is_splashed or depth > 0 or is_lost_for_good
    if at > 0 and not is_stopped and not is_lost and event != :start {
      for metre in at..at + step { watched.push(metre) }
    }

    at += step
    if event is not :note | :unmapped { is_splashed = event is :splash | :say_end | :stray_finish }
    if event is :stray_start | :go_under_again { is_lost_for_good = true }
    match event {
      :start => {
        if not has_started { watched.clear() }
        (has_started, is_stopped) = (true, false)
      }
      :abandon => is_stopped = true
      :go_under => depth += 1
      :come_up | :say_end | :go_under_again => if depth == 0 { watched.clear() } else { depth -= 1 }
      :stray_finish => watched.clear()
      :note | :unmapped | :junction | :splash | :stray_start => {}
    }
  }

  // The tunnel is 100 m long. A tenth more could be slip, if the camera was looking all the while.
  ends_blind = events.last() is some((_, :abandon | :splash | :go_under | :stray_start))
  has_gap_beyond = ends_blind or watched.count(metre => metre >= 100) < at - 100
  if at > 110 or (at > 100 and has_gap_beyond) { [] } else { watched }
}

// Whether the line before this metre of cable, or the line after it, has an unmapped code.
fn is_beside_unmapped(events: [(Step, Event)], metre: Int) -> Bool {
  var at = 0, was_unmapped = false
  for (step, event) in events {
    at += step
    if at > metre { return was_unmapped or event == :unmapped }
    was_unmapped = event == :unmapped
  }

  was_unmapped
}

fn condition_of(lengths: [(Int, Int, Condition)], metre: Int) -> Condition {
  (_, _, condition) = lengths.first_where(((low, high, _)) => low <= metre * 100 < high)
    else panic("the lengths cover the tunnel")
  condition
}

fn compare_with_model(events: [(Step, Event)], from: End) {
  var text = "", at = 0
  for (step, event) in events {
    at += step
    text.add("{at} {event.line}\n")
  }

  (lengths, watched) = (lengths_of([run_from(from, [text])]), metres_watched(events))
  for metre in 0..100 {
    cable = if from == :first { metre } else { 99 - metre }
    if_watched: Condition = if is_beside_unmapped(events, cable) { :unconfirmed } else { :sound }
    expect condition_of(lengths, metre) == if watched.has(cable) { if_watched } else { :unsurveyed }
  }
}

// A clear 90 m puts the events that follow round the far shaft.
const long_lead: List<(Step, Event)> = List.filled(10, (9, :junction))

test "a metre is surveyed just when a plain model has the camera looking" (
  events: List<(Step, Event)>,
  from: End,
) {
  compare_with_model(each([], long_lead) + events, from)
}

// A long log is mostly gaps, which hide a mistake about any one of them.
test "every three events in a row agree with the plain model" {
  var events: List<(Step, Event)> = each([(5, Event.start)], long_lead)
  for _ in 0..3 { events.push((4, Event.all[each(0..Event.all.size)])) }
  compare_with_model(events + [(4, :junction), (2, :junction)], :first)
}

test "a line of any kind ends a lost view only at a greater reading, and a note never does" {
  (kind, reading) = (Kind.all[each(0..Kind.all.size)], each(20, 30))
  var book = CodeBook()
  book.choose("Day crew", "WL", kind)
  run = run_from(:first, ["0 ST", "20 CU", "{reading} REM", "{reading} WL", "80 JN", "100 FH"])
  gaps = align(tunnel_with([run]), book).lengths.filter(it => it.condition == :unsurveyed)
  back = match kind {
    :survey_end | :abandoned => 10_000
    :note | :unmapped | :view_lost => 8000
    else => if reading == 20 { 8000 } else { 3000 }
  }

  expect gaps.map(gap => (gap.span.from, gap.span.to)) == [(2000, back)]
}

test "pipe is only called defective within half a metre of a logged defect" (
  one: Trip,
  other: Trip,
) {
  alignment = align(tunnel_after([one, other]), CodeBook())
  defects = alignment.runs.flat_map(run => run.observations.filter(seen => seen.kind.is_defect()))
  for length in alignment.lengths.filter(it => it.condition == :defective) {
    for at in length.span.from..length.span.to by 10 {
      expect defects.any(seen => seen.span.from - 50 <= at < seen.span.to + 50)
    }
  }
}
