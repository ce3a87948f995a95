// A plain model of ties, written from the rules' own words. It turns each into a landmark with two
// pins, and leaves the rest to a tunnel that has no ties.
import ./aligned_run { AlignedRun }
import ./alignment { Alignment, align }
import ./codes { CodeBook }
import ./distance { metres }
import ./findings { count_defects }
import ./fixtures { run_from, tie_of, tunnel_with }
import ./project { End, Landmark, Pin, Run, Tie, Tunnel }
import ./queries/queries { list_queries }

// The made-up pipe has a junction every 10 m, and spots 0 and 10 are its shafts.
type Spot = Int where 0 <= it <= 10
type Slip = Int where -60 <= it <= 60
type Pick = Int where 0 <= it <= 2

table Overrun | centimetres: Int {
  far         | 250
  metre       | 100
  short       | 99
}

// A camera stops up to six spots short of the far shaft, and a little way past its last one. Its
// slip is in thousandths, and `lead` is on the counter at the shaft.
data Camera { from: End, slip: Slip, lead: Pick, short_by: Spot, overrun: Overrun, pinned: Spot? }

// Someone ties a camera's spot to the next camera's, and now and then picks the wrong one.
data Wish { camera: Pick, spot: Spot, is_wrong: (Bool, Bool, Bool) }

data Survey { cameras: (Camera, Camera, Camera), wishes: List<Wish> } where wishes.size <= 4

fn Camera.steps_to(self, spot: Int) -> Int {
  if @from == :first { spot } else { 10 - spot }
}

fn Camera.reading(self, steps: Int) -> Int { @lead * 35 + steps * (1000 + @slip) }

fn Camera.last_step(self) -> Int { 10 - @short_by * 2 / 3 }

fn Camera.run(self) -> Run {
  var text = "", pins = List<Pin>()
  for steps in 0..=@last_step() {
    text.add("{metres(@reading(steps))} {if steps == 3 { "CU" } else { "JN" }}\n")
    if @pinned is some(spot) and @steps_to(spot) == steps {
      pins.push(Pin {
        cable: @reading(steps),
        anchor: match spot {
          0 => :shaft(:first)
          10 => :shaft(:last)
          else => :landmark("{spot}")
        },
      })
    }
  }

  run_from(@from, [text, "{metres(@reading(@last_step()) + @overrun.centimetres)} SA"], pins)
}

fn Survey.tunnel(self) -> Tunnel {
  cameras = [@cameras.0, @cameras.1, @cameras.2]
  var ties = List<Tie>()
  for wish in @wishes {
    (i, j) = (wish.camera, (wish.camera + 1) % 3)
    steps = min(cameras[i].steps_to(wish.spot), cameras[i].last_step())
    spot = cameras[i].steps_to(steps)
    other = cameras[j].steps_to(spot) + (if wish.is_wrong == (true, true, true) { 1 } else { 0 })
    if other > cameras[j].last_step() { continue }
    tie = tie_of(cameras[i].reading(steps), cameras[j].reading(other), runs: (i + 1, j + 1))
    if not ties.any(it => it.has(tie.one) or it.has(tie.other)) { ties.push(tie) }
  }

  landmarks = List.filled_by(9, i => Landmark { id: "{i + 1}", name: "JN", at: (i + 1) * 1000 })
  Tunnel { ..tunnel_with(cameras.map(camera => camera.run())), landmarks, ties }
}

// A reading's place by its run's pins, and the cable to the nearest pin or the counter's zero.
fn weigh(run: AlignedRun, cable: Int) -> (Int, Int) {
  offset = run.placement.scale.offset_at(cable)
  is_zeroed = run.run.pins.all(pin => pin.anchor != :shaft(run.run.from))
  var slack = if is_zeroed { cable } else { 1_000_000 }
  for pin in run.run.pins { slack = min(slack, (pin.cable - cable).abs()) }
  (if run.run.from == :first { offset } else { 10_000 - offset }, slack)
}

// The line that ends or abandons a survey counts, and no line after it does until it starts again.
fn goes_a_metre_past(run: AlignedRun, cable: Int) -> Bool {
  var is_surveying = true
  for i, entry in run.log.entries {
    if run.kinds[i] == :survey_start { is_surveying = true }
    if is_surveying and entry.cable >= cable + 100 { return true }
    if run.kinds[i] is :survey_end | :abandoned { is_surveying = false }
  }

  false
}

// This is none if the ties should be set aside.
fn as_landmarks(tunnel: Tunnel) -> Alignment? {
  var plain = Tunnel { ..tunnel, ties: [] }, tied_runs = List<Int>()
  untied = align(plain, CodeBook())
  for n, tie in tunnel.ties {
    (i, j) = (tunnel.number_of(tie.one.run_id) - 1, tunnel.number_of(tie.other.run_id) - 1)
    (one, other) = (untied.runs[i], untied.runs[j])
    ((here, p), (there, q)) = (weigh(one, tie.one.cable), weigh(other, tie.other.cable))
    if p + q == 0 and here != there { return none }
    exact = if p + q == 0 { F64(here) } else { F64(here * q + there * p) / F64(p + q) }
    at = try (exact + 0.5).floor().to_int()
    goes_on = goes_a_metre_past(one, tie.one.cable) or goes_a_metre_past(other, tie.other.cable)
    if at <= 0 or at >= 10_000 or (one.run.from != other.run.from and not goes_on) { return none }
    plain.save_landmark(Landmark { id: "tie {n}", name: "Tie", at })
    for (k, cable) in [(i, tie.one.cable), (j, tie.other.cable)] {
      tied_runs.push(k)
      if plain.runs[k].is_pinned_at(cable) { continue }
      plain.runs[k].pins.push(Pin { cable, anchor: :landmark("tie {n}") })
    }
  }

  pinned = align(plain, CodeBook())
  if tied_runs.any(k => pinned.runs[k].standing is :pins_cross | :overstretched(_)) { return none }
  pinned
}

test "ties act as landmarks' pins, and are set aside just when the model says" (survey: Survey) {
  tunnel = survey.tunnel()
  (alignment, model) = (align(tunnel, CodeBook()), as_landmarks(tunnel))
  expect (alignment.fault is none) == (model is not none)
  expected = model else align(Tunnel { ..tunnel, ties: [] }, CodeBook())
  expect alignment.findings == expected.findings and alignment.lengths == expected.lengths
}

test "neither the order of the ties nor their direction changes anything" (survey: Survey) {
  tunnel = survey.tunnel()
  alignment = align(tunnel, CodeBook())
  backward = align(Tunnel { ..tunnel, ties: tunnel.ties.reversed() }, CodeBook())
  expect list_queries(backward) == list_queries(alignment)
  turned = tunnel.ties.map(tie => Tie { one: tie.other, other: tie.one })
  for other in [backward, align(Tunnel { ..tunnel, ties: turned }, CodeBook())] {
    expect other.findings == alignment.findings and other.lengths == alignment.lengths
  }
}

table Afterword | code: Str {
  note          | "REM"
  junction      | "JN"
  crack         | "CL"
  unmapped      | "ZZ"
  end           | "FH"
  abandon       | "SA"
  start         | "ST"
}

// What a crew logs after an obstruction, a line every half metre.
type Sequel = List<Afterword> where it.size <= 5

fn obstructed(from: End, cable: Int, sequel: Sequel) -> Run {
  var text = "0 ST\n{metres(cable)} OB"
  for i, word in sequel { text.add("\n{metres(cable + 50 * (i + 1))} {word.code}") }
  run_from(from, [text])
}

test "whatever follows a blockage, its faces are tied just when the model says" (
  ahead: Sequel,
  back: Sequel,
) {
  runs = [obstructed(:first, 5750, ahead), obstructed(:last, 3960, back)]
  tunnel = Tunnel { ..tunnel_with(runs), ties: [tie_of(5750, 3960)] }
  expect (align(tunnel, CodeBook()).fault is none) == (as_landmarks(tunnel) is not none)
}

type Drift = Int where -30 <= it <= 30

test "with up to 3% slip, a crack 5 m from a tied junction is counted once" (
  one: Drift,
  other: Drift,
) {
  (ahead, back) = (4 * (1000 + one), 6 * (1000 + other))
  runs = [
    run_from(:first, ["0 ST", "{metres(ahead)} JN", "{metres(ahead * 45 / 40)} CL 3", "70 SA"]),
    run_from(:last, ["0 ST", "{metres(back * 55 / 60)} CL 9", "{metres(back)} JN", "70 SA"]),
  ]
  alignment = align(Tunnel { ..tunnel_with(runs), ties: [tie_of(ahead, back)] }, CodeBook())
  expect count_defects(alignment.findings) == 1
}
