import ./distance { metres }
import ./project { End, Landmark, Pin, Reading, Run, Tie, Tunnel }

// A tunnel of 100 m from A to B, with landmarks at 30 m and 60 m.
pub fn tunnel_with(runs: [Run]) -> Tunnel {
  Tunnel {
    id: "test",
    name: "Test Lane",
    first_shaft: "A",
    last_shaft: "B",
    length: 10_000,
    landmarks: [
      Landmark { id: "gully", name: "Gully", at: 3000 },
      Landmark { id: "bend", name: "Bend", at: 6000 },
    ],
    runs: List.filled_by(runs.size, i => Run { ..runs[i], id: "run-{i + 1}" }),
  }
}

// A log is written as a list of its lines. One that a test generates can be a single item.
pub fn run_from(from: End, lines: [Str], pins: [Pin] = []) -> Run {
  Run { id: "run-1", crew: "Day crew", from, log: lines.join("\n"), pins }
}

pub fn pin_of(cable: Int, landmark: Str) -> Pin { Pin { cable, anchor: :landmark(landmark) } }

// Ties a reading of one run to a reading of another. The runs count from 1.
pub fn tie_of(one: Int, other: Int, runs: (Int, Int) = (1, 2)) -> Tie {
  Tie {
    one: Reading { run_id: "run-{runs.0}", cable: one },
    other: Reading { run_id: "run-{runs.1}", cable: other },
  }
}

pub fn tied(runs: [Run], ties: [Tie]) -> Tunnel { Tunnel { ..tunnel_with(runs), ties } }

// Two cameras that both gave up. They met one junction at 30.6 and 71.4 m of cable.
pub const both_gave_up = [
  run_from(:first, ["0 ST", "20.4 JN", "30.6 JN", "40 SA"]),
  run_from(:last, ["0 ST", "71.4 JN", "75 SA"]),
]

// Both cables ran 2% long. They met a junction at 51 m, and a crack at 56.1 and 45.9 m.
pub const both_slipped = [
  run_from(:first, ["0 ST", "10.2 CU S", "20.4 CU F", "51 JN 3", "56.1 CL 3", "61.2 SA"]),
  run_from(:last, ["0 ST", "45.9 CL 9", "51 JN 9", "56.1 SA"]),
]

// An hour, an arc in two boxes, and a view that's lost from 20 to 40 m of cable.
pub const coding_sheet = [
  "Distance,Code,At,To", "0,ST,,", "10,CL,3,", "20,CUW,,", "20.5,WL,,", "40,CC,01,04", "100,FH,,",
]

pub table Sight | line: Str {
  junction      | "JN 2"
  crack         | "CL 3"
  silt_starts   | "DES 4-7 S"
  silt_ends     | "DES 5-8 F"
  collapse      | "XP 12-12"
  wear_starts   | "SW 12-12 S"
  unmapped      | "ZZ"
  splash        | "CU"
  abandon       | "SA"
  start         | "ST"
}

// Some strides repeat a reading, or make lengths that are too short to draw to scale.
pub table Stride | centimetres: Int {
  long           | 1507
  short          | 240
  tiny           | 1
  still          | 0
}

// A run for a test to generate.
pub data Trip { from: End, steps: List<(Stride, Sight)> } where steps.size <= 12

pub fn tunnel_after(trips: [Trip]) -> Tunnel {
  tunnel_with(trips.map(trip => {
    var text = "0 ST", cable = 0
    for (stride, sight) in trip.steps {
      cable += stride.centimetres
      text.add("\n{metres(cable)} {sight.line}")
    }

    run_from(trip.from, [text])
  }))
}
