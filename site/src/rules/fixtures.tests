import ./project { End, Landmark, Pin, Run, Tunnel }

// A tunnel of 100 m from A to B, with landmarks at 30 m and 60 m.
pub fn tunnel_with(runs: [Run]) -> Tunnel {
  Tunnel {
    id: "test",
    name: "Test Lane",
    first_shaft: "A",
    last_shaft: "B",
    length: 10_000,
    landmarks: [
      Landmark { id: "gully", name: "Gully", at: 3000 },
      Landmark { id: "bend", name: "Bend", at: 6000 },
    ],
    runs: List.filled_by(runs.size, i => Run { ..runs[i], id: "run-{i + 1}" }),
  }
}

pub fn run_from(from: End, lines: [Str], pins: [Pin] = []) -> Run {
  Run { id: "run-1", crew: "Day crew", from, log: lines.join("\n"), pins }
}

// An hour, an arc in two boxes, and a view that's lost from 20 to 40 m of cable.
pub const coding_sheet = [
  "Distance,Code,At,To", "0,ST,,", "10,CL,3,", "20,CUW,,", "20.5,WL,,", "40,CC,01,04", "100,FH,,",
]
