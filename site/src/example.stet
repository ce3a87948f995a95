// A made-up job for the first visit. A few things are left undone, for the visitor to try.
import time
import ./rules/codes { CodeBook }
import ./rules/distance { Distance }
import ./rules/project { Landmark, Pin, Project, Run, Tunnel }

const own_crew = "Blue crew"
const contractor = "Northway Surveys"

pub fn example_project() -> Project {
  var book = CodeBook()
  book.choose(contractor, "CRK", :crack)
  book.choose(contractor, "FRAC", :fracture)
  book.choose(contractor, "LAT", :connection)
  book.choose(contractor, "UW", :view_lost)
  Project { tunnels: [tanners_lane(), mill_race()], codes: book }
}

pub fn is_example(tunnel: Tunnel) -> Bool {
  example_project().tunnels.any(it => it.id == tunnel.id and it.name == tunnel.name)
}

fn pin(cable: Distance, landmark: Str) -> Pin { Pin { cable, anchor: :landmark(landmark) } }

fn tanners_lane() -> Tunnel {
  Tunnel {
    id: "tanners-lane",
    name: "Tanner's Lane Interceptor",
    first_shaft: "Shaft 14",
    last_shaft: "Shaft 15",
    length: 14_200,
    landmarks: [
      Landmark { id: "brewery", name: "Brewery drain", at: 3150 },
      Landmark { id: "chapel", name: "Chapel Street", at: 5800 },
      Landmark { id: "lining", name: "Brick to concrete", at: 9700 },
      Landmark { id: "market", name: "Market gully", at: 12_100 },
    ],
    runs: [down_tanners_lane(), up_tanners_lane()],
  }
}

fn down_tanners_lane() -> Run {
  Run {
    id: "down",
    crew: own_crew,
    date: time.Date.of(2026, 11, 3),
    from: :first,
    pins: [pin(3000, "brewery"), pin(5600, "chapel")],
    log: """
      0.0   ST
      8.0   CL  2     S1  hairline
      19.0  CL  3     F1  opens to 2 mm
      24.0  RF  11-1      at joint
      30.0  JN  3         brewery drain
      38.5  DES 5-7   S2  silt, 10%
      44.0  IR  10        running
      51.0  DES 5-7   F2
      56.0  JN  9
      65.0  FC  1-4
      70.0  OB  5-7       fallen bricks
      70.0  SA            camera can't pass
      """,
  }
}

fn up_tanners_lane() -> Run {
  Run {
    id: "up",
    crew: contractor,
    date: time.Date.of(2026, 11, 17),
    from: :last,
    pins: [pin(2200, "market")],
    log: """
      Distance,Code,Clock,CD,Remarks
      0.0,START,,,
      6.6,CRK,3,S1,
      15.4,CRK,3,F1,
      22.0,LAT,10,,road gully
      33.0,WEEP,1,,wet patch
      37.5,JD,,,
      46.2,MC,,,concrete to brick
      52.0,UW,,S2,camera under water
      64.0,UW,,F2,
      76.2,FRAC,8-11,,
      79.0,END,,,out of cable
      """,
  }
}

fn mill_race() -> Tunnel {
  from_weir = """
    0.0   ST
    5.2   SW  4-8   S  scoured invert
    12.7  ID  12
    21.0  DV        15% out of round
    26.4  SA        roof down ahead
    """
  from_outfall = """
    0.0   ST
    9.3   RM  10-2
    17.8  H   3     soil visible
    24.5  XP  12-12
    24.5  SA
    """
  Tunnel {
    id: "mill-race",
    name: "Mill Race Culvert",
    first_shaft: "Weir",
    last_shaft: "Outfall",
    length: 6850,
    runs: [
      Run { id: "weir", crew: own_crew, from: :first, log: from_weir },
      Run { id: "outfall", crew: own_crew, from: :last, log: from_outfall },
    ],
  }
}
