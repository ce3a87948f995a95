import ./scale { Fix }

test "a run from the far shaft is stretched from that shaft, and kept inside the tunnel" {
  scale = Scale.through([Fix { cable: 100, offset: 0 }, Fix { cable: 1100, offset: 1050 }])
    else panic("these are in order")
  placement = Placement { scale, tunnel_length: 3000, is_reversed: true }
  expect placement.locate(0) == 3000
  expect placement.locate(500) == 2580
  expect placement.locate_span(Span { from: 1100, to: 9000 }) == Span { from: 0, to: 1950 }
}
