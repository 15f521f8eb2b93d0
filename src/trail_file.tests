fn with_point(pair: Str) -> Text {
  `{"name": "T", "sections": [], "points": [[0, 0], ` + pair + `]}`
}

expect read_trail(with_point("[12.34567, -3.0004]")).points[1]
  == Point { distance: 12.346, elevation: -3 }

expect read_trail(with_point("[10, -9999]")) fails PointOutOfRange { index: 1 }
expect read_trail(with_point("[1e300, 0]")) fails PointOutOfRange { index: 1 }
expect read_trail(with_point("[10]")) fails json.Error { .. }

fn with_noise(noise: Str) -> Text {
  `{"name": "T", "sections": [], "points": [], "noise": ` + noise + `}`
}

expect read_trail(with_point("[10, 0]")).noise is none
expect read_trail(with_noise("12.5")).noise == 12.5
expect read_trail(with_noise("-1")) fails json.Error { .. }
