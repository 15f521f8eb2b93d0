fn with_point(pair: Str) -> Text {
  `{"name": "T", "sections": [], "points": [[0, 0], ` + pair + `]}`
}

expect read_trail(with_point("[12.34567, -3.0004]")).points[1]
  == Point { distance: 12.346, elevation: -3 }

expect read_trail(with_point("[10, -9999]")) fails PointOutOfRange { index: 1 }
expect read_trail(with_point("[1e300, 0]")) fails PointOutOfRange { index: 1 }
expect read_trail(with_point("[10]")) fails json.Error { .. }
