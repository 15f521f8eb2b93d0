import ./samples { add_slope, mirrored, points_at }
import ./units { Meters }

data Piece { run: Run, rise: Rise }
type Run = Int where 1 <= it <= 6
type Rise = Int where -2 <= it <= 4

// The pieces lie between a foot that's lower than all of them, and a top that's higher.
fn hillside_of(pieces: [Piece]) -> List<Point> {
  var points = points_at([(0, 0), (500, 100)])
  for piece in pieces.first_items(20) {
    add_slope(edit points, Meters(piece.run), Meters(piece.rise))
  }

  points + points_at([(1500, 200)])
}

// The gradient between two readings, with 3 m taken off the height.
fn sure_gradient(points: [Point], first: Int, last: Int) -> F64 {
  F64(points[last].elevation - points[first].elevation - 3)
    / F64(points[last].distance - points[first].distance)
}

test "one of a hillside's steeper parts is as surely steep as any two readings are" (
  pieces: List<Piece>,
) {
  points = hillside_of(pieces)
  steepest =
    steeper_parts(points, :forward, 3).map(((first, last)) => sure_gradient(points, first, last))
  for last in 1..points.size {
    for first in 0..last {
      expect steepest.any(gradient => gradient >= sure_gradient(points, first, last))
    }
  }
}

test "a hillside's steeper parts are the same from the other end" (pieces: List<Piece>) {
  points = hillside_of(pieces)
  end = points.size - 1
  expect steeper_parts(mirrored(points), :backward, 3).map(((a, b)) => (end - b, end - a)).sorted()
    == steeper_parts(points, :forward, 3).sorted()
}

test "errors make no part of their own, and a steep stretch does" {
  jittery = points_at([(0, 0), (10, 3), (20, 2), (30, 5), (40, 4), (50, 9)])
  expect steeper_parts(jittery, :forward, 3) == [(4, 5), (0, 5)]
  expect steeper_parts(jittery, :forward, 5) == [(0, 5)]
}
