// Lays out a line with a given number of bends. The request doesn't say where they go, so each four
// of a kind dip under something and come back.

pub data Point { x: Int, y: Int }

// Returns the line's two ends, and a corner for each bend between them.
pub fn corners(bends_45: Int, bends_90: Int) -> List<Point> {
  var points: List<Point> = [Point { x: 0, y: 0 }], heading = 0
  advance(edit points, heading)
  for eighths in List.filled(bends_90, 2) + List.filled(bends_45, 1) {
    is_low = points[points.size - 1].y > 0
    turns_up = heading > 0 or (heading == 0 and is_low)
    heading += if turns_up { -eighths } else { eighths }
    advance(edit points, heading)
  }

  points
}

fn advance(edit points: List<Point>, heading: Int) {
  (last, (across, down)) = (points[points.size - 1], leg(heading))
  points.push(Point { x: last.x + across, y: last.y + down })
}

// A heading counts eighths of a turn, downward from level.
table leg(heading: Int) -> (Int, Int) {
  -2   => (0, -10)
  -1   => (10, -10)
  1    => (10, 10)
  2    => (0, 10)
  else => (14, 0)
}

expect corners(0, 0).size == 2
expect corners(4, 0).map(point => point.y) == [0, 0, 10, 10, 0, 0]
expect corners(0, 4).map(point => point.x) == [0, 14, 14, 28, 28, 42]
