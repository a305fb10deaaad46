// Short ways for a test to write points and copper, in nanometers.
import ./geometry { Coordinate, Depth, Point, Segment }

pub fn at(x: Coordinate, y: Coordinate, depth: Depth = 0) -> Point { Point { x, y, depth } }

// A segment from each point to the next.
pub fn path(points: [Point]) -> List<Segment> {
  List.filled_by(points.size - 1, i => Segment { from: points[i], to: points[i + 1] })
}
