// Points and straight pieces of copper, in whole nanometers. A layer is known by its depth, so a
// via is just a segment that goes straight down.

pub type Millimeters = Decimal(6)  // One unit is a nanometer.

// A meter each way holds any motherboard, and keeps the arithmetic on points exact.
pub type Coordinate = Int where -1_000_000_000 <= it <= 1_000_000_000
pub type Depth = Int where 0 <= it <= 1_000_000_000

pub data Point { x: Coordinate, y: Coordinate, depth: Depth }
pub Point is Ordered

pub data Segment { from: Point, to: Point }
pub Segment is Ordered
