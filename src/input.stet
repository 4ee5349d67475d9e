// What the readers of the input files have in common.

// Something that's wrong with an input file. It has no line if it's about the whole file.
pub data Mistake { line: Int?, message: Text }

// A position in a projected coordinate system, in meters. x grows to the east, and y to the north.
pub data Point { x: F64, y: F64 }

// This is far beyond any place on Earth, and keeps squared distances well inside a float's range.
pub const max_meters = 1e9

pub fn Point.distance(self, other: Point) -> F64 { (@x - other.x).hypot(@y - other.y) }
