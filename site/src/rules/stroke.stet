import ./point { Point }

// A line as it's drawn, with its ends in the plate's pixels.
pub data Stroke { from: Point, to: Point }

pub fn Stroke.length(self) -> F64 { @from.distance_to(@to) }

// One pixel at right angles to it.
pub fn Stroke.sideways(self) -> Point {
  forward = Point.toward((@to - @from).angle())
  Point(forward.y, -forward.x)
}

pub fn Stroke.nearest_to(self, point: Point) -> Point {
  (span, offset) = (@to - @from, point - @from)
  along = span.x * offset.x + span.y * offset.y
  if along <= 0.0 { return @from }
  @from + span * min(1.0, along / (span.x * span.x + span.y * span.y))
}

pub fn Stroke.distance_to(self, point: Point) -> F64 { point.distance_to(@nearest_to(point)) }
