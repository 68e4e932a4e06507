// From the rules' measurements to the drawing's, where y runs down from the ceiling.
import ../rules/room { Point }

pub const width = 1440
pub const height = 740

// The picture starts this far above 0, so that a leaning pile of five shows whole on the top rung.
pub const headroom = 70
pub const floor_line = 690.0

// She carries her pile as far to the left of the ladder as her free hand is to the right.
pub const pile_offset = -room.hand_offset

pub fn pixels(length: Int) -> F64 { F64(length) / F64(room.pixel) }

pub fn top(height_above_floor: Int) -> F64 { floor_line - pixels(height_above_floor) }

// The transform that puts a shape's origin at a point of the room.
pub fn move_to(point: Point) -> Text { "translate({pixels(point.x)} {top(point.y)})" }
