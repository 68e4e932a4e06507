// The measurements of the shop. Lengths are whole numbers, so that a shift plays out in exactly the
// same way on every machine.

// There are this many units of length to one pixel of the drawing.
pub const pixel = 1000

// x runs from the shop's left wall, and y runs up from the floor.
pub data Point { x: Int, y: Int }

pub fn Point.squared_distance(self, other: Point) -> Int {
  spec across = other.x - @x
  spec up = other.y - @y
  claim result == across * across + up * up

  (@x - other.x) * (@x - other.x) + (@y - other.y) * (@y - other.y)
}

pub const rows = 10
pub const columns = 18
pub const columns_per_bay = 3
pub const slot_count = rows * columns
pub const slots_per_bay = rows * columns_per_bay
pub const slot_width = 60 * pixel
pub const bay_width = columns_per_bay * slot_width
pub const wall_left = 330 * pixel

// The shelves are as far apart as the rungs, so each rung puts her hand level with a row of boxes.
pub const rung_gap = 48 * pixel
pub const first_shelf_rung = 2
pub const top_rung = first_shelf_rung + rows - 1

// The ladder rolls between two bumpers. A rug marks the stretch that's beside the counter.
pub const left_bumper = 310 * pixel
pub const right_bumper = 1360 * pixel
pub const rug_end = 450 * pixel

// Her free hand is to the right of the ladder, and this is where it is on the bottom rung.
pub const hand_offset = 46 * pixel
pub const hand_height = 72 * pixel
pub const reach = 70 * pixel

// The slots are numbered up each column in turn, from the bottom left.
pub fn slot_center(slot: Int) -> Point {
  Point {
    x: wall_left + slot / rows * slot_width + slot_width / 2,
    y: hand_height + (first_shelf_rung + slot % rows) * rung_gap,
  }
}

// The boxes stand in a grid, so a lower number is further left, or else lower in the same column.
pub proof fn slots_form_a_grid(column: Int, row: Int) {
  require 0 <= column < 18 and 0 <= row < 10
  claim slot_center(10 * column + row)
    == Point { x: (360 + 60 * column) * pixel, y: (168 + 48 * row) * pixel }
}

// The part of the floor that her hand passes over, which is the only part that a box can land on.
pub type FloorX = Int where left_bumper + hand_offset <= it <= right_bumper + hand_offset

pub fn landing_spot(x: Int) -> FloorX {
  x.clamp(left_bumper + hand_offset, right_bumper + hand_offset)
}

// The middle of a box that lies on the floor.
pub fn floor_center(x: Int) -> Point { Point { x, y: 18 * pixel } }

expect slot_center(0) == Point { x: 360_000, y: 168_000 }
expect slot_center(179) == Point { x: 1_380_000, y: 600_000 }
expect Point { x: 1, y: 2 }.squared_distance(Point { x: 4, y: -2 }) == 25
