fn at(x: Int, y: Int) -> Point { Point { x: x * room.pixel, y: y * room.pixel } }

test "a new wall has two of every pair, in its style's bay" (seed: u16) {
  stock = Stock(seed)
  for id, box in stock.boxes {
    expect box.pair.style == Style.all[id / 30] and 10 <= box.pair.half_sizes <= 24
    expect stock.boxes.count(other => other.pair == box.pair) == 2
  }
}

test "the seed decides how the wall is filled" {
  expect Stock(7).boxes == Stock(7).boxes
  expect Stock(7).boxes != Stock(8).boxes
}

test "grabs from one spot take the nearest boxes first, until none is in reach" {
  var stock = Stock(1)

  // This is 5 to the right of box 55 and 3 above it. The diagonal boxes are over 71 away.
  hand = at(665, 411)
  for id in [55, 56, 54, 65, 45] { expect stock.grab(hand) == id }
  expect stock.grab(hand) is none
  expect stock.armload == [55, 56, 54, 65, 45]
}

test "a tie goes to the box with the lower number" { expect Stock(1).nearest(at(390, 168)) == 0 }

test "her reach is exactly 70 pixels" {
  expect Stock(1).nearest(at(360, 98)) == 0
  expect Stock(1).nearest(Point { x: 360_000, y: 97_999 }) is none
}

test "a box on the floor can be picked up again" {
  var stock = Stock(1)
  _ = stock.grab(room.slot_center(42))
  expect stock.release(0, :floor(900_000)) == 42
  expect stock.grab(at(800, 72)) is none
  expect stock.grab(at(880, 72)) == 42
}

test "a pair is in stock until both of its boxes are sold" {
  var stock = Stock(1)
  pair = stock.boxes[0].pair
  for id in 0..room.slot_count {
    if stock.boxes[id].pair != pair { continue }
    _ = stock.grab(room.slot_center(id))
    expect stock.has(pair)
    _ = stock.release(0, :sold)
    expect stock.nearest(room.slot_center(id)) != id
  }

  expect not stock.has(pair)
}
