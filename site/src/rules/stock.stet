// Every box in the shop, and where it is.
import random
import ./room { FloorX, Point }
import ./shoes { Pair, Style }

// A box is known by the number of its own slot on the wall, so no two can share a slot.
pub type BoxId = Int where 0 <= it < room.slot_count

pub type Place = shelf | arms | floor(x: FloorX) | sold

// A box has just one place, so there's no way to write down a box that's in two, or in none.
pub data ShoeBox { pair: Pair, place: Place }

pub type Stock {
  pub readonly boxes: List<ShoeBox>,
  // The order of the pile in her arms, from the bottom up.
  pub readonly armload: List<BoxId>,
}
  // One place: no box is ever added or lost.
  claim @boxes.size == room.slot_count
  // The pile has each box that's in her arms once, and has no box that's anywhere else.
  claim every id in 0..room.slot_count {
    @armload.count(held => held == id) == (if @boxes[id].place == :arms { 1 } else { 0 })
  }
  // No method, even one that's added later, changes what's in a box or takes back one that's sold.
  claim every method {
    every id, box in old @boxes {
      @boxes[id].pair == box.pair and if box.place == :sold { @boxes[id].place == :sold }
    }
  }

// A full wall, with a bay for each style.
pub fn Stock.new(seed: Int) -> Stock {
  claim every box in result.boxes { box.place == :shelf }

  var rng = random.new(seed), pairs = List<Pair>()
  for style in Style.all { pairs.append(fill_bay(style, edit rng)) }
  boxes = List.filled_by(room.slot_count, id => ShoeBox { pair: pairs[id], place: :shelf })
  Stock { boxes, armload: [] }
}

// A bay has two pairs of each size. Larger sizes tend to be higher, but nobody has tidied in years.
fn fill_bay(style: Style, edit rng: random.Rng) -> List<Pair> {
  var ranked = List<(Int, Pair)>()
  for half_sizes in shoes.smallest_size..=shoes.largest_size {
    for _ in 0..2 {
      ranked.push((half_sizes + rng.below(7), Pair { style, half_sizes }))
    }
  }

  ranked.sort_by(entry => entry.0)
  List.filled_by(ranked.size, slot => {
    (column, row) = (slot / room.rows, slot % room.rows)
    ranked[row * room.columns_per_bay + column].1
  })
}

// A pair is in stock until the last of its boxes is sold, wherever those boxes are.
pub fn Stock.has(self, pair: Pair) -> Bool {
  claim result == any box in @boxes { box.pair == pair and box.place is :shelf | :arms | :floor(_) }

  @boxes.any(box => box.pair == pair and box.place != :sold)
}

pub fn Stock.boxes_unsold(self, pair: Pair) -> Int {
  claim result == @boxes.count(box => box.pair == pair and box.place is :shelf | :arms | :floor(_))

  @boxes.count(box => box.pair == pair and box.place != :sold)
}

// How many of these boxes hold this pair.
pub fn Stock.count_among(self, ids: [BoxId], pair: Pair) -> Int {
  ids.count(id => @boxes[id].pair == pair)
}

pub fn Stock.boxes_carried(self, pair: Pair) -> Int {
  claim result == @armload.count(id => @boxes[id].pair == pair)
  claim (result > 0)
    == any id in 0..room.slot_count { @boxes[id] == ShoeBox { pair, place: :arms } }

  @count_among(@armload, pair)
}

// The middle of a box, if it's somewhere that she could take it from.
pub fn Stock.center(self, id: BoxId) -> Point? {
  claim (result is none) == (@boxes[id].place is :arms | :sold)
  claim if @boxes[id].place == :shelf { result == room.slot_center(id) }
  claim if @boxes[id].place is :floor(x) { result == Point { x, y: 18 * room.pixel } }

  match @boxes[id].place {
    :shelf => room.slot_center(id)
    :floor(x) => room.floor_center(x)
    :arms | :sold => none
  }
}

// The boxes that are on the floor, in the order to draw them. The last is in front of the rest.
pub fn Stock.fallen_back_to_front(self, hand: Point) -> List<BoxId> {
  // Fallen boxes: each is listed once.
  claim every id in 0..room.slot_count {
    result.count(listed => listed == id) == (if @boxes[id].place is :floor(_) { 1 } else { 0 })
  }

  // No fallen box hides the one that a grab would take.
  claim if @nearest(hand) is some(taken) and @boxes[taken].place is :floor(_) {
    result.last() == taken
  }

  front = @nearest(hand)
  var fallen = List<BoxId>()
  for id in 0..room.slot_count {
    invariant every other in 0..room.slot_count {
      fallen.count(listed => listed == other)
        == (if other < id and other != front and @boxes[other].place is :floor(_) { 1 } else { 0 })
    }

    if id != front and @boxes[id].place is :floor(_) { fallen.push(id) }
  }

  if front is some(id) and @boxes[id].place is :floor(_) { fallen.push(id) }
  fallen
}

spec fn is_reachable(stock: Stock, id: BoxId, hand: Point) -> Bool {
  stock.center(id) is some(center) and center.squared_distance(hand) <= room.reach * room.reach
}

spec fn gap(stock: Stock, id: BoxId, hand: Point) -> Int {
  (stock.center(id) else hand).squared_distance(hand)
}

spec fn is_preferred(stock: Stock, hand: Point, chosen: BoxId, other: BoxId) -> Bool {
  (to_chosen, to_other) = (gap(stock, chosen, hand), gap(stock, other, hand))
  to_chosen < to_other or (to_chosen == to_other and chosen <= other)
}

// Grabs: a grab gets a reachable box that no other is nearer than, if there is one. A tie goes
// to the box with the lower number.
pub spec fn is_right_choice(stock: Stock, hand: Point, choice: BoxId?) -> Bool {
  match choice {
    none => every id in 0..room.slot_count { not is_reachable(stock, id, hand) }
    some(chosen) => is_reachable(stock, chosen, hand) and every id in 0..room.slot_count {
      if is_reachable(stock, id, hand) { is_preferred(stock, hand, chosen, id) }
    }
  }
}

// The box that a grab would take.
pub fn Stock.nearest(self, hand: Point) -> BoxId? {
  claim is_right_choice(self, hand, result)

  var nearest: BoxId? = none
  var to_beat = room.reach * room.reach + 1
  for id in 0..room.slot_count {
    invariant match nearest {
      none => to_beat == room.reach * room.reach + 1
      some(best) => is_reachable(self, best, hand) and to_beat == gap(self, best, hand)
    }

    invariant every seen in 0..id {
      if is_reachable(self, seen, hand) {
        nearest is some(best) and is_preferred(self, hand, best, seen)
      }
    }

    center = @center(id) else continue
    distance = center.squared_distance(hand)
    if distance < to_beat { (nearest, to_beat) = (id, distance) }
  }

  nearest
}

// One box has gone to `place`, and every other is where it was.
pub spec fn is_one_move(before: Stock, after: Stock, moved: BoxId, place: Place) -> Bool {
  every id in 0..room.slot_count {
    after.boxes[id].pair == before.boxes[id].pair
      and after.boxes[id].place == (if id == moved { place } else { before.boxes[id].place })
  }
}

// Puts the reachable box that's nearest her hand on top of her armload.
pub fn Stock.grab(edit self, hand: Point) -> BoxId? {
  // Grabs: she takes the right box, which is the one that the page marks. The second claim covers
  // the first only while `nearest` keeps its own, so both stay.
  claim is_right_choice(old self, hand, result)
  claim result == old @nearest(hand)
  claim match result {
    some(id) => is_one_move(old self, self, id, :arms) and @armload == old @armload + [id]
    none => identical(self, old self)
  }

  // She never takes back a box that's sold, or takes one that she's already holding.
  claim if result is some(id) { (old @boxes)[id].place is :shelf | :floor(_) }

  id = try @nearest(hand)
  @boxes[id].place = :arms
  @armload.push(id)
  id
}

// Moves a box of her armload to the floor, to a buyer or back to its shelf. Its `level` counts from
// the bottom, and those above it settle.
pub fn Stock.release(edit self, level: Int, place: Place) -> BoxId {
  proved require 0 <= level < @armload.size and place != :arms
  claim result == (old @armload)[level] and (old @boxes)[result].place == :arms
  claim @armload == (old @armload)[..level] + (old @armload)[level + 1..]
  claim is_one_move(old self, self, result, place)

  id = @armload.remove(level)
  @boxes[id].place = place
  id
}
