// Steps that the tests of the shop's parts share. The tests are beside those parts, in shop/.

fn Shop.let_in(edit self, now: Int = 0) -> Customer { @admit(now) else panic("nobody came in") }

fn Shop.fetch(edit self, pair: Pair, is_flying: Bool = false) -> BoxId {
  slot = @stock.boxes.find(ShoeBox { pair, place: :shelf }) else panic("it isn't on the wall")
  @grab(room.slot_center(slot), is_flying) else panic("the grab missed")
}

// A shop where customers with just these orders have been waiting since it opened.
pub fn shop_with(orders: [List<Pair>]) -> Shop {
  waiting = List.filled_by(orders.size, i => Customer {
    number: i,
    spot: i,
    order: orders[i],
    arrived_at: 0,
  })

  Shop { ..Shop(1), waiting, admitted: orders.size }
}

// Sells every box that's picked, to nobody in particular.
fn Shop.sell_out(edit self, is_picked: fn(Pair) -> Bool) {
  for id in 0..room.slot_count {
    if is_picked(@stock.boxes[id].pair) { @sell_box(id) }
  }
}

fn Shop.sell_box(edit self, id: BoxId) {
  _ = @stock.grab(room.slot_center(id))
  _ = @stock.release(0, :sold)
}

// Leaves just one box of each pair that's picked.
fn Shop.thin_out(edit self, is_picked: fn(Pair) -> Bool) {
  var sold = Set<Pair>()
  for id in 0..room.slot_count {
    pair = copy @stock.boxes[id].pair
    if is_picked(pair) and sold.add(pair) { @sell_box(id) }
  }
}
