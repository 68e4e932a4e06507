// Which pairs a customer or a party orders.
part of shop

// The seed and the number of single customers so far point at a box. If that can't be ordered, the
// next one that can is chosen, so two runs of a shift get mostly the same orders however
// differently they're played.
fn Shop.choose_order(self) -> Pair? {
  // Orders in stock: it finds a pair that can be ordered, if there is one.
  claim if result is some(pair) {
    @stock.has(pair) and @waiting.all(other => not other.order.has(pair))
  }

  claim (result is none) == @stock.boxes.all(box => not @can_be_ordered(box))

  var rng = random.stream(@seed, @admitted - @parties + 1)
  start = rng.below(room.slot_count)
  if @stock.boxes[start..].first_where(box => @can_be_ordered(box)) is some(box) { return box.pair }
  @stock.boxes.first_where(box => @can_be_ordered(box))?.pair
}

fn Shop.can_be_ordered(self, box: ShoeBox) -> Bool {
  box.place != :sold and not @is_ordered(box.pair)
}

// The seed and the party's size put the styles in an order, and point at a box in each one's bay.
// The party takes a pair from each of the first bays that have one to offer, which needs a box
// for each member who'll want it.
fn Shop.choose_party_order(self, size: Int) -> List<Pair>? {
  // Parties: the order has a pair for each member, and can be filled.
  claim if result is some(pairs) {
    pairs.size == size
      and is_well_formed(pairs)
      and can_fill(@stock, pairs)
      and every pair in pairs { not @is_ordered(pair) }
  }

  // The streams above 0 are the single customers'.
  var rng = random.stream(@seed, -size), styles: List<Style> = Style.all, order = List<Pair>()
  prove every style: Style { styles.count(other => other == style) == 1 }
  rng.shuffle(edit styles)
  for at, style in styles {
    invariant every pair in order { not @is_ordered(pair) and styles[..at].has(pair.style) }

    invariant can_fill(@stock, order)
    invariant if size == 4 and order.size > 0 {
      order.size >= 2 and order[0] == order[1] and are_unalike(order[1..])
    } else {
      are_unalike(order)
    }

    prove styles.count(other => other == style) <= 1
    prove not styles[..at].has(style)
    start = Int(style) * room.slots_per_bay + rng.below(room.slots_per_bay)
    boxes = party.alike(size, order.size).size
    if @choose_in_style(style, start, boxes) is some(pair) { order.grow_by(boxes, pair) }
    if order.size == size { return order }
  }

  none
}

// This goes by the pair and not by the box, so that selling one box of two changes no order but the
// twins'.
fn Shop.choose_in_style(self, style: Style, start: BoxId, boxes: Int) -> Pair? {
  claim if result is some(pair) { @can_supply(style, pair, boxes) }
  claim if @can_supply(style, @stock.boxes[start].pair, boxes) {
    result == @stock.boxes[start].pair
  }

  onward = @stock.boxes[start..].first_where(box => @can_supply(style, box.pair, boxes))
  if onward is some(box) { return box.pair }
  @stock.boxes.first_where(box => @can_supply(style, box.pair, boxes))?.pair
}

fn Shop.can_supply(self, style: Style, pair: Pair, boxes: Int) -> Bool {
  pair.style == style and @stock.boxes_unsold(pair) >= boxes and not @is_ordered(pair)
}
