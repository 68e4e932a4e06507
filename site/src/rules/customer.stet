// Someone at the counter, alone or as a party, and what they pay.
import ./controls { ticks_per_second }
import ./shoes { Pair }

pub const patience = 40 * ticks_per_second

// These are in dollars.
const best_speed_tip = 10
pub const flying_tip = 15
pub const armload_tip = 5
pub const bonus_per_pair = 25

const names: List<Text> = [
  "Mrs. Alder", "Mr. Okafor", "Miss Quill", "Dr. Varga", "Capt. Rhee", "Aunt Bea", "Mr. Finch",
  "Mme. Roux", "Prof. Iyer", "Ms. Ortiz", "Old Tom", "Lady Wren", "Mr. Sato",
]

// Customers are numbered in the order that they come in. `spot` is where they stand. A party is one
// customer, whose order has a pair for each of its members. Twins have the same one.
pub data Customer { key number: Int, spot: Int, order: List<Pair>, arrived_at: Int }

pub fn Customer.is_party(self) -> Bool { @order.size > 1 }

pub fn Customer.boxes_wanted(self, pair: Pair) -> Int {
  // The claims about handovers count on this.
  claim result == @order.filter(ordered => ordered == pair).size

  @order.count(ordered => ordered == pair)
}

pub fn Customer.name(self) -> Text {
  if @is_party() { "Party of {@order.size}" } else { names[@number % names.size] }
}

// The ticks that are left until they walk out.
pub fn Customer.patience_left(self, now: Int) -> Int {
  (@arrived_at + patience - now).clamp(0, patience)
}

pub fn Customer.is_restless(self, now: Int) -> Bool { @patience_left(now) <= patience / 4 }

// They tip for speed, for a box that was snatched on the fly, and for each pair that came off the
// same armload before theirs.
pub fn Customer.tip(self, now: Int, was_flying: Bool, pairs_before: Int) -> Int {
  for_speed = (best_speed_tip * @patience_left(now)).ceil_div(patience)
  for_speed + (if was_flying { flying_tip } else { 0 }) + pairs_before * armload_tip
}

test "a tip shrinks by a dollar every four seconds, and grows with showmanship" {
  pair = Pair { style: :boots, half_sizes: 14 }
  customer = Customer { number: 0, spot: 0, order: [pair], arrived_at: 1200 }
  expect customer.tip(1679, false, 0) == 10
  expect customer.tip(1680, false, 0) == 9
  expect customer.tip(5999, false, 0) == 1
  expect customer.tip(3600, true, 2) == 5 + 15 + 10
}
