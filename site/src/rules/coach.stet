// The one piece of advice that suits this moment.
import ./room
import ./shift { Shift }
import ./sway { tipping_lean }

pub table Advice | words: Str {
  start          | "The clock starts with your first move."
  shaken         | "Shaken! Brake before the bumper to sell at once."
  too_high       | "Too high to kick! Slide down to the bottom rung."
  grab           | "That's the one. Snatch it!"
  steady         | "Steady! The pile is about to go."
  brake          | "Slide down and brake on the rug to sell."
  deliver        | "Ride back to the rug to sell, or risk another box."
  fetch_the_rest | "A party buys all its pairs at once. Fetch the rest."
  unwanted       | "Nobody's waiting for that. Stop on the rug to send it back."
  tidy           | "Grab fallen boxes from the bottom rung, or they're $10 each at closing."
  climb          | "Climb while you coast."
  stalled        | "Stalled. Slide down for another kick."
  kick           | "Kick toward a lit box."
}

// `is_kicking` is whether the player is trying to kick.
pub fn advise(shift: Shift, is_kicking: Bool) -> Advice {
  // Advice: she's told why she can't sell, whatever else there is to say.
  claim (result == :shaken)
    == (shift.ladder.shaken_for > 0
      and shift.ladder.x <= room.rug_end
      and shift.shop.stock.armload.size > 0)

  // She's never called to the counter with nothing to sell, or kept from it by a party's order.
  spec would_sell = any customer in shift.shop.waiting { shift.shop.can_serve(customer) }
  claim if result is :brake | :deliver { would_sell }
  claim if result == :fetch_the_rest { not would_sell }

  is_aloft = not shift.ladder.is_on_bottom_rung()
  has_boxes = not shift.shop.stock.armload.is_empty()
  if shift.ladder.is_shaken() and shift.is_on_rug() and has_boxes { return :shaken }
  if shift.tick == 0 { return :start }
  if shift.box_in_reach() is some(id) and shift.shop.wanted_by(id) is not none { return :grab }
  if is_aloft and is_kicking { return :too_high }
  if shift.lean().abs() > tipping_lean * 3 / 4 { return :steady }
  if shift.shop.waiting.any(customer => shift.shop.can_serve(customer)) {
    return if shift.is_on_rug() { :brake } else { :deliver }
  }

  if shift.shop.stock.armload.any(id => shift.shop.fate(id) == :kept) { return :fetch_the_rest }
  if has_boxes { return :unwanted }
  if shift.shop.stock.boxes.any(box => box.place is :floor(_)) { return :tidy }
  if shift.ladder.speed != 0 { :climb } else if is_aloft { :stalled } else { :kick }
}
