import ../shift { drop_top, pick_up }
import ../situations { their_order, twin_boots, with_twins }

fn Shop.twins_party(self) -> Customer {
  @waiting.first_where(customer => customer.order == their_order) else panic("they've gone")
}

fn Shop.marks(self) -> List<Bool> {
  List.filled_by(4, member => @has_box_for(@twins_party(), member))
}

fn Shop.wanted_boots(self) -> Int {
  var wanted = 0
  for id, box in @stock.boxes {
    if box.pair == twin_boots and @wanted_by(id) == @twins_party() { wanted += 1 }
  }

  wanted
}

test "each of the twins' boxes is wanted until it's in her arms, and again if it falls" {
  var shift = with_twins()
  expect shift.shop.marks() == [false, false, false, false] and shift.shop.wanted_boots() == 2
  _ = pick_up(edit shift, twin_boots)
  expect shift.shop.marks() == [true, false, false, false] and shift.shop.wanted_boots() == 1
  upper = pick_up(edit shift, twin_boots)
  expect shift.shop.marks() == [true, true, false, false] and shift.shop.wanted_boots() == 0
  expect shift.shop.offers_bonus(shift.shop.twins_party())
  expect drop_top(edit shift) == upper and shift.shop.wanted_by(upper) is not none
  expect shift.shop.marks() == [true, false, false, false] and shift.shop.wanted_boots() == 1
  expect not shift.shop.offers_bonus(shift.shop.twins_party())
}
