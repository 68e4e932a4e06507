// The sums on a shift's receipt, in dollars.
import ./shop { Shop }

pub const floor_fine = 10

pub data Receipt { pairs: Int, shoes: Int, tips: Int, bonuses: Int = 0, boxes_on_floor: Int }

pub fn Receipt.new(shop: Shop) -> Receipt {
  Receipt {
    pairs: shop.sales.size,
    shoes: shop.sales.sum(sale => sale.pair.style.price),
    tips: shop.sales.sum(sale => sale.tip),
    bonuses: shop.sales.sum(sale => sale.bonus),
    boxes_on_floor: shop.stock.boxes.count(box => box.place is :floor(_)),
  }
}

// What's in the till while the shop is open.
pub fn Receipt.takings(self) -> Int { @shoes + @tips + @bonuses }

// Each box that's on the floor at closing time is fined.
fn Receipt.fines(self) -> Int { @boxes_on_floor * floor_fine }

// She never owes the shop money.
fn Receipt.let_off(self) -> Int { max(@fines() - @takings(), 0) }

pub fn Receipt.total(self) -> Int {
  // Receipts: the total is what she took, less the fines.
  claim result == max(@shoes + @tips + @bonuses - 10 * @boxes_on_floor, 0)

  // That covers this one, which stays so that no new formula can leave her owing the shop money.
  claim result >= 0

  @takings() - @fines() + @let_off()
}

pub type Item = shoes | tips | bonuses | fines | let_off

// One of the sums that are printed on a receipt. What's taken off is negative.
pub data Line { key item: Item, dollars: Int }

// The lines that are printed above the total.
pub fn Receipt.lines(self) -> List<Line> {
  require @shoes >= 0 and @tips >= 0 and @bonuses >= 0 and @boxes_on_floor >= 0
  spec fine = 10 * @boxes_on_floor
  spec took = @shoes + @tips + @bonuses

  // Receipts: the lines add up to the total.
  claim result.sum(line => line.dollars) == @total()

  // Each box on the floor shows as $10, and she's let off just what she couldn't pay.
  claim result.count(line => line.item == :fines) == (if fine > 0 { 1 } else { 0 })
  claim result.count(line => line.item == :let_off) == (if fine > took { 1 } else { 0 })
  claim every line in result {
    match line.item {
      :shoes => line.dollars == @shoes
      :tips => line.dollars == @tips
      :bonuses => line.dollars == @bonuses
      :fines => line.dollars == -fine
      :let_off => line.dollars == fine - took
    }
  }

  var lines: List<Line> = [
    Line { item: :shoes, dollars: @shoes },
    Line { item: :tips, dollars: @tips },
  ]
  if @bonuses > 0 { lines.push(Line { item: :bonuses, dollars: @bonuses }) }
  if @boxes_on_floor > 0 { lines.push(Line { item: :fines, dollars: -@fines() }) }
  if @let_off() > 0 { lines.push(Line { item: :let_off, dollars: @let_off() }) }
  lines
}

// The autopilot takes about $2,200.
pub table rank(total: Int) -> Str {
  ..=199      => "Saturday help"
  200..=499   => "Stockroom junior"
  500..=899   => "Steady climber"
  900..=1399  => "High roller"
  1400..=1899 => "Aerialist"
  else        => "Sole proprietor"
}

expect Receipt { pairs: 2, shoes: 80, tips: 17, boxes_on_floor: 3 }.total() == 67
expect Receipt { pairs: 2, shoes: 48, tips: 2, bonuses: 50, boxes_on_floor: 6 }.total() == 40

test "three boxes on the floor are $30, and she's let off only what she didn't take" {
  (tips, last_lines, total) = each<(Int, List<(Item, Int)>, Int)>(
    (4, [(:fines, -30), (:let_off, 6)], 0),
    (10, [(:fines, -30)], 0),
    (77, [(:fines, -30)], 67),
  )
  sums = Receipt { pairs: 1, shoes: 20, tips, boxes_on_floor: 3 }
  expect sums.lines()[2..].map(line => (line.item, line.dollars)) == last_lines
  expect sums.total() == total
}

test "each rank begins at its round number" {
  (from, title) = each(
    (200, "Stockroom junior"),
    (500, "Steady climber"),
    (900, "High roller"),
    (1400, "Aerialist"),
    (1900, "Sole proprietor"),
  )
  expect rank(from) == title and rank(from - 1) != title
}
