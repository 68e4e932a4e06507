// The printed receipt.
import fields
import extra/data_table { column }
import ../rules/receipt { Item, Receipt }
import ../rules/room
import ../rules/sale { Sale }
import ../rules/shop { Shop }

pub view TillRoll(shop: Shop) {
  live sums = Receipt(shop)

  <article class="receipt light">
    <header>
      <h3>"Rung & Daughter"</h3>
      <p>"Fine shoes from high places"</p>
      <p>"Shift no. {shop.seed}"</p>
    </header>
    if shop.sales.is_empty() {
      <p class="no-sales">"No sales. Bring a lit box down, and stop on the rug."</p>
    } else {
      <SalesTable sales={shop.sales}/>
    }
    <dl>
      for line in @sums.lines() {
        <div>
          <dt>{heading(line.item, @sums)}</dt>
          <dd>"{if line.dollars < 0 { "−" } else { "" }}${line.dollars.abs().with_commas()}"</dd>
        </div>
      }
      <div class="total"><dt>"Total"</dt><dd>"${@sums.total().with_commas()}"</dd></div>
    </dl>
    <footer>
      <p>"★ {shop.sales.count(sale => sale.was_flying)} on the fly · {shop.walkouts} walked out"</p>
      <p class="stamp">{receipt.rank(@sums.total())}</p>
    </footer>
  </article>
}

fn heading(item: Item, sums: Receipt) -> Text {
  match item {
    :shoes => sums.pairs.with_noun("pair", "pairs")
    :tips => "Tips"
    :bonuses => "Party bonuses"
    :fines => "{sums.boxes_on_floor.with_noun("box", "boxes")} on the floor"
    :let_off => "Let off"
  }
}

data SaleRow { box: Int, shoes: Text, buyer: Text, price: Int, tip: Int }
SaleRow is fields.Fields

fn row_for(sale: Sale) -> SaleRow {
  shoes = if sale.was_flying { "{sale.pair.label()} ★" } else { sale.pair.label() }
  SaleRow {
    box: sale.box,
    shoes,
    buyer: sale.customer.name(),
    price: sale.pair.style.price,
    tip: sale.tip,
  }
}

view SalesTable(sales: List<Sale>) {
  live columns = [
    column("shoes", "Shoes", sortable: false),
    column("buyer", "Sold to", sortable: false),
    column("price", "Price", sortable: false, numeric: true),
    column("tip", "Tip", sortable: false, numeric: true),
  ]

  // One page has room for every box in the shop.
  live table = data_table.table(sales.map(row_for), row => "{row.box}", @columns, data_table.Query {
    page_size: room.slot_count,
  })

  <data_table.Table table={@table} label="Sales" cards={false} class="sales"/>
}
