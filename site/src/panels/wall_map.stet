// A squashed map of the wall, with a dot for each wanted box and a line for her hand. A party's
// boxes have diamonds.
import ../rules/room { Point }
import ../rules/shoes { Style }
import ../rules/shop { Shop }
import ../scene/drawing { pixels }

fn map_y(y: Int) -> F64 { 102.0 - pixels(y) * 0.15 }

pub view WallMap(shop: Shop, hand: Point) {
  <svg class="wall-map" viewBox="320 0 1100 112" role="img" aria-label="A map of the wall">
    for style in Style.all {
      <rect
        class="style-{style.name}"
        x={pixels(room.wall_left + Int(style) * room.bay_width) + 2.0}
        width="176"
        height="90"
      />
    }
    <WantedDots shop={shop}/>
    <path d="M{pixels(hand.x)} 0v112M{pixels(hand.x) - 18.0} {map_y(hand.y)}h36"/>
  </svg>
}

view WantedDots(shop: Shop) {
  for id in 0..room.slot_count {
    if shop.wanted_by(id) is some(customer) and shop.stock.center(id) is some(center) {
      (x, y) = (pixels(center.x), map_y(center.y))
      if customer.is_party() {
        <polygon points="0,-18 18,0 0,18 -18,0" transform="translate({x} {y})"/>
      } else {
        <circle cx={x} cy={y} r="12"/>
      }
    }
  }
}
