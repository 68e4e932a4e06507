// What the customers are calling out.
import icons { Icon }
import ../rules/customer { Customer, bonus_per_pair, patience }
import ../rules/controls { ticks_per_second }
import ../rules/shift { Shift }
import ../rules/shoes { Pair }
import ../rules/shop { Shop }
import ../scene/carton { ShoeIcon }
import ../scene/face { Face, Heads, Mood }

pub view Orders(shift: Shift) {
  <ul class="orders" aria-label="Orders">
    for customer in shift.shop.waiting {
      <Order customer={customer} now={shift.tick} shop={shift.shop}/>
    }
  </ul>
}

view Order(customer: Customer, now: Int, shop: Shop) {
  live seconds = customer.patience_left(now).ceil_div(ticks_per_second)
  live is_restless = customer.is_restless(now)
  live mood = if @is_restless { Mood.cross } else { Mood.calm }

  <li class="spot-{customer.spot}" class.party={customer.is_party()} class.restless={@is_restless}>
    if not customer.is_party() {
      <svg class="face" viewBox="-26 -34 52 54" aria-hidden="true">
        <Face number={customer.number} mood={@mood}/>
      </svg>
    }
    <div class="bubble">
      <small>{customer.name()}</small>
      if customer.is_party() {
        <PartyOrder party={customer} mood={@mood} shop={shop}/>
      } else {
        <SingleOrder pair={customer.order[0]} is_carried={shop.can_serve(customer)}/>
      }
      <progress aria-label="Patience" max={patience / ticks_per_second} value={@seconds}></progress>
    </div>
  </li>
}

view SingleOrder(pair: Pair, is_carried: Bool) {
  <strong>"{pair.label()}!"</strong>
  <span class="swatch style-{pair.style.name}" class.carried={is_carried}>
    if is_carried { <Tick/> } else { <ShoeIcon style={pair.style}/> }
  </span>
}

view PartyOrder(party: Customer, mood: Mood, shop: Shop) {
  <svg class="heads" viewBox="-19 -43 {10 + 28 * party.order.size} 62" aria-hidden="true">
    <Heads customer={party} mood={mood}/>
  </svg>
  if shop.offers_bonus(party) {
    <span class="bonus">"${bonus_per_pair * party.order.size} bonus"</span>
  } else {
    <span class="bonus lost">"Bonus lost"</span>
  }
  <div class="pairs">
    for member, pair in party.order key member {
      is_carried = shop.has_box_for(party, member)
      <span class="pair style-{pair.style.name}" class.carried={is_carried}>
        <strong>{pair.label()}</strong>
        if is_carried { <span class="tick"><Tick/></span> }
      </span>
    }
  </div>
}

view Tick() {
  <Icon name={icons.check}/>
  <span class="sr-only">"In her arms"</span>
}
