// What the customers are calling out.
import icons { Icon }
import ../rules/customer { Customer, patience }
import ../rules/controls { ticks_per_second }
import ../rules/shift { Shift }
import ../scene/carton { ShoeIcon }
import ../scene/face { Face }

pub view Orders(shift: Shift) {
  <ul class="orders" aria-label="Orders">
    for customer in shift.shop.waiting {
      <Order customer={customer} now={shift.tick} is_carried={shift.shop.can_serve(customer)}/>
    }
  </ul>
}

view Order(customer: Customer, now: Int, is_carried: Bool) {
  live pair = customer.order[0]
  live seconds = customer.patience_left(now).ceil_div(ticks_per_second)
  live is_restless = customer.is_restless(now)

  <li class="spot-{customer.spot} style-{@pair.style.name}" class.restless={@is_restless}>
    <svg class="face" viewBox="-26 -34 52 54" aria-hidden="true">
      <Face number={customer.number} mood={if @is_restless { :cross } else { :calm }}/>
    </svg>
    <div class="bubble">
      <small>{customer.name()}</small>
      <strong>"{@pair.label()}!"</strong>
      <span class="swatch" class.carried={is_carried}>
        if is_carried {
          <Icon name={icons.check}/>
          <span class="sr-only">"In her arms"</span>
        } else {
          <ShoeIcon style={@pair.style}/>
        }
      </span>
      <progress aria-label="Patience" max={patience / ticks_per_second} value={@seconds}></progress>
    </div>
  </li>
}
