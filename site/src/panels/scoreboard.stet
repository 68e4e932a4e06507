// The figures above the scene.
import ../rules/receipt { Receipt }
import ../rules/shift { Shift }
import ../rules/shop { Shop }
import ../rules/sway { tipping_lean }

pub view Scoreboard(shift: Shift, ghost: Shift?) {
  live seconds = shift.seconds_left()

  <dl class="scoreboard">
    <div class.urgent={@seconds <= 10}>
      <dt>"Closing in"</dt>
      <dd class="clock">"{@seconds / 60}:{(@seconds % 60).zero_pad(2)}"</dd>
    </div>
    <div><dt>"Till"</dt><dd class="till"><Takings shop={shift.shop}/></dd></div>
    if ghost is some(haunting) {
      <div><dt>"Ghost"</dt><dd class="ghost-till"><Takings shop={haunting.shop}/></dd></div>
    }
    <div><dt>"Sway"</dt><dd><SwayGauge percent={shift.lean() * 100 / tipping_lean}/></dd></div>
  </dl>
}

view Takings(shop: Shop) { "${Receipt(shop).takings().with_commas()}" }

// A box falls when the needle reaches either end.
view SwayGauge(percent: Int) {
  <svg viewBox="-36 -32 72 34" role="img" aria-label="{percent.abs()}% of the way to a spill">
    <path class="dial risky" d="M-26-11A28 28 0 0 1 26-11"/>
    <path class="dial" d="M-18-22A28 28 0 0 1 18-22"/>
    <path class="needle" d="M0-1V-29" transform="rotate({percent * 2 / 3})"/>
  </svg>
}
