// The counter, and the customers behind it.
import ../rules/customer { Customer }
import ./face { Face, Mood, coat_color }

pub view Counter(waiting: List<Customer>, now: Int) {
  for customer in waiting {
    <g class="arriving">
      <Shopper customer={customer} mood={if customer.is_restless(now) { :cross } else { :calm }}/>
    </g>
  }
  <rect class="front" x="-231" y="636" width="471" height="58"/>
  for x in -221..240 by 77 {
    <rect class="panel" x={x} y="648" width="66" height="34" rx="2"/>
  }
  <rect class="top" x="-239" y="627" width="487" height="11" rx="4"/>
  <path class="bell" d="M222 627a10 11 0 0 1 8-11v-3h4v3a10 11 0 0 1 8 11z"/>
}

view Shopper(customer: Customer, mood: Mood) {
  <g transform="translate({194 - 54 * customer.spot} {570 + customer.number % 3 * 5})">
    <g class.fidgeting={mood == :cross}>
      <path class="coat" d="M-23 70V36c0-26 46-26 46 0v34z" fill={coat_color(customer.number)}/>
      <path class="collar" d="M-9 17L0 36l9-19z"/>
      <Face number={customer.number} mood={mood}/>
    </g>
  </g>
}
